# Reviews

## 2027-01-08, at 7241b36
Two small bugs. "The example" is examples/living-room.json.

### What was tried
- 1,200 random floors of one to three spans, with up to two openings and a closer spacing. None panicked. In
  the 895 with results, the spaced joists were even and as few as can be, had exactly the figures of that floor
  as a design, and left the design's own alone. Those were also run with a 400 Hz cutoff.
- Spacings on both sides of overlapping, of changing nothing and of the maximum. Limits and time steps at their
  edges. Bracing and openings 1 mm from a wall or from each other.
- Odd names and numbers, repeated keys, other encodings, a file cut short or doubled, the program's own JSON,
  a link, pipes and a full disk.
- Floors of 600 and 1,000 m², with closer joists too. They took up to 3 minutes, or 7 with joists side by side.

### Bugs
1. **An improvement that changes nothing is accepted, and can be recommended.**
   - Input: the example, with the "60 mm screed" topping and 3% damping in the design, the dining table's own
     `peak_acceleration_m_s2` limit at 0.664, and this as the only improvement:
     ```json
     { "name": "nothing", "cost_eur": 90, "joist_spacing_mm": 600,
       "bracing": { "rows_x_mm": [], "width_mm": 40, "depth_mm": 60,
                    "e_n_mm2": 11000, "density_kg_m3": 420, "slip_n_mm": 3000 } }
     ```
   - Right answer: refused as changing nothing, as README.md and NOTES.md say. No joist moves, and the floor
     has no bracing before or after.
   - What it did: the design fails at 101%, the same floor passes at 100%, and the report ends with
     `The cheapest improvement that passes is "nothing", for 90.00 €.`
   - Also accepted: 600 with a design's own bracing, its rows listed as `[3100, 1500]` for `[1500, 3100]`.
     Both are accepted with no spacing too, but rule 13 bears on those jobs.
2. **The report counts joists that don't exist.**
   - Input: the example, 5,850 mm wide, with its opening 4,600 mm long (wall to wall) and 1,250 mm wide, just
     the second walk, and one improvement with only `"joist_spacing_mm": 600`.
   - Right answer: 10 joists, at y = 0 and every 575 mm from 1,250. The opening leaves no timber between its
     trimmers. The improvement has the same ten, so it changes nothing.
   - What it did: `11 joists, at most 625 mm apart` for the design, and `12 joists, at most 575 mm apart` for
     the improvement, with the same figures at every seat. The JSON lists joists at y = 625, and at 416 and 833.
     Rule 13 bears on the design's count.

### For the owner to decide
1. **Should two options with the same joists get the same figures?** They can differ, usually by under 1%, since
   each gets those of a design with its own `max_spacing_mm`. In the example, give the dining table the limit of
   0.664, and list the screed again at 600 for 870 €. No joist moves, but the 780 € screed fails and the dearer
   one is recommended.
2. **Should the warning go beyond eight harmonics?** A stiff floor still passes with no word of the pace that
   fails it. Take the example's floor with a 3,500 mm span, 3,000 mm wide, no opening and the screed's topping.
   Seat someone in the middle, and walk 75 kg from (1750, 300) to (1750, 2700), with `kb_max` 5. At 1.6, 1.8, 2.0
   and 2.2 Hz, KB is 3.302, with no warning. At 2.1 Hz, the ninth harmonic, it's 5.110.
3. **Should a spacing over the design's maximum be allowed?** This is NOTES.md's open question. On the example,
   658 refuses the whole job, so deeper joists at wider centres can't be listed as an improvement.
4. **Should a seat on a wall be refused?** In the example, one at (4600, 3300) passes with 0.000 for every
   measure, and no warning. 200 mm from that wall, KB is 2.533.
5. **Should `"topping": null` in an improvement be refused?** Beside another change it's accepted, and keeps the
   design's topping, though someone may mean it to take the topping out.

These gaps are already settled or in README.md, but each can pass a floor that would otherwise fail:
- Cutoff: the example's screed passes at 80 Hz and fails at 100. On the random floors, peak acceleration at 80 Hz
  was typically 8% below that at 400 Hz, and about half of it or less in one case of twenty. A KB over 1 was at
  most 14% low, near a wall.
- Time step: with the teacups' limit at 0.745, the screed fails at 0.5 ms and is recommended at 1.277 ms, which is
  the step that the refusal of a coarser one asks for.
- Stride: 1,500 mm steps from wall to wall of a 1,500 mm span give 0.002 m/s², where 750 mm steps give 2.423.
- The last second: with no damping, the example's teacups reach 4.174 m/s² at 1.86 Hz after the 3.388 that's
  reported. With 0.5%, 1% or 2% damping, following a walk for longer changed nothing.

## 2027-01-08, a second review, at 6c979be
One bug that gives wrong advice, and two small ones. The code is the same as above, so those findings stand.

### What was tried
- An independent model, of plate elements on beams, with its own solvers. It took the program's joist positions,
  footfall force and assumptions. On the example's five options and 284 random floors, the first mode and the
  sag agreed within 2%, and KB and RMS velocity within 6%. Peak acceleration and deflection each agreed within
  4% on nine floors of ten, and at worst were 12% low or 30% high.
- 170 floors mirrored each way, with a walker split in two, and with a later start. Figures moved by about 1%
  at most.
- 400 floors with a seat on the short side of an opening, at 80 and 400 Hz. Seats all over the example, and on
  spans of 300 to 1,010 mm.
- Long delays, the warning's 1% margin, odd arguments, 300 improvements (6 s), and 484 seats at 101 paces (135 s).

### Bugs
1. **A landing whose own modes are left out seems still, and an improvement that fails is recommended.**
   - Input: a stair hall, with a 1,200 mm landing. It's the example, with these fields replaced:
     ```json
     { "floor": { "spans_mm": [6000], "width_mm": 2000,
         "openings": [{ "x_mm": 1200, "y_mm": 0, "length_mm": 2000, "width_mm": 2000, "plies": 2 }] },
       "seats": [{ "name": "Landing", "x_mm": 900, "y_mm": 1000 }],
       "walks": [{ "name": "w", "walkers": [
         { "mass_kg": 75, "route": [{ "x_mm": 900, "y_mm": 250 }, { "x_mm": 900, "y_mm": 1750 }] }] }],
       "limits": { "kb_max": 1 } }
     ```
   - Right answer: refused until `modes_up_to_hz` is raised, by rule 5. With 260 mm joists, the landing's own
     modes are all over 80 Hz. With a cutoff of 100, that option fails with a KB of 1.090, and the advice is
     "260 mm joists and screed". The independent model gives 1.099, at 160 Hz.
   - What it did: KB falls from 1.843 as designed to 0.001 with 260 mm joists, though the walker steps on the
     seat. With no warning, it ends with `The cheapest improvement that passes is "260 mm joists", for 340.00 €.`
   - It's milder where the opening doesn't reach across the floor. With a 3,500 mm span, 5,600 mm wide, the
     opening at x = 600 and 1,000 mm long, and the seat and route at x = 300, the design's KB is 0.274, against
     0.525 at 160 Hz. That job is refused, as it should be, once the opening runs on to the far wall.
2. **A long pause between two walkers makes a job up to 40 times slower.** Few jobs will have one.
   - Input: the example, with the second walker's `delay_steps` at 600 in place of 2.5, which is five minutes.
   - Right answer: a result in about 2 s. That's what it takes with 600 for both walkers, which ends as late.
   - What it did: took 48 s, on four cores. With 300 it took 11 s, and with 1,000 it took 115 s.
3. **A seat on a very short span isn't refused.** Such a span hardly moves, so I found no harm in it.
   - Input: the example, with `spans_mm` of `[4600, 380]`, no opening and no improvements, one seat at
     (4790, 2800), and a walk from (4790, 550) to (4790, 5300).
   - Right answer: refused, by rule 5 and as README.md says of short spans. A span of 390 mm is.
   - What it did: passes, with 0.001 for every measure. So does a span of 1,000 mm beside one of 12,000, with
     joists 600 mm deep.

### For the owner to decide
1. **Should a walk that hardly loads the floor be refused?** The example "passes as designed", with no warning,
   if its only route runs along a wall, from (4600, 500) to (4600, 5300): every figure is 0.000. A route that's
   shorter than a step is accepted too. With just the first walk, typing 530 for 5300 takes the design from
   265% to 53%.
2. **Should overlapping bracing or headers be refused, as joists are?** Four rows of the example's 40 mm struts,
   at x = 2300, 2301, 2302 and 2303, all count: the sag is 0.746 mm, against 0.883 with one row. Two openings
   50 mm apart are accepted with two headers between them, each 200 mm wide.
3. **Should the warning's 1% be measured before the pace is rounded?** NOTES.md says "over 1% from each", but an
   earlier ticket kept the rounding. Take the example's floor with a 3,800 mm span, 3,000 mm wide, no opening
   and the screed's topping. Seat someone in the middle, and walk 75 kg from (300, 1500) to (3500, 1500), with
   `kb_max` 5.6. It passes at 99% with no warning. At 2.125 Hz, where the eighth harmonic meets the first mode,
   1.2% from a tested pace, it fails at 107%.
4. **How should an L-shaped stair be entered?** Two rectangles that touch are refused with "enter them as one",
   but one rectangle takes away floor that's there.

These gaps are settled or in README.md, but each can pass a floor that would otherwise fail:
- The deck's bounce between joists: give the example an 80 mm loose fill as its topping (1,500 kg/m³, `e_n_mm2`
  of 0). The sofa, which is between two joists, is reported at 1.265 m/s². With that bounce, and the same 80 Hz
  cutoff, the independent model gives 5.2. Its KB is only 2% higher. With the example's own topping, the sofa's
  acceleration is 22% higher, and with the screed it hardly changes.
- Sag at tenth points can miss a header: make the example's opening 1,000 mm long and 3,000 mm wide, with one
  ply, at (1300, 1300). The sag is 1.140 mm. Move it to x = 1310 and it's reported as 1.016, though the header
  still sinks 1.136 mm in the independent model.
