# Reviews

## 2027-01-08, at 7241b36
Two small bugs. "The example" is examples/living-room.json.

### What was tried
- 1,200 random floors of one to three spans, with up to two openings and a closer spacing. None panicked. In
  the 895 with results, the spaced joists were even and as few as can be, had exactly the figures of that floor
  as a design, and left the design's own alone. Those were also run with a 400 Hz cutoff.
- Spacings on both sides of overlapping, of changing nothing and of the maximum. Limits and time steps at their
  edges. Bracing and openings 1 mm from a wall or from each other.
- Odd names and numbers, repeated keys, other encodings, a file cut short or doubled, the program's own JSON,
  a link, pipes and a full disk.
- Floors of 600 and 1,000 m², with closer joists too. They took up to 3 minutes, or 7 with joists side by side.

### Bugs
1. **An improvement that changes nothing is accepted, and can be recommended.**
   - Input: the example, with the "60 mm screed" topping and 3% damping in the design, the dining table's own
     `peak_acceleration_m_s2` limit at 0.664, and this as the only improvement:
     ```json
     { "name": "nothing", "cost_eur": 90, "joist_spacing_mm": 600,
       "bracing": { "rows_x_mm": [], "width_mm": 40, "depth_mm": 60,
                    "e_n_mm2": 11000, "density_kg_m3": 420, "slip_n_mm": 3000 } }
     ```
   - Right answer: refused as changing nothing, as README.md and NOTES.md say. No joist moves, and the floor
     has no bracing before or after.
   - What it did: the design fails at 101%, the same floor passes at 100%, and the report ends with
     `The cheapest improvement that passes is "nothing", for 90.00 €.`
   - Also accepted: 600 with a design's own bracing, its rows listed as `[3100, 1500]` for `[1500, 3100]`.
     Both are accepted with no spacing too, but rule 13 bears on those jobs.
2. **The report counts joists that don't exist.**
   - Input: the example, 5,850 mm wide, with its opening 4,600 mm long (wall to wall) and 1,250 mm wide, just
     the second walk, and one improvement with only `"joist_spacing_mm": 600`.
   - Right answer: 10 joists, at y = 0 and every 575 mm from 1,250. The opening leaves no timber between its
     trimmers. The improvement has the same ten, so it changes nothing.
   - What it did: `11 joists, at most 625 mm apart` for the design, and `12 joists, at most 575 mm apart` for
     the improvement, with the same figures at every seat. The JSON lists joists at y = 625, and at 416 and 833.
     Rule 13 bears on the design's count.

### For the owner to decide
1. **Should two options with the same joists get the same figures?** They can differ, usually by under 1%, since
   each gets those of a design with its own `max_spacing_mm`. In the example, give the dining table the limit of
   0.664, and list the screed again at 600 for 870 €. No joist moves, but the 780 € screed fails and the dearer
   one is recommended.
2. **Should the warning go beyond eight harmonics?** A stiff floor still passes with no word of the pace that
   fails it. Take the example's floor with a 3,500 mm span, 3,000 mm wide, no opening and the screed's topping.
   Seat someone in the middle, and walk 75 kg from (1750, 300) to (1750, 2700), with `kb_max` 5. At 1.6, 1.8, 2.0
   and 2.2 Hz, KB is 3.302, with no warning. At 2.1 Hz, the ninth harmonic, it's 5.110.
3. **Should a spacing over the design's maximum be allowed?** This is NOTES.md's open question. On the example,
   658 refuses the whole job, so deeper joists at wider centres can't be listed as an improvement.
4. **Should a seat on a wall be refused?** In the example, one at (4600, 3300) passes with 0.000 for every
   measure, and no warning. 200 mm from that wall, KB is 2.533.
5. **Should `"topping": null` in an improvement be refused?** Beside another change it's accepted, and keeps the
   design's topping, though someone may mean it to take the topping out.

These gaps are already settled or in README.md, but each can pass a floor that would otherwise fail:
- Cutoff: the example's screed passes at 80 Hz and fails at 100. On the random floors, peak acceleration at 80 Hz
  was typically 8% below that at 400 Hz, and about half of it or less in one case of twenty. A KB over 1 was at
  most 14% low, near a wall.
- Time step: with the teacups' limit at 0.745, the screed fails at 0.5 ms and is recommended at 1.277 ms, which is
  the step that the refusal of a coarser one asks for.
- Stride: 1,500 mm steps from wall to wall of a 1,500 mm span give 0.002 m/s², where 750 mm steps give 2.423.
- The last second: with no damping, the example's teacups reach 4.174 m/s² at 1.86 Hz after the 3.388 that's
  reported. With 0.5%, 1% or 2% damping, following a walk for longer changed nothing.
