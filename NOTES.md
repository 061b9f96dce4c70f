# Notes

## Open questions about the spec
- **Up to what frequency is an acceleration limit meant?** Peak acceleration grows with the cutoff, so
  the default of 80 Hz can decide what is bought. The example's screed is at 94% of a limit at 80 Hz,
  104% at 100 Hz and 163% at 240 Hz, and from 120 Hz nothing passes. Velocity and deflection hardly
  change. The alternatives are a frequency weighting, or a cutoff that each job has to state.
- **"Steps too coarse for the retained modes"** is read as the simulation's *time* step, and not as a
  walker's stride. It is too coarse if a retained mode gets fewer than ten steps per cycle. The
  program chooses the beam grid's own step, finely enough for those modes. A walker's step may be up to
  1.5 m, whatever the modes. Feet land only where the route and the step put them, so they can miss the
  middle of a short span. Should a step that is long for its span be refused too?
- **The spec doesn't say what a comfort limit measures.** A job may limit peak acceleration, RMS
  velocity and peak deflection. None has a frequency weighting, so they aren't the KB values of
  DIN 4150-2, and limits that were set in those terms don't carry over.
- **The spec doesn't say which modes to retain.** The cutoff is one for the whole floor, so a short
  span beside a long one can lose all its own modes. A seat there is refused, since it would pass
  unmeasured. If motion that high shouldn't count, it could get a warning instead. The refusal also
  meets some seats on short cut joists beside an opening, whose velocity alone would have been right.
- **Should paces between the tested ones count?** They don't, and the warning covers four harmonics.
  The example's floor resonates with the fifth: its velocity is about 20% higher at 2.12 Hz than at 1.6,
  1.8, 2.0 or 2.2 Hz, and a job with just those gets no warning. More harmonics would warn far more often.
- **Should a very large or soft floor be refused?** Size and the number of modes have no cap. The example
  mistyped as 46 by 56 m had taken 2.4 GB, and was still running, after a minute.
- **Several "spans"** are read as joists that run on unbroken over inner walls. So do trimmers, with
  all their plies, which stiffens spans that have no opening.
- **"Cheapest"** goes by the total price that is listed with each improvement. The program doesn't
  combine improvements or work out prices from quantities.
- **The spec gives no footfall force.** The one in src/gait.stet is fitted to Young's harmonics and
  Willford's impulse, which were quoted from memory. An engineer should check them against the guide.

## Rules that must always hold
1. An option passes only if every seat meets its limits on every walk at every tested pace.
2. The improvement that I'm told to buy passes, and no cheaper one on my list does.
3. Joists come in whole numbers, reach from one side of the floor to the other, and are never
   further apart than my maximum.
4. Nobody is walked across a stair opening.
5. I never get a result from a time step that is too coarse for the retained modes, or for a seat
   whose own joists those modes leave out.
6. The figures are those of the floor that I described: no mode of its grid below the cutoff is
   missed, and each walker puts their whole weight on it.

## Other rules
- Motion is rounded up to three decimals before it's judged, and passes if it equals its limit.
- The floor as designed is an option that costs nothing. Between equal prices, the first listed wins.
- The troublesome pace is the one at which a seat takes up the largest share of one of its limits.
- If nothing passes, the report names the option whose largest share is smallest. Shares are compared
  to a millionth, and not by the whole percentages that are printed. A tie goes to the first listed.
- A route or a seat that only touches an opening's edge is refused too, as is one outside the floor.
- An opening has a trimmer along each side, even against a wall. Between trimmers and the floor's
  sides, joists are as few as possible and evenly spaced. A trimmer counts as one joist, whatever its
  plies. One that two openings share has the larger number of plies.
- A row of bracing stops at an opening, and goes on beyond it. A row along an opening's end is whole.
- Bracing may have no rows, which is how an improvement takes the floor's bracing out.
- Deflection counts whether it's up or down.
- Openings that touch each other, joists that would overlap, repeated names and an improvement that
  changes nothing are refused. So is an unknown field. Names count as repeated if they differ only in
  case, in spaces at either end, or in how an accent was typed.
- A seat is refused if the retained modes give less than 80% of the sag of the joists under it,
  when just those carry their own weight over its span.
- If any option can't be simulated, as with too coarse a time step, the whole job is refused. The
  step that the refusal asks for suits every option.
- The report warns if one of the first four harmonics meets a mode at a pace that lies between the
  tested ones, and over 1% from each. The warning doesn't change the result.
- No length, and no total of the spans, may be over 1 km.
