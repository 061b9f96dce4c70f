# Notes

## Rules that must always hold
1. An option passes only if it meets my floor limits, and every seat meets all its limits, KB's included, on
   every walk at every tested pace.
2. The improvement that I'm told to buy passes, and no cheaper one on my list does.
3. Joists come in whole numbers and reach from one side of the floor to the other. Every joist that I'm told
   of has timber in it, and no bay is wider than my maximum, whatever an option's `joist_spacing_mm`. The gap
   between the trimmers of an opening that runs the floor's whole length isn't a bay.
4. Nobody is walked across a stair opening.
5. I never get a result from a time step that is too coarse for the retained modes, or for a seat
   whose own piece of floor those modes leave out.
6. I never get a result for a seat on a wall, or for a walker whose heels touch only walls or whose whole
   route is shorter than their step.
7. A floor over the maximum size never gets a result.
8. The figures are those of the floor that I described. No mode of its grid below the cutoff is missed, each
   walker puts their whole weight on it, and no span is given timber for an opening that doesn't reach into it.
9. No place that counts sags more than I'm told, wherever the seats and routes are.
10. Two options in a job that are the same floor get the same figures, and an improvement's spacing changes no
    other option's joists or figures.

## Other rules
- The spec's "steps too coarse" are time steps, and a walker's stride doesn't depend on the modes or spans.
  Feet land where the route and stride put them, and can miss a short span's middle.
- Joists run on unbroken over inner walls.
- A figure that equals its limit passes. Motion, KB and each place's sag are rounded up to three decimals before
  they're judged, and the first mode is rounded down. `modes_hz` is rounded up.
- KB is the largest √s over a walk. With v in mm/s, a time step of h seconds and a = 5.6·π·h, each step
  sets w = ((1 − a)·w + v − previous v) / (1 + a), and then s = s + (1 − e^(−h/0.125))·(w² − s). All
  start at 0.
- For the sag, a tenth point's x is rounded down to a millimetre, and a place on an opening's edge counts.
  Between places whose rounded sags tie, the smallest x wins, and then the smallest y.
- The first mode's share is its limit over the mode. If shares tie to a millionth, walking governs before the
  first mode, and that before the sag. The pace table and the worst seat go by the seats alone.
- An empty `floor_limits` counts as none. Floor limits don't stand in for a seat's limit.
- A first mode that rounds down to 0.000 Hz has no share, so with `min_first_mode_hz` the job is refused
  as out of all range.
- Between equal prices, the floor as designed wins, and then the first listed.
- If nothing passes, the report names the option whose largest share is smallest. Shares are compared
  to a millionth, and not by the whole percentages that are printed. A tie goes to the first listed.
- A seat in an opening or on its edge is refused, as is a seat or a route outside the floor.
- An opening has a trimmer along each side even against a wall. A trimmer counts as one joist, whatever its plies.
- A trimmer's extra plies run from wall to wall of each span that its opening reaches into. Touching a wall
  isn't reaching beyond it.
- Joists are refused as overlapping only if they overlap within a span. One that an opening cuts away
  from wall to wall overlaps nothing in that span.
- A row of bracing stops at an opening, and goes on beyond it. A row along an opening's end is whole.
  An improvement's row that lies wholly in an opening changes no figure. It's accepted, even as the only change.
- Bracing with no rows is no bracing, which is how an improvement takes the floor's bracing out. The rows'
  order doesn't matter. An improvement that differs only in those ways changes nothing.
- Deflection counts whether it's up or down.
- Openings that touch each other, repeated names and an improvement that changes nothing are refused.
  So is an unknown field. Names count as repeated if they differ only in case, in spaces at either end,
  or in how an accent was typed.
- A seat is refused if the retained modes give less than 80% of the sag of the joists under it,
  when just those carry their own weight, as far as the nearest wall or opening each way. That includes some
  seats on short cut joists beside an opening, and any on a span that's too short for the grid to have a node.
- For a seat between a trimmer and a cut joist, that piece of floor ends at the opening for both. A seat on the
  trimmer, or outside it, takes the whole span.
- If any option can't be simulated, as with too coarse a time step, the whole job is refused. The
  step that the refusal asks for suits every option.
- No length, and no total of the spans, may be over 1 km. That is refused as the file is read, and so
  before the area is looked at.
