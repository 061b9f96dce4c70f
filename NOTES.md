# Notes

## Open questions about the spec
- **"Steps too coarse for the retained modes"** is read as the simulation's *time* step, and not as a
  walker's stride. It is too coarse if a retained mode gets fewer than ten steps per cycle. The
  program chooses the beam grid's own step, finely enough for those modes.
- **The spec doesn't say what a comfort limit measures.** A job may limit peak acceleration, RMS
  velocity and peak deflection. None has a frequency weighting, so they aren't the KB values of
  DIN 4150-2, and limits that were set in those terms don't carry over.
- **Several "spans"** are read as joists that run on unbroken over inner walls.
- **"Cheapest"** goes by the total price that is listed with each improvement. The program doesn't
  combine improvements or work out prices from quantities.

## Rules that must always hold
1. An option passes only if every seat meets its limits on every walk at every tested pace.
2. The improvement that I'm told to buy passes, and no cheaper one on my list does.
3. Joists come in whole numbers, reach from one side of the floor to the other, and are never
   further apart than my maximum.
4. Nobody is walked across a stair opening.
5. I never get a result from a time step that is too coarse for the retained modes.
6. The figures are those of the floor that I described: no mode below the cutoff is missed, and
   each walker puts their whole weight on it.
