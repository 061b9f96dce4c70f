# Footsteps on Timber Floors

`footsteps` finds a joisted floor's vibration modes, walks simulated people across it at several
paces, and measures the motion at each seat. It reports the troublesome pace, and the cheapest of
your listed improvements that keeps every seat within your limits. It checks comfort, not strength.

    stet build -o tmp/footsteps
    tmp/footsteps examples/living-room.json
    tmp/footsteps examples/living-room.json --json

[The report](examples/living-room.txt) gives each option's seats and paces, and ends like this:

    Option                    Cost, €  First mode  Of limit  Troublesome pace  Worst seat  Result
    as designed                  0.00     10.6 Hz      328%            2.1 Hz  Teacups     fails
    260 mm joists              340.00     13.3 Hz      337%            2.2 Hz  Teacups     fails
    cross bracing              280.00     10.5 Hz      330%            2.1 Hz  Teacups     fails
    60 mm screed               780.00      9.4 Hz       94%            2.2 Hz  Teacups     passes
    260 mm joists and screed  1120.00     11.0 Hz       79%            2.2 Hz  Teacups     passes

    The cheapest improvement that passes is "60 mm screed", for 780.00 €.

It exits with 0 if an option passes, 1 if none does, and 2 if the job is refused. On four cores the
example takes 0.1 s, a floor of 14 by 20 m takes 4 s, and one of 20 by 30 m takes about a minute.

## The job file
Start from [the example](examples/living-room.json), whose prices and limits are made up. Each name
ends with its unit, and lengths are whole millimetres. From one corner of the floor, x runs along the
joists and y across them. Fields in brackets are optional.

| Field | What it holds |
|-|-|
| `floor.spans_mm`, `width_mm` | The distances between the walls that carry the joists, and the width across the joists |
| `floor.sides` | `supported` if the outermost joists rest on walls, or else `free` |
| `floor.damping_percent` | The share of critical damping, for every mode |
| `floor.joists` | `width_mm`, `depth_mm`, `max_spacing_mm`, `e_n_mm2`, `g_n_mm2`, `density_kg_m3` |
| `floor.decking`, [`topping`] | `thickness_mm`, `density_kg_m3`, `e_n_mm2` (0 for a loose fill), [`g_n_mm2`, 0] |
| [`floor.bracing`] | `rows_x_mm`, and a strut's `width_mm`, `depth_mm`, `e_n_mm2`, `density_kg_m3` and `slip_n_mm`, the stiffness of the fasteners at each end |
| [`floor.extra_mass_kg_m2`] | The ceiling, fill and furniture |
| [`floor.openings`] | For each, the corner `x_mm` and `y_mm`, `length_mm` in x, `width_mm` in y, and the [`plies`, 1] of its trimmers and headers |
| `seats` | For each, `name`, `x_mm`, `y_mm` and its own [`limits`] |
| `walks` | For each, `name` and `walkers`, who cross together. A walker has `mass_kg`, a `route` of points, [`step_mm`, 750] and [`delay_steps`, 0] |
| `paces_hz` | The paces to test, from 1 to 2.8 steps a second |
| [`limits`] | Any of `peak_acceleration_m_s2`, `rms_velocity_mm_s` (over the worst second) and `peak_deflection_mm`. Every seat needs at least one |
| [`improvements`] | For each, `name`, `cost_eur` and any of `joist_depth_mm`, `bracing`, `topping` and `damping_percent`, which replace the floor's |
| [`modes_up_to_hz`, 80] | Modes below this are retained, or below twice the first mode if that's higher |
| [`time_step_ms`, 0.5] | It has to give the highest retained mode ten steps per cycle, and be at most 2.5 ms |

## What the model leaves out
The floor is a grid of beams on rigid walls. It has no composite action between layers, no shear
deformation in the joists, and no bounce of the deck between two joists. Walkers add force, but no
mass or damping. The figures come from the retained modes alone, with no frequency weighting. They
haven't been compared with measurements of a real floor.

## What's proved
- An option has a result for every seat, walk and pace, and passes exactly when all of those meet
  the seat's limits. Merging a seat's own limits with the general ones is only tested.
- The option that is chosen passes, and none that passes has a lower listed price. Nothing is chosen
  only if nothing passes.
- The joists' positions run from one side to the other, and are never further apart than the maximum.
- In a job that gets a result, no part of any route is in an opening or on its edge. That other
  routes are accepted, and that feet land on the route, is only tested.
- In a job that gets a result, the time step gives each reported mode at least ten steps per cycle.

## What's only tested
- The motion itself. Modes are compared with textbook beams and plates, headers and bracing with hand
  calculations, footfall forces with design-guide values, and a whole walk with a plain version.
- That no mode of the grid is missed, and that joists are as few as the spacing allows.
- Reading the job, finding the troublesome pace, and printing the report and the JSON.
