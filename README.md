# Footsteps on Timber Floors

A timber floor can be strong enough and still make the teacups rattle. `footsteps` tells a framing company
whether a joisted floor will feel calm underfoot, and which improvement is the cheapest way to make it so.

You describe the floor, where people sit and walk, your own comfort limits, and the improvements that you
could make, with their prices. The program finds the floor's modes, which are the ways in which it vibrates by
itself. It then walks simulated people across it at several paces, and measures the motion at each seat.

It checks comfort and not strength, and it doesn't certify a floor. Please read
[Before you rely on a result](#before-you-rely-on-a-result).

## Running it
Build the program, and run it on the example, which is a living room with a stair opening:

    stet build -o tmp/footsteps
    tmp/footsteps examples/living-room.json

[The report](examples/living-room.txt) ends like this:

    Option                    Cost, €  First mode  Of limit  Troublesome pace  Worst seat  Result
    as designed                  0.00     10.6 Hz      328%            2.1 Hz  Teacups     fails
    260 mm joists              340.00     13.3 Hz      337%            2.2 Hz  Teacups     fails
    cross bracing              280.00     10.5 Hz      330%            2.1 Hz  Teacups     fails
    60 mm screed               780.00      9.4 Hz       94%            2.2 Hz  Teacups     passes
    260 mm joists and screed  1120.00     11.0 Hz       79%            2.2 Hz  Teacups     passes

    The cheapest improvement that passes is "60 mm screed", for 780.00 €.

Add `--json` to get the result as JSON, or give `-` in place of the file to read standard input.

The command exits with 0 if the floor or an improvement passes, with 1 if nothing does, and with 2 if the job
is refused. If the report can't be written, it exits with 101, or with 141 for a closed pipe.

## Reading the report
An *option* is the floor as designed, or that floor with one of your improvements. Improvements aren't combined.
An option passes if every seat meets its limits on every walk at every pace that you listed, and the floor meets
any [limits of its own](#limits-on-the-floor-itself). The program recommends the passing option with the lowest
listed price.

For each option, the report gives four measures at every seat. You can set a limit on any of them.

| In the report | In the job | What it measures |
|-|-|-|
| Peak m/s² | `peak_acceleration_m_s2` | This is the largest acceleration. |
| RMS mm/s | `rms_velocity_mm_s` | This is the root mean square of the velocity, over the worst second. |
| Peak mm | `peak_deflection_mm` | This is the furthest that the seat moves. |
| KB max | `kb_max` | KB is the German standard DIN 4150-2's measure of how strongly people feel a vibration. It's the velocity, weighted by frequency, and it has no unit. This is its largest value. |

"Of limit" is the largest share of a limit that is taken up, so anything over 100% fails. The *troublesome pace*
is the one at which a seat takes up the largest share. The *first mode* is the floor's lowest natural frequency.

A floor has many modes, and the program *retains* those below a cutoff frequency, which is 80 Hz unless you
change it. All the motion at the seats is worked out from the retained modes.

Only the paces that you list decide a result. A line that begins "Not tested" warns of paces between yours at
which one of the first eight harmonics (multiples) of the footsteps meets a retained mode. Add those to
`paces_hz` to try them.

## Writing a job
A job is one JSON file. Start from [the example](examples/living-room.json), whose prices and limits are made up.
Each name ends with its unit, and lengths are whole millimetres. From one corner of the floor, x runs along the
joists and y across them. Fields in brackets are optional, and a value beside one is its default.

An opening is framed by a *trimmer*, which is a joist along each side, and by a *header* across each end, which
carries the joists that it cuts. Their *plies* are how many pieces of timber lie side by side in each.

| Field | What it holds |
|-|-|
| `floor.spans_mm`, `width_mm` | The distances between the walls that carry the joists, and the width across the joists |
| `floor.sides` | `supported` if the outermost joists rest on walls, or else `free` |
| `floor.damping_percent` | The share of critical damping, for every mode |
| `floor.joists` | `width_mm`, `depth_mm`, `max_spacing_mm`, `e_n_mm2`, `g_n_mm2`, `density_kg_m3` |
| `floor.decking`, [`topping`] | `thickness_mm`, `density_kg_m3`, `e_n_mm2` (0 for a loose fill), [`g_n_mm2`, 0] |
| [`floor.bracing`] | `rows_x_mm`, and a strut's `width_mm`, `depth_mm`, `e_n_mm2`, `density_kg_m3` and `slip_n_mm`, the stiffness of the fasteners at each end |
| [`floor.extra_mass_kg_m2`] | The ceiling, fill and furniture |
| [`floor.openings`] | For each, the corner `x_mm` and `y_mm`, `length_mm` in x, `width_mm` in y, and the [`plies`, 1] of its trimmers and headers. A trimmer has its plies in just the spans that the opening reaches into |
| `seats` | For each, `name`, `x_mm`, `y_mm` and its own [`limits`] |
| `walks` | For each, `name` and `walkers`, who cross together. A walker has `mass_kg`, a `route` of points, [`step_mm`, 750] of at most 1,500, and [`delay_steps`, 0] |
| `paces_hz` | The paces to test, from 1 to 2.8 steps a second |
| [`limits`] | Limits on any of the four measures above, for seats that don't have their own. Every seat needs at least one |
| [`floor_limits`] | Either or both of `min_first_mode_hz` and `max_sag_1kn_mm` |
| [`improvements`] | For each, `name`, `cost_eur` and any of `joist_depth_mm`, `joist_spacing_mm`, `bracing`, `topping` and `damping_percent`, which replace the floor's |
| [`modes_up_to_hz`, 80] | The cutoff. Modes below this are retained, or below twice the first mode if that's higher |
| [`time_step_ms`, 0.5] | The simulation's time step. It has to give the highest retained mode ten steps per cycle, and be at most 2.5 ms |

### Limits on the floor itself
`floor_limits` can set a minimum for the first mode, and a maximum for the *sag*. The sag is how far a place
sinks under a steady 1 kN on it alone, without the floor's own weight. This job limits both, and KB too. Its
limits are also made up.

```json
{
  "floor": {
    "spans_mm": [4200], "width_mm": 5000, "sides": "supported", "damping_percent": 3,
    "joists": { "width_mm": 100, "depth_mm": 240, "max_spacing_mm": 625,
                "e_n_mm2": 11000, "g_n_mm2": 690, "density_kg_m3": 420 },
    "decking": { "thickness_mm": 22, "density_kg_m3": 600, "e_n_mm2": 4900 },
    "topping": { "thickness_mm": 60, "density_kg_m3": 2100, "e_n_mm2": 25000, "g_n_mm2": 10000 }
  },
  "seats": [{ "name": "Sofa", "x_mm": 2100, "y_mm": 3500 }],
  "walks": [{ "name": "across", "walkers": [
    { "mass_kg": 75, "route": [{ "x_mm": 2800, "y_mm": 500 }, { "x_mm": 2800, "y_mm": 4500 }] }
  ] }],
  "paces_hz": [1.8, 2.0, 2.2],
  "limits": { "kb_max": 6 },
  "floor_limits": { "min_first_mode_hz": 8, "max_sag_1kn_mm": 0.25 }
}
```

With floor limits, each option gets a line such as this:

    First mode: 12.905 ≥ 8.000 Hz. Sag under 1 kN: 0.227 ≤ 0.250 mm, at x = 2100, y = 2500 mm.

That is the largest sag on any joist, at the nine inner tenth points of each span, and at both ends of every
opening, on its trimmers and each joist that it cuts. The last table's "Of limit" then counts the floor's limits
too, and "Governed by" says whose share is largest: `walking`, `first mode` or `sag`.

In the JSON, those two are each option's `percent_of_limit` and `governed_by`. With floor limits, an option also
has `floor_checks`, which holds `limits`, `first_mode_hz`, `sag_1kn_mm` and `sag_at`.

## Before you rely on a result
**Have an engineer check the footfall force.** It's in src/gait.stet, and is fitted to Young's harmonics and
Willford's impulse, which were quoted from memory. No figure has been compared with measurements of a real floor.

**Neither KB nor the sag certifies a floor.** KB has DIN 4150-2's weighting, but isn't restricted to the
standard's band of frequencies. The sag comes from the stiffness of the whole model, and isn't Eurocode 5's hand
formula.

**The model is simple.** The floor is a grid of beams on rigid walls. It has no composite action between layers,
no shear deformation in the joists, and no bounce of the deck between two joists. Walkers add force, but no mass
or damping. A seat's figures come from the retained modes alone, and only KB is weighted by frequency.

**The cutoff matters.** Peak acceleration depends on it: with 120 Hz in place of 80, none of the example's options
passes. So set `modes_up_to_hz` to the range that your limit was made for. Close to a wall, the other figures can
come out low too.

**A landing can seem calmer than it is.** A landing, or a short span beside a long one, may have all its own modes
above the cutoff, and would then seem almost still. If someone sits there, the job is refused until you raise
`modes_up_to_hz`. Try doubling it. Each seat is judged by its own piece of floor, which runs along the joists to
the nearest wall or opening each way. That check is a rule of thumb, and a seat on a landing that it accepts can
still get only about half its KB. For a very short span, no cutoff that the program can manage may be enough, so
leave that seat out.

**A floor can fail at a pace that isn't warned of.** The warning stops at eight harmonics. It also rounds each
pace to 0.01 Hz, and then leaves out any that is within 1% of a tested one.

**Peaks can come out low.** The coarsest time step that's allowed can take about 7% off a peak acceleration, and
the default about 2%. Every measure, KB included, is followed until one second after the last foot lifts. With no
damping, a seat's motion can go on rising after that, and the figures leave it out.

**A job may not say what you meant.** `null` means that a field is left out, so `"topping": null` in an
improvement doesn't remove a topping. Bracing rows and headers aren't checked for overlap. An L-shaped opening has
to be entered as the rectangle around it.

**Some jobs are slow.** On four cores the example takes 0.1 s, a floor of 14 by 20 m takes 4 s, and one of 20 by
30 m takes about a minute. One near the [maximum size](#the-maximum-size) can take a few minutes. A long pause
between two walkers is slow too: the example takes about 11 s if its second walker has a `delay_steps` of 300.

## What's proved
The compiler proves these for every job that gets a result. None says that a job will get one. The proofs cover
how figures are judged and passed on. Reading the job, working out the modes, motion and sag, filling in the
report's tables and laying out the JSON are only tested.
- **Options.** They are the floor as designed, at no cost, and that floor with each improvement by itself,
  under its listed name and price. No two share a name. An improvement's spacing moves no other option's joists.
- **An improvement's bracing and spacing.** Its option has the listed struts, in just the listed rows that aren't
  wholly in an opening. The option's maximum spacing is the design's if the listed spacing moves no joist, and
  otherwise that spacing's widest bay. That this maximum puts every joist where the listed spacing does, and that
  the grid then has those struts, are only tested.
- **Passing.** An option has figures for every seat, walk and pace, and passes exactly when all of
  them meet the seat's limits, KB's included, and its first mode and sag meet any floor limits. A seat's
  own limit counts before the general one, and every seat has at least one.
- **First mode and sag.** An option is judged on them exactly when the job has floor limits. The first mode is
  the first that was found, rounded down. The sag is the largest, rounded up, among all the joists' inner
  tenth points that aren't inside an opening, and wherever a joist meets an opening's end. The place that's
  named has it.
- **The choice.** The recommended option passes, and none that passes has a lower listed price.
  Nothing is recommended only if nothing passes.
- **The troublesome pace.** It's the tested pace at which a seat takes up the largest share of a limit, to a
  millionth. The JSON's `worst.percent_of_limit` is that share, rounded up. The option's own percentage,
  "Of limit" in the last table, is only tested.
- **Joists.** Each option's reported joists are just those of its layout that no opening cuts away over the
  floor's whole length. They run from one side to the other. Except across so long an opening, they're never
  further apart than its own spacing or the design's maximum. For an improvement, that maximum is checked on
  every call. The grid has a line at each of those positions and on every wall.
- **The same joists.** Two improvements that differ only in name, price and spacing, and whose spacings give the
  same joists, are simulated as the very same floor. One of them may have no spacing.
- **Trimmers.** In each span, a joist is counted with the most plies of any opening that reaches into that
  span and has it as a trimmer, or else with one.
- **Size.** No option has a span over 15,000 mm, an area over 1,000 m² or over 500 retained modes. The
  number of modes is checked on every call, once they're found.
- **Routes.** No part of any route is in an opening or on its edge. That check accepts any route that
  is clear of openings, stays on the floor and has some length.
- **Walls.** No seat is on a wall. Every walker has at least two footfalls, and a heel that isn't on a wall.
  Where the feet land is only tested.
- **The time step and the cutoff.** Each motion that's judged is the simulation's answer, rounded up, for that
  option's floor, that walk, pace and seat, and the job's own cutoff and time step. The JSON lists every
  retained mode, and that time step gives each at least ten steps per cycle.
- **What you get.** The command prints one result, as the report or as JSON, made from those names, prices,
  verdicts and that choice. It exits with 0 if an option is recommended and 1 if none is. The report's last
  line says which, with an improvement's name and price. A refused job exits with 2, and prints nothing on
  standard output.

## What's only tested
Some tests compare the program with a *plain version*, which is a slow and simple way to work out the same thing.
- The modes are compared with textbook beams of up to three spans, and with plates. Headers, shared trimmers,
  bracing at openings and the lift of a neighbouring span are compared with hand calculations. Footfall forces
  are compared with design-guide values, and whole walks with a plain version.
- KB is compared with the standard's weighting curve, and on whole walks with the plain version.
- The sag at each place, and which place wins a tie, are compared with beam tables, and with a plain version on
  generated floors.
- An option's percentage and what governs it are tested on examples. Choosing among walking, the first mode and
  the sag is proved, but finding the seats' share for that choice, and reporting its answer, are only tested.
- A plain version checks, on generated floors, that no mode of the grid is missed and that the first is the lowest.
- Beam tables check that the grid has the joists' timber and plies on its lines, and rests on the walls.
- Every seat of every option is proved to go through the check that the retained modes are enough for it. The
  check itself is tested against beam tables on generated spans, and against a higher cutoff on generated landings.
- Plain versions check, on generated floors, that each span of the grid has just its own openings' timber, and
  that joists are refused just if they overlap.
- Generated cases check that feet land on the route and carry the walker's whole weight, and that joists are
  evenly spaced and as few as the spacing allows.
- Generated spacings check that an option keeps its spacing's joists, gets the figures of a design with its widest
  bay, and leaves the other options' figures as they were. Examples check which spacings count as changing nothing.
- Generated rows check that options with the same struts get the same figures, and which bracing changes nothing.
- Examples check that a job of exactly the maximum size is accepted, and that a larger one is refused in order
  and within seconds. The count of modes that does so is compared with a plain version on generated floors.
- Examples check how the job is read, that a sound job is accepted, and the other refusals.
- Examples also check each seat's and each pace's own worst figures, the warning of untested paces, the closest
  option when none passes, and the report's tables.

The ranges of the job's numbers are checked at run time, as it's read. Indexes and whole-number
arithmetic that the compiler can't prove safe are too, so a bug there stops the command with 101.

## The finer rules
[NOTES.md](NOTES.md) has the rest, such as rounding and ties.

### Seats and routes
A job is refused if a route crosses or touches an opening.

Any floor would pass at a seat that can't move, or under a walker who hardly loads it. So a job is also refused if
a seat is exactly on a wall, if a walker's heels all land exactly on walls, or if a walker's whole route is
shorter than their step. Exactly one step is enough. Inner walls and supported sides count as walls, and free
sides don't. A route may touch or cross a wall.

### Joists and their spacing
There's a joist along each side of the floor, and a trimmer along each side of an opening. Between those, joists
are evenly spaced, and as few as leave no bay wider than `max_spacing_mm`. A *bay* is the gap from one joist to the
next.

A joist that an opening cuts away over the floor's whole length isn't counted, listed in the JSON, or compared
between spacings. The gap between the trimmers of so long an opening isn't a bay, however narrow it is.

An improvement's `joist_spacing_mm` lays that option's joists out again in the same way, so the outermost joists
and the trimmers stay where they are. With `"joist_spacing_mm": 500`, the example's screed goes from 94% to 78%.
A spacing that moves no joist counts for nothing. Any other gives the figures of a design whose `max_spacing_mm`
is that option's widest bay.

The job is refused if those joists would overlap, or if none moves and the improvement changes nothing else.
The design's `max_spacing_mm` holds for every option, so the job is also refused if a bay would be wider than that.
To compare two spacings, enter the wider one as the design.

### The maximum size
A job that is larger than one of these is refused, and one that exactly reaches it is accepted. They're checked in
this order.
1. No span may be over 15,000 mm.
2. The floor's area may not be over 1,000 m². That's the total of the spans times the width, openings included.
3. No option may have over 500 modes to retain. Lower `modes_up_to_hz`, or enter a smaller part of the floor.

`PROGRAM=tmp/footsteps slow/largest.sh` runs three floors near the maximum size.
