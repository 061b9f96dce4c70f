// These compare the grid with textbook solutions for beams and plates.
import math { pi }
import ./beams { bare_frame, beam_hz, is_within, joist_bending, two_joist_beam }
import ./eigen { Mode }
import ./floor { Bracing, Joists, Layer, Opening, Sides }
import ./samples {
  Sketches, plies_as_built, room, screed_layer, sketched_floor, sketched_spans, stairs, struts,
}

fn modes_of(floor: Floor, cutoff_hz: F64) -> List<Mode> {
  Grid(floor, cutoff_hz).structure(floor).modes_below(cutoff_hz)
}

test "one span has a simply supported beam's frequencies" {
  modes = modes_of(two_joist_beam(), 150)
  expect is_within(modes[0].hz, beam_hz(4), 0.01)
  expect modes.any(mode => is_within(mode.hz, beam_hz(4, 3.0 * pi), 0.1))
}

test "joists run on over an inner wall" {
  modes = modes_of(Floor { ..two_joist_beam(), spans_mm: [4000, 4000] }, 30)
  expect is_within(modes[0].hz, beam_hz(4), 0.01)
  expect modes.any(mode => is_within(mode.hz, beam_hz(4, 3.9266), 0.02))
}

// The roots are the textbook's for three equal spans. Without one inner wall, the first mode would
// be far lower.
test "joists run on over two inner walls" {
  modes = modes_of(Floor { ..two_joist_beam(), spans_mm: [4000, 4000, 4000] }, 35)
  expect is_within(modes[0].hz, beam_hz(4), 0.01)
  for root in [3.5564, 4.2975] {
    expect modes.any(mode => is_within(mode.hz, beam_hz(4, root), 0.02))
  }
}

// The room with a screed that resists twisting, as a plate that is stiffer in one direction.
const plate_kg_m2 = 420.0 * 0.08 * 0.2 / 0.6 + 600.0 * 0.022 + 40.0 + 100.0

fn plate_hz(half_waves_x: F64, half_waves_y: F64, width: F64) -> F64 {
  across = 4.9e9 * 0.022.powi(3) / 12.0 + 25e9 * 0.05.powi(3) / 12.0
  along = joist_bending / 0.6 + across
  twisting = 690e6 * 0.249 * 0.2 * 0.08.powi(3) / 0.6 + 10e9 * 0.05.powi(3) / 3.0
  (a, b) = ((half_waves_x * pi / 4.0).powi(2), (half_waves_y * pi / width).powi(2))
  ((along * a * a + twisting * a * b + across * b * b) / plate_kg_m2).sqrt() / tau
}

test "a floor on four walls has a plate's frequencies and first shape" {
  width_mm = each(4200, 9000)  // which number their nodes in different directions
  floor = Floor { ..room(), width_mm, topping: Layer { ..screed_layer(), g_n_mm2: 10000 } }
  modes = modes_of(floor, 25)
  width = metres(width_mm)
  for i in 0..2 {
    expect is_within(modes[i].hz, plate_hz(1, F64(i + 1), width), 1)
  }

  peak = 2.0 / (plate_kg_m2 * 4.0 * width).sqrt()
  for (x, y) in [(2.0, 2.1), (0.45, 1.0), (3.2, 3.95), (4.0, 1.0)] {
    found = Grid(floor, 25).sinking_at(Spot { x_mm: x * 1000.0, y_mm: y * 1000.0 }, modes[0].shape)
    expect found.abs().is_near(peak * (pi * x / 4.0).sin() * (pi * y / width).sin(), peak / 200.0)
  }
}

// Returns how many metres a node sinks under a standing load of one newton on it.
fn sinking_under_load(floor: Floor, x: Position, y: Position) -> F64 {
  grid = Grid(floor, 30)
  unknown = grid.nodes[line_at(grid.xs, x)][line_at(grid.ys, y)].sink else panic("it's on a wall")
  load = List.filled_by(grid.unknowns, i => if i == unknown { 1.0 } else { 0.0 })
  grid.structure(floor).stiffness.factored().solve(load)[unknown]
}

// For a load of 1 N in the middle of spans of 4, 3 and 5 m, the three-moment equations are
// 14 a + 3 b = 27/8 and 3 a + 16 b = 27/8, where a and b are the moments over the inner walls.
test "both inner walls hold back the middle one of three unequal spans" {
  floor = Floor { ..bare_frame(600), spans_mm: [4000, 3000, 5000] }
  (a, b) = (27.0 / 8.0 * 13.0 / 215.0, 27.0 / 8.0 * 11.0 / 215.0)
  expected = (3.0.powi(3) / 48.0 - (a + b) * 3.0.powi(2) / 16.0) / joist_bending
  expect is_within(sinking_under_load(floor, 5500, 0), expected, 0.1)
}

test "a shared trimmer is as stiff as its most plies, whichever opening is listed last" {
  (first, second) = each((3, 1), (1, 3))
  openings: List<Opening> = [
    Opening { x_mm: 1000, y_mm: 0, length_mm: 1000, width_mm: 600, plies: first },
    Opening { x_mm: 2500, y_mm: 0, length_mm: 500, width_mm: 600, plies: second },
  ]

  found = sinking_under_load(Floor { ..bare_frame(600), openings }, 2000, 600)
  expect is_within(found, 4.0.powi(3) / (48.0 * 3.0 * joist_bending), 0.1)
}

// For a load P in the middle of one of two spans L, the moment over the wall between them is
// 9 P L / 64 if the other span is three times as stiff. It would be 0 if the joist broke there.
test "a trimmer runs on into the next span as a single joist" {
  opening = Opening { x_mm: 1000, y_mm: 0, length_mm: 1000, width_mm: 600, plies: 3 }
  floor = Floor { ..bare_frame(600), spans_mm: [3600, 3600], openings: [opening] }
  expected = 3.6.powi(3) * (1.0 / 48.0 - 9.0 / 64.0 / 16.0) / joist_bending
  expect is_within(sinking_under_load(floor, 5400, 600), expected, 0.1)
}

test "each span has the extra timber of just the openings that reach into it" (sketches: Sketches) {
  floor = sketched_floor(sketches)
  single = Floor {
    ..floor,
    openings: floor.openings.map(opening => Opening { ..opening, plies: 1 }),
  }

  grid = Grid(floor, 30)
  (masses, single_masses) = (grid.structure(floor).masses, grid.structure(single).masses)
  headers = floor.openings.flat_map(opening => [opening.area().x_from, opening.area().x_to])
  for (from, to) in sketched_spans {
    for i, x in grid.xs {
      if not (from < x < to) or headers.has(x) { continue }
      ply_kg = 420.0 * 0.08 * 0.2 * metres(grid.xs[i + 1] - grid.xs[i - 1]) / 2.0
      for j, y in grid.ys {
        unknown = grid.nodes[i][j].sink else continue
        extra_plies = (masses[unknown] - single_masses[unknown]) / ply_kg
        expect extra_plies.is_near(F64(plies_as_built(floor, from, to, y) - 1), 1e-9)
      }
    }
  }
}

// The middle joist is cut from the wall to midspan, where its end hangs on the header.
test "a header carries a cut joist to the trimmers" {
  plies = each(1, 2)
  opening = Opening { x_mm: 0, y_mm: 0, length_mm: 2000, width_mm: 1200, plies }
  found = sinking_under_load(Floor { ..bare_frame(1200), openings: [opening] }, 2000, 600)
  trimmers = 0.5 * 4.0.powi(3) / (48.0 * joist_bending)
  header = 1.2.powi(3) / (48.0 * joist_bending)
  expect is_within(found, (trimmers + header) / F64(plies), 0.1)
}

// The outer joists are on walls and roll freely, which leaves their lower struts slack. So the
// middle joist hangs by one strut from the top of each.
test "bracing shares a load with the joists on either side" {
  floor = Floor { ..bare_frame(1200), sides: :supported, bracing: struts() }
  length = 0.6.hypot(0.2)
  strut = 1.0 / (length / (11e9 * 0.04 * 0.06) + 2.0 / 3e6) * (0.2 / length).powi(2)
  joist = 48.0 * joist_bending / 4.0.powi(3)
  expect is_within(sinking_under_load(floor, 2000, 600), 1.0 / (joist + 2.0 * strut), 0.1)
}

// The opening takes the whole width, so the row has nowhere to go and a trimmer bends alone.
test "bracing doesn't stiffen the trimmers across an opening" {
  width_mm = each(600, 1200)  // without and with a cut joist between them
  opening = Opening { x_mm: 1000, y_mm: 0, length_mm: 2000, width_mm }
  floor = Floor { ..bare_frame(width_mm), openings: [opening], bracing: struts() }
  expect is_within(sinking_under_load(floor, 2000, 0), 4.0.powi(3) / (48.0 * joist_bending), 0.1)
}

// The joists are 600 mm apart, and the opening takes two of their five bays from x = 1 to 3 m.
test "a row of bracing has two struts in each bay, apart from those in an opening" {
  (x, bays) = each((2000, 3.0), (1001, 3.0), (1000, 5.0), (3000, 5.0), (3500, 5.0))
  opening = Opening { x_mm: 1000, y_mm: 600, length_mm: 2000, width_mm: 1200 }
  floor = Floor {
    ..room(),
    sides: :free,
    openings: [opening],
    bracing: Bracing { ..struts(), rows_x_mm: [x] },
  }

  grid = Grid(floor, 30)
  added_kg = grid.structure(floor).masses.sum()
    - grid.structure(Floor { ..floor, bracing: none }).masses.sum()
  expect added_kg.is_near(bays * 2.0 * 420.0 * 0.04 * 0.06 * 0.6.hypot(0.2), 1e-9)
}

test "the two joists of a bay each carry the mass of one strut" {
  floor = Floor { ..two_joist_beam(), bracing: struts() }
  grid = Grid(floor, 30)
  (braced, plain) = (grid.structure(floor).masses, grid.structure(two_joist_beam()).masses)
  for node in grid.nodes[line_at(grid.xs, 2000)] {
    unknown = node.sink else panic("both sides are free")
    expect (braced[unknown] - plain[unknown]).is_near(420.0 * 0.04 * 0.06 * 0.6.hypot(0.2), 1e-9)
  }
}

test "struts are steeper between deeper joists, and so carry more" {
  var floor = Floor { ..bare_frame(1200), sides: :supported, bracing: struts() }
  floor.joists.depth_mm = 300
  length = 0.6.hypot(0.3)
  strut = 1.0 / (length / (11e9 * 0.04 * 0.06) + 2.0 / 3e6) * (0.3 / length).powi(2)
  joist = 48.0 * 1.5.powi(3) * joist_bending / 4.0.powi(3)
  expect is_within(sinking_under_load(floor, 2000, 600), 1.0 / (joist + 2.0 * strut), 0.1)
}

test "bracing doesn't resist a floor that tilts as a whole" {
  plain = bare_frame(600)
  braced = Floor { ..plain, bracing: Bracing { ..struts(), density_kg_m3: 1 } }
  expect is_within(modes_of(braced, 20)[1].hz, modes_of(plain, 20)[1].hz, 0.1)
}

test "an opening takes away its deck and cut joists, and adds headers" {
  floor = Floor { ..room(), sides: :free, openings: [stairs()] }
  grid = Grid(floor, 30)
  timber_m = 7.0 * 4.0 - 2.0 + 2.0 * 1.0
  total = timber_m * 420.0 * 0.08 * 0.2 + (12.0 - 2.0) * 53.2

  // The end walls take the mass of half a beam's length each.
  on_walls_m = metres(grid.xs[1] + 4000 - grid.xs[grid.xs.size - 2]) / 2.0
  on_walls = on_walls_m * (7.0 * 420.0 * 0.08 * 0.2 + 3.0 * 53.2)
  expect grid.structure(floor).masses.sum().is_near(total - on_walls, 1e-6)
}

test "two openings each take away their own timber, and each row of bracing adds its own struts" {
  hatch = Opening { x_mm: 2000, y_mm: 1800, length_mm: 1000, width_mm: 1200, plies: 2 }
  openings: List<Opening> = [Opening { ..stairs(), y_mm: 0, width_mm: 1200 }, hatch]
  floor = Floor {
    ..room(),
    sides: :free,
    openings,
    bracing: Bracing { ..struts(), rows_x_mm: [3500, 1000, 2250] },
  }

  grid = Grid(floor, 30)
  expect grid.ys == [0, 600, 1200, 1800, 2400, 3000]

  // Six joists and the hatch's two extra plies, less the two cuts, and then the headers.
  timber_m = 8.0 * 4.0 - 2.0 - 1.0 + 2.0 * 1.2 + 4.0 * 1.2
  struts_kg = 2.0 * (5.0 + 3.0 + 1.0) * 420.0 * 0.04 * 0.06 * 0.6.hypot(0.2)
  total = timber_m * 420.0 * 0.08 * 0.2 + (12.0 - 2.4 - 1.2) * 53.2 + struts_kg
  on_walls_m = metres(grid.xs[1] + 4000 - grid.xs[grid.xs.size - 2]) / 2.0
  on_walls = on_walls_m * (8.0 * 420.0 * 0.08 * 0.2 + 3.0 * 53.2)
  expect grid.structure(floor).masses.sum().is_near(total - on_walls, 1e-6)
}

test "nothing moves along a wall, even between two nodes" {
  floor = Floor { ..room(), spans_mm: [4000, 3000, 2000] }
  grid = Grid(floor, 30)
  shape = List.filled_by(grid.unknowns, i => F64(i + 1))
  for (x_mm, y_mm) in [
    (1111.0, 0.0),
    (5555.0, 3000.0),
    (0.0, 777.0),
    (4000.0, 777.0),
    (7000.0, 777.0),
    (9000.0, 777.0),
  ] {
    expect grid.sinking_at(Spot { x_mm, y_mm }, shape).is_near(0, 1e-9)
  }
}

// The factors are Timoshenko's, for sides in the ratios 1, 2.5 and 10.
test "a joist resists twisting as a solid rectangle does, on edge or flat" {
  (long, factor) = each((80, 0.141), (200, 0.249), (800, 0.312))
  (width_mm, depth_mm) = each((80, long), (long, 80))
  found = section.of_joist(Joists { ..room().joists, width_mm, depth_mm }).torsion
  expect is_within(found, 690e6 * factor * metres(long) * 0.08.powi(3), 0.3)
}

test "a beam one millimetre long doesn't spoil the modes" {
  first_hz = [2500, 2501].map(x => {
    floor = Floor {
      ..room(),
      openings: [stairs()],
      bracing: Bracing { ..struts(), rows_x_mm: [x] },
    }

    modes_of(floor, 20)[0].hz
  })

  expect is_within(first_hz[0], first_hz[1], 0.01)
}

type Tenths = Int where 0 <= it <= 9

test "a floor's mirror image has the same frequencies" (
  x: Tenths,
  y: Tenths,
  row: Tenths,
  sides: Sides,
) {
  opening = Opening { ..stairs(), x_mm: 400 * x, y_mm: 200 * y }
  floor = Floor {
    ..room(),
    spans_mm: [3600, 2000],
    sides,
    openings: [opening],
    bracing: Bracing { ..struts(), rows_x_mm: [600 * row] },
  }

  mirrored = Floor {
    ..floor,
    spans_mm: [2000, 3600],
    openings: [Opening { ..opening, x_mm: 3600 - opening.x_mm, y_mm: 2000 - opening.y_mm }],
    bracing: Bracing { ..struts(), rows_x_mm: [5600 - 600 * row] },
  }

  // The joists' positions are rounded to the millimetre, so the two aren't quite alike.
  (modes, mirrored_modes) = (modes_of(floor, 25), modes_of(mirrored, 26))
  expect not modes.is_empty()
  for i, mode in modes { expect is_within(mode.hz, mirrored_modes[i].hz, 0.2) }
}

// By reciprocity, a weight that is counted in full when the floor sinks is carried in full too.
test "a foot anywhere between the walls is carried in full, even at an opening's edge" {
  floor = Floor { ..room(), sides: :free, openings: [stairs()] }
  grid = Grid(floor, 30)
  var sunk = List.filled(grid.unknowns, 0.0)
  for node in grid.nodes.flat_map(row => row) {
    if node.sink is some(unknown) { sunk[unknown] = 1 }
  }

  for x_mm in [499.0, 500.0, 777.7, 2500.0, 2501.0, 3600.0] {
    for y_mm in [0.0, 399.0, 400.0, 1000.0, 1400.0, 1401.0, 2222.2, 3000.0] {
      if 500.0 < x_mm < 2500.0 and 400.0 < y_mm < 1400.0 { continue }
      expect grid.sinking_at(Spot { x_mm, y_mm }, sunk).is_near(1, 1e-12)
    }
  }
}
