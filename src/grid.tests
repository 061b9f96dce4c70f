// These compare the grid with textbook solutions for beams and plates.
import math { pi }
import ./eigen { Mode }
import ./floor { Layer }
import ./samples { room, screed }

fn modes_of(floor: Floor, cutoff_hz: F64) -> List<Mode> {
  Grid(floor, cutoff_hz).structure(floor).modes_below(cutoff_hz)
}

fn is_within(value: F64, expected: F64, percent: F64) -> Bool {
  (value / expected).is_near(1, percent / 100.0)
}

// Two joists that carry equal loads, so that they can bend as one beam.
fn ladder() -> Floor { Floor { ..room(), width_mm: 600, sides: :free } }

const ladder_bending = 2.0 * 11e9 * 0.08 * 0.008 / 12.0 + 0.6 * 4.9e9 * 0.022.powi(3) / 12.0
const ladder_kg_m = 2.0 * 420.0 * 0.08 * 0.2 + 0.6 * (600.0 * 0.022 + 40.0)

// `root` is the span times the mode's wavenumber.
fn ladder_hz(root: F64) -> F64 {
  (root / 4.0).powi(2) * (ladder_bending / ladder_kg_m).sqrt() / tau
}

test "one span has a simply supported beam's frequencies" {
  modes = modes_of(ladder(), 150)
  expect is_within(modes[0].hz, ladder_hz(pi), 0.01)
  expect modes.any(mode => is_within(mode.hz, ladder_hz(3.0 * pi), 0.1))
}

test "joists run on over an inner wall" {
  modes = modes_of(Floor { ..ladder(), spans_mm: [4000, 4000] }, 30)
  expect is_within(modes[0].hz, ladder_hz(pi), 0.01)
  expect modes.any(mode => is_within(mode.hz, ladder_hz(3.9266), 0.02))
}

// The room with a screed that resists twisting, as a plate that is stiffer in one direction.
const plate_kg_m2 = 420.0 * 0.08 * 0.2 / 0.6 + 600.0 * 0.022 + 40.0 + 100.0

fn plate_hz(half_waves_x: F64, half_waves_y: F64, width: F64) -> F64 {
  across = 4.9e9 * 0.022.powi(3) / 12.0 + 25e9 * 0.05.powi(3) / 12.0
  along = 11e9 * 0.08 * 0.008 / 12.0 / 0.6 + across
  twisting = 690e6 * 0.249 * 0.2 * 0.08.powi(3) / 0.6 + 10e9 * 0.05.powi(3) / 3.0
  (a, b) = ((half_waves_x * pi / 4.0).powi(2), (half_waves_y * pi / width).powi(2))
  ((along * a * a + twisting * a * b + across * b * b) / plate_kg_m2).sqrt() / tau
}

test "a floor on four walls has a plate's frequencies and first shape" {
  width_mm = each(4200, 9000)  // which number their nodes in different directions
  floor = Floor { ..room(), width_mm, topping: Layer { ..screed(), g_n_mm2: 10000 } }
  modes = modes_of(floor, 25)
  width = metres(width_mm)
  for i in 0..2 {
    expect is_within(modes[i].hz, plate_hz(1, F64(i + 1), width), 1)
  }

  peak = 2.0 / (plate_kg_m2 * 4.0 * width).sqrt()
  for (x, y) in [(2.0, 2.1), (0.45, 1.0), (3.2, 3.95), (4.0, 1.0)] {
    found = Grid(floor, 25).sinking_at(Spot { x_mm: x * 1000.0, y_mm: y * 1000.0 }, modes[0].shape)
    expect found.abs().is_near(peak * (pi * x / 4.0).sin() * (pi * y / width).sin(), peak / 200.0)
  }
}
