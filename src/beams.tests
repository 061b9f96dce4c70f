// Floors that act as simple beams, and their figures from the textbook. The figures are typed out
// from the room's timbers, and mustn't come from the code that they check.

import math { pi, tau }
import ./floor { Floor }
import ./job { Job, Seat, Walk }
import ./samples { room, small_job, walker_along }

pub fn is_within(value: F64, expected: F64, percent: F64) -> Bool {
  (value / expected).is_near(1, percent / 100.0)
}

// The EI of one of the room's joists.
pub const joist_bending = 11e9 * 0.08 * 0.008 / 12.0

// Two joists over 4 m. They carry equal loads, so that they can bend as one beam.
pub fn two_joist_beam() -> Floor { Floor { ..room(), width_mm: 600, sides: :free } }

pub const beam_bending = 2.0 * joist_bending + 0.6 * 4.9e9 * 0.022.powi(3) / 12.0
pub const beam_kg_m = 2.0 * 420.0 * 0.08 * 0.2 + 0.6 * (600.0 * 0.022 + 40.0)

// Returns a frequency of that beam over this span. `root` is the span times the mode's wavenumber,
// which is π for the first mode of a single span.
pub fn beam_hz(span_m: F64, root: F64 = pi) -> F64 {
  (root / span_m).powi(2) * (beam_bending / beam_kg_m).sqrt() / tau
}

// A floor whose deck is too weak to share a load, and whose joists twist freely.
pub fn bare_frame(width_mm: Int) -> Floor {
  var floor = Floor { ..room(), width_mm, sides: :free }
  floor.decking.e_n_mm2 = 1
  floor.joists.g_n_mm2 = 1
  floor
}

// The two-joist beam, with a walker and a seat on the line between its joists.
pub fn beam_job() -> Job {
  Job {
    ..small_job(),
    floor: two_joist_beam(),
    seats: [Seat { name: "sofa", x_mm: 1300, y_mm: 300 }],
    walks: [Walk { name: "along", walkers: [walker_along([(500, 300), (1250, 300)])] }],
  }
}
