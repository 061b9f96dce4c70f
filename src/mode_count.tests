import ./answers { report_on }
import ./comfort { Limits }
import ./houses { across }
import ./job { Job, Seat }
import ./samples { Sketches, example_floor, sketched_floor }

type Softness = Int where 0 <= it <= 3
type Hertz = Int where 1 <= it <= 160

test "a coarser grid never counts a mode that the floor's own doesn't have" (
  sketches: Sketches,
  joists: Softness,
  deck: Softness,
  cutoff: Hertz,
) {
  var floor = sketched_floor(sketches)
  floor.joists.e_n_mm2 /= 10.0.powi(joists)
  floor.decking.e_n_mm2 /= 10.0.powi(deck)
  cutoff_hz = F64(cutoff)
  own = Grid(floor, cutoff_hz).structure(floor).count_below(cutoff_hz)
  expect not coarser_grid_has_over(floor, cutoff_hz, own)
}

// Its 500th mode is at 79.61 Hz, and the next at 79.78 Hz.
test "a floor may have exactly 500 modes to retain, and not one more" {
  floor = example_floor([5000, 5000, 5000, 5000], 36_251)
  expect check_mode_count(floor, 79.7) succeeds
  expect check_mode_count(floor, 79.85) fails Refusal { .. }
}

test "a floor with over 500 modes is refused, by its option's name" {
  job = Job {
    floor: example_floor([5000, 5000, 5000, 5000, 5000], 38_000),
    seats: [Seat { name: "Desk", x_mm: 2500, y_mm: 2000 }],
    walks: [across(75, [(2500, 500), (2500, 4000)])],
    paces_hz: [2.0],
    limits: Limits { rms_velocity_mm_s: 6 },
  }

  expect report_on(job) fails Refusal {
    reason: `option "as designed": there are over 500 modes to retain, so try a lower modes_up_to_hz or a smaller part of the floor`,
  }
}
