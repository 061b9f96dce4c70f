import ./samples { Sketches, example_floor, sketched_floor }

type Softness = Int where 0 <= it <= 3
type Hertz = Int where 1 <= it <= 160

test "a coarser grid never counts a mode that the floor's own doesn't have" (
  sketches: Sketches,
  joists: Softness,
  deck: Softness,
  cutoff: Hertz,
) {
  var floor = sketched_floor(sketches)
  floor.joists.e_n_mm2 /= 10.0.powi(joists)
  floor.decking.e_n_mm2 /= 10.0.powi(deck)
  cutoff_hz = F64(cutoff)
  own = Grid(floor, cutoff_hz).structure(floor).count_below(cutoff_hz)
  expect not coarser_grid_has_over(floor, cutoff_hz, own)
}

// Its 500th mode is at 79.61 Hz, and the next at 79.78 Hz.
test "a floor may have exactly 500 modes to retain, and not one more" {
  floor = example_floor([5000, 5000, 5000, 5000], 36_251)
  expect check_mode_count(floor, 79.7) succeeds
  expect check_mode_count(floor, 79.85) fails Refusal { .. }
}
