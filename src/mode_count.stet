// The maximum number of retained modes. They're counted before any are found, so that a floor with
// too many is refused in seconds.

import ./eigen { Structure }
import ./floor { Floor }
import ./grid { Grid, is_coarsest }
import ./refusal { Refusal }

pub const max_modes = 500

pub fn too_many_modes() -> Refusal {
  Refusal {
    reason: "there are over {max_modes} modes to retain, so try a lower modes_up_to_hz or a smaller part of the floor",
  }
}

// Says whether `Modes.of` would retain more than `most`. It only counts, which is far quicker.
fn retains_over(structure: Structure, cutoff_hz: F64, most: Size) -> Bool {
  // There is one mode for each mass. With none, the search for the first would never end.
  if structure.masses.count(kg => kg > 0.0) <= most { return false }
  if structure.count_below(cutoff_hz) > most { return true }
  if structure.count_below(cutoff_hz / 2.0) > 0 { return false }

  // Twice the first mode takes over from the cutoff, so close in on that mode until it's clear.
  var low_hz = cutoff_hz / 2.0, high_hz = cutoff_hz
  while structure.count_below(high_hz) == 0 { (low_hz, high_hz) = (high_hz, 2.0 * high_hz) }
  while structure.count_below(2.0 * low_hz) <= most {
    if structure.count_below(2.0 * high_hz) <= most or high_hz / low_hz < 1.0 + 1e-9 {
      return false
    }

    middle_hz = (low_hz + high_hz) / 2.0
    if structure.count_below(middle_hz) == 0 { low_hz = middle_hz } else { high_hz = middle_hz }
  }

  true
}

// A very soft floor's grid is so fine that just building it takes minutes. So this counts on the
// grids for ever lower cutoffs, coarsest first. Grids differ too little for a mode that is under a
// quarter of the cutoff on one to be over the cutoff on another.
fn coarser_grid_has_over(floor: Floor, cutoff_hz: F64, most: Size) -> Bool {
  if is_coarsest(floor, cutoff_hz) { return false }
  lower_hz = cutoff_hz / 4.0
  coarser_grid_has_over(floor, lower_hz, most)
    or Grid(floor, lower_hz).structure(floor).count_below(lower_hz) > most
}

pub fn has_modes_over(floor: Floor, cutoff_hz: F64, most: Size) -> Bool {
  coarser_grid_has_over(floor, cutoff_hz, most)
    or retains_over(Grid(floor, cutoff_hz).structure(floor), cutoff_hz, most)
}

// Refuses a floor that has too many modes to retain, without the wait for finding them.
pub fn check_mode_count(floor: Floor, cutoff_hz: F64) {
  if has_modes_over(floor, cutoff_hz, max_modes) { fail too_many_modes() }
}
