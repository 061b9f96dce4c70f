// Finds a floor's modes, and chooses which of them to retain.

import ./band { Factors }
import ./eigen { Mode, Structure }
import ./floor { Floor }
import ./gait { Spot }
import ./grid { Grid }
import ./mode_count { max_modes, too_many_modes }
import ./refusal { Refusal }

pub type Cutoff = F64 where 1 <= it <= 10_000, "must be 1 to 10,000"

// The retained modes, with the grid, stiffness and masses that they were found from.
pub type Modes {
  pub readonly grid: Grid,
  pub readonly stiffness: Factors,
  pub readonly masses: List<F64>,
  pub readonly retained: List<Mode>,
  pub readonly damping_ratio: F64,
}

fn retained_modes(structure: Structure, cutoff_hz: F64) -> List<Mode> {
  claim if succeeds and structure.count_below(cutoff_hz / 2.0) > 0 {
    result.size == structure.count_below(cutoff_hz)
  }

  if structure.count_below(cutoff_hz / 2.0) > 0 { return structure.modes_below(cutoff_hz) }

  var above_first_hz = cutoff_hz
  while structure.count_below(above_first_hz) == 0 { above_first_hz *= 2.0 }
  structure.modes_below(2.0 * structure.modes_below(above_first_hz)[0].hz)
}

// Retains each mode below the cutoff, or below twice the first mode if that is higher. Otherwise a
// stiff floor would have no modes, and would seem not to move.
pub fn Modes.of(floor: Floor, cutoff_hz: Cutoff) -> Modes {
  claim if succeeds { result.frequencies_hz().size <= max_modes }
  claim if succeeds {
    identical(result.damping_ratio, floor.damping_percent / 100.0)
  }

  claim if succeeds {
    identical(result.grid, Grid(floor, cutoff_hz))
      and retained_modes(result.grid.structure(floor), cutoff_hz) returns found
      and identical(result.retained, found)
  }

  grid = Grid(floor, cutoff_hz)
  structure = grid.structure(floor)
  if structure.masses.all(kg => kg == 0.0) {
    fail Refusal { reason: "every joist rests on a wall, so there is nothing to vibrate" }
  }

  retained = retained_modes(structure, cutoff_hz) catch _unstable {
    fail Refusal { reason: "the floor is unstable, or too flexible to find its modes" }
  }

  // A count can be out by a mode that lies within rounding of twice the first.
  if retained.size > max_modes { fail too_many_modes() }

  Modes {
    grid,
    stiffness: structure.stiffness.factored(),
    masses: structure.masses,
    retained,
    damping_ratio: floor.damping_percent / 100.0,
  }
}

pub fn Modes.frequencies_hz(self) -> List<F64> {
  claim result.size == @retained.size
  claim every i, mode in @retained { identical(result[i], mode.hz) }

  @retained.map(mode => mode.hz)
}

// Returns each mode's shape at one spot.
pub fn Modes.shapes_at(self, spot: Spot) -> List<F64> {
  @retained.map(mode => @grid.sinking_at(spot, mode.shape))
}
