// Chooses which of a floor's modes to retain, gives the sag its flexibility, and checks seats.

import math { tau }
import ./band { Factors }
import ./eigen { Mode, Structure }
import ./floor { Floor }
import ./gait { Spot }
import ./grid { Grid }
import ./mode_count { max_modes, too_many_modes }
import ./plan { Point }
import ./refusal { Refusal }

pub type Cutoff = F64 where 1 <= it <= 10_000, "must be 1 to 10,000"

pub type Modes {
  grid: Grid,
  stiffness: Factors,
  masses: List<F64>,
  retained: List<Mode>,
  pub readonly damping_ratio: F64,
}

fn retained_modes(structure: Structure, cutoff_hz: F64) -> List<Mode> {
  claim if succeeds and structure.count_below(cutoff_hz / 2.0) > 0 {
    result.size == structure.count_below(cutoff_hz)
  }

  if structure.count_below(cutoff_hz / 2.0) > 0 { return structure.modes_below(cutoff_hz) }

  var above_first_hz = cutoff_hz
  while structure.count_below(above_first_hz) == 0 { above_first_hz *= 2.0 }
  structure.modes_below(2.0 * structure.modes_below(above_first_hz)[0].hz)
}

// Retains each mode below the cutoff, or below twice the first mode if that is higher. Otherwise a
// stiff floor would have no modes, and would seem not to move.
pub fn Modes.of(floor: Floor, cutoff_hz: Cutoff) -> Modes {
  claim if succeeds { result.frequencies_hz().size <= max_modes }
  claim if succeeds {
    identical(result.damping_ratio, floor.damping_percent / 100.0)
  }

  claim if succeeds {
    identical(result.grid, Grid(floor, cutoff_hz))
      and retained_modes(result.grid.structure(floor), cutoff_hz) returns found
      and identical(result.retained, found)
  }

  grid = Grid(floor, cutoff_hz)
  structure = grid.structure(floor)
  if structure.masses.all(kg => kg == 0.0) {
    fail Refusal { reason: "every joist rests on a wall, so there is nothing to vibrate" }
  }

  retained = retained_modes(structure, cutoff_hz) catch _unstable {
    fail Refusal { reason: "the floor is unstable, or too flexible to find its modes" }
  }

  // A count can be out by a mode that lies within rounding of twice the first.
  if retained.size > max_modes { fail too_many_modes() }

  Modes {
    grid,
    stiffness: structure.stiffness.factored(),
    masses: structure.masses,
    retained,
    damping_ratio: floor.damping_percent / 100.0,
  }
}

pub fn Modes.frequencies_hz(self) -> List<F64> {
  claim result.size == @retained.size
  claim every i, mode in @retained { identical(result[i], mode.hz) }

  @retained.map(mode => mode.hz)
}

// Returns each mode's shape at one spot.
pub fn Modes.shapes_at(self, spot: Spot) -> List<F64> {
  @retained.map(mode => @grid.sinking_at(spot, mode.shape))
}

pub spec fn Modes.flexibility_at(self, place: Point) -> F64 {
  @grid.flexibility_at(Spot.at(place), @stiffness.inverse_band())
}

// Returns how many metres each of these places on the joists sinks under one newton on it alone.
// That comes from the grid's whole stiffness, and not just the retained modes.
pub fn Modes.flexibilities_at(self, places: [Point]) -> List<F64> {
  claim result.size == places.size
  claim every i, place in places { identical(result[i], @flexibility_at(place)) }

  inverse = @stiffness.inverse_band()
  places.map(place => @grid.flexibility_at(Spot.at(place), inverse))
}

// A span's own modes usually give over 90% of its sag, and a neighbour's under half.
const least_share_of_sag = 0.8

// Says whether the retained modes account for most of the sag of the joists under a point, when
// just those carry their own weight as far as the nearest wall or opening each way. They don't on a
// stiff piece of floor whose own modes are above the cutoff, such as a landing or a short span
// beside a long one, which would seem not to move.
pub fn Modes.are_enough_at(self, point: Point, floor: Floor) -> Bool {
  if Spot.at(point).is_on_wall(floor) { return true }  // nothing moves there
  (from, to) = floor.piece_around(point) else panic("the point is on the floor")
  load = @grid.masses_along(F64(point.y_mm), from, to, @masses)
  whole = math.dot(load, @stiffness.solve(load))
  retained = @retained.sum(mode => (math.dot(load, mode.shape) / (tau * mode.hz)).powi(2))

  // A span that's too short to have a node has no mass on this grid, and so no modes of its own.
  whole > 0.0 and retained >= least_share_of_sag * whole
}
