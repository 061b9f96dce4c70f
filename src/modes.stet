// Chooses which of a floor's modes to retain, and checks that they are enough for a seat and that a
// time step can follow them.

import math { tau }
import ./band { Factors }
import ./comfort { Amount }
import ./eigen { Mode, Structure }
import ./floor { Floor }
import ./gait { Spot }
import ./grid { Grid, is_coarsest }
import ./job { Cutoff, TimeStep }
import ./plan { Point }
import ./refusal { Refusal }

pub type Modes {
  grid: Grid,
  stiffness: Factors,
  masses: List<F64>,
  retained: List<Mode>,
  pub readonly damping_ratio: F64,
}

fn retained_modes(structure: Structure, cutoff_hz: F64) -> List<Mode> {
  claim if succeeds and structure.count_below(cutoff_hz / 2.0) > 0 {
    result.size == structure.count_below(cutoff_hz)
  }

  if structure.count_below(cutoff_hz / 2.0) > 0 { return structure.modes_below(cutoff_hz) }

  var above_first_hz = cutoff_hz
  while structure.count_below(above_first_hz) == 0 { above_first_hz *= 2.0 }
  structure.modes_below(2.0 * structure.modes_below(above_first_hz)[0].hz)
}

const max_modes = 500

fn too_many_modes() -> Refusal {
  Refusal {
    reason: "there are over {max_modes} modes to retain, so try a lower modes_up_to_hz or a smaller part of the floor",
  }
}

// Says whether `retained_modes` would find more than `most`. It only counts, which is far quicker.
fn retains_over(structure: Structure, cutoff_hz: F64, most: Size) -> Bool {
  // There is one mode for each mass. With none, the search for the first would never end.
  if structure.masses.count(kg => kg > 0.0) <= most { return false }
  if structure.count_below(cutoff_hz) > most { return true }
  if structure.count_below(cutoff_hz / 2.0) > 0 { return false }

  // Twice the first mode takes over from the cutoff, so close in on that mode until it's clear.
  var low_hz = cutoff_hz / 2.0, high_hz = cutoff_hz
  while structure.count_below(high_hz) == 0 { (low_hz, high_hz) = (high_hz, 2.0 * high_hz) }
  while structure.count_below(2.0 * low_hz) <= most {
    if structure.count_below(2.0 * high_hz) <= most or high_hz / low_hz < 1.0 + 1e-9 {
      return false
    }

    middle_hz = (low_hz + high_hz) / 2.0
    if structure.count_below(middle_hz) == 0 { low_hz = middle_hz } else { high_hz = middle_hz }
  }

  true
}

// A very soft floor's grid is so fine that just building it takes minutes. So this counts on the
// grids for ever lower cutoffs, coarsest first. Grids differ too little for a mode that is under a
// quarter of the cutoff on one to be over the cutoff on another.
fn coarser_grid_has_over(floor: Floor, cutoff_hz: F64, most: Size) -> Bool {
  if is_coarsest(floor, cutoff_hz) { return false }
  lower_hz = cutoff_hz / 4.0
  coarser_grid_has_over(floor, lower_hz, most)
    or Grid(floor, lower_hz).structure(floor).count_below(lower_hz) > most
}

fn has_modes_over(floor: Floor, cutoff_hz: F64, most: Size) -> Bool {
  coarser_grid_has_over(floor, cutoff_hz, most)
    or retains_over(Grid(floor, cutoff_hz).structure(floor), cutoff_hz, most)
}

// Refuses a floor that has too many modes to retain, without the wait for finding them.
pub fn check_mode_count(floor: Floor, cutoff_hz: Cutoff) {
  if has_modes_over(floor, cutoff_hz, max_modes) { fail too_many_modes() }
}

// Retains each mode below the cutoff, or below twice the first mode if that is higher. Otherwise a
// stiff floor would have no modes, and would seem not to move.
pub fn Modes.of(floor: Floor, cutoff_hz: Cutoff) -> Modes {
  claim if succeeds { result.frequencies_hz().size <= max_modes }
  claim if succeeds {
    identical(result.damping_ratio, floor.damping_percent / 100.0)
  }

  claim if succeeds {
    identical(result.grid, Grid(floor, cutoff_hz))
      and retained_modes(result.grid.structure(floor), cutoff_hz) returns found
      and identical(result.retained, found)
  }

  grid = Grid(floor, cutoff_hz)
  structure = grid.structure(floor)
  if structure.masses.all(kg => kg == 0.0) {
    fail Refusal { reason: "every joist rests on a wall, so there is nothing to vibrate" }
  }

  retained = retained_modes(structure, cutoff_hz) catch _unstable {
    fail Refusal { reason: "the floor is unstable, or too flexible to find its modes" }
  }

  // A count can be out by a mode that lies within rounding of twice the first.
  if retained.size > max_modes { fail too_many_modes() }

  Modes {
    grid,
    stiffness: structure.stiffness.factored(),
    masses: structure.masses,
    retained,
    damping_ratio: floor.damping_percent / 100.0,
  }
}

pub fn Modes.frequencies_hz(self) -> List<F64> {
  claim result.size == @retained.size
  claim every i, mode in @retained { identical(result[i], mode.hz) }

  @retained.map(mode => mode.hz)
}

// Returns each mode's shape at one spot.
pub fn Modes.shapes_at(self, spot: Spot) -> List<F64> {
  @retained.map(mode => @grid.sinking_at(spot, mode.shape))
}

pub spec fn Modes.flexibility_at(self, place: Point) -> F64 {
  @grid.flexibility_at(Spot.at(place), @stiffness.inverse_band())
}

// Returns how many metres each of these places on the joists sinks under one newton on it alone.
// That comes from the grid's whole stiffness, and not just the retained modes.
pub fn Modes.flexibilities_at(self, places: [Point]) -> List<F64> {
  claim result.size == places.size
  claim every i, place in places { identical(result[i], @flexibility_at(place)) }

  inverse = @stiffness.inverse_band()
  places.map(place => @grid.flexibility_at(Spot.at(place), inverse))
}

// A span's own modes usually give over 90% of its sag, and a neighbour's under half.
const least_share_of_sag = 0.8

// Says whether the retained modes account for most of the sag of the joists under a point, when
// just those carry their own weight as far as the nearest wall or opening each way. They don't on a
// stiff piece of floor whose own modes are above the cutoff, such as a landing or a short span
// beside a long one, which would seem not to move.
pub fn Modes.are_enough_at(self, point: Point, floor: Floor) -> Bool {
  if Spot.at(point).is_on_wall(floor) { return true }  // nothing moves there
  (from, to) = floor.piece_around(point) else panic("the point is on the floor")
  load = @grid.masses_along(F64(point.y_mm), from, to, @masses)
  whole = math.dot(load, @stiffness.solve(load))
  retained = @retained.sum(mode => (math.dot(load, mode.shape) / (tau * mode.hz)).powi(2))

  // A span that's too short to have a node has no mass on this grid, and so no modes of its own.
  whole > 0.0 and retained >= least_share_of_sag * whole
}

const steps_per_cycle = 10

// The units are microseconds and thousandths of a hertz.
pub spec fn resolves(step_ms: TimeStep, hz: Amount) -> Bool {
  10 * step_ms.units * hz.units <= 1_000_000_000
}

// Refuses a time step that gives a mode, or the heel strike, too few steps in each cycle.
pub fn check_time_step(step_ms: TimeStep, modes_hz: [Amount]) {
  claim succeeds == (resolves(step_ms, 40) and every hz in modes_hz { resolves(step_ms, hz) })

  highest_hz: Amount = max(modes_hz.max() else gait.strike_hz, gait.strike_hz)
  longest_ms = comfort.Thousandths.units(1_000_000_000 / (steps_per_cycle * highest_hz.units))
  if step_ms > longest_ms {
    what = if highest_hz > gait.strike_hz {
      "the retained mode at {highest_hz} Hz"
    } else {
      "a heel strike"
    }

    fail Refusal {
      reason: "a time step of {step_ms} ms is too coarse for {what}, so set time_step_ms to {longest_ms} or less",
    }
  }
}
