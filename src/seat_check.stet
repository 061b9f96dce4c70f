// Checks that the retained modes are enough for each seat.

import math { tau }
import ./floor { Floor }
import ./job { Job }
import ./modes { Modes }
import ./plan { Point }
import ./refusal { Refusal }

// A span's own modes usually give over 90% of its sag, and a neighbour's under half.
const least_share_of_sag = 0.8

// Says whether the retained modes account for most of the sag of the joists under a point, when
// just those carry their own weight as far as the nearest wall or opening each way. They don't on a
// stiff piece of floor whose own modes are above the cutoff, such as a landing or a short span
// beside a long one, which would seem not to move.
fn are_enough_at(modes: Modes, point: Point, floor: Floor) -> Bool {
  (from, to) = floor.piece_around(point)
  load = modes.grid.masses_along(F64(point.y_mm), from, to, modes.masses)
  whole = math.dot(load, modes.stiffness.solve(load))
  retained = modes.retained.sum(mode => (math.dot(load, mode.shape) / (tau * mode.hz)).powi(2))

  // A span that's too short to have a node has no mass on this grid, and so no modes of its own.
  whole > 0.0 and retained >= least_share_of_sag * whole
}

pub spec fn reach_every_seat(job: Job, floor: Floor, modes: Modes) -> Bool {
  every seat in job.seats { are_enough_at(modes, seat.point(), floor) }
}

// The job has to have passed its own check, so that every seat is on the floor and off the walls.
pub fn check_seats(job: Job, floor: Floor, modes: Modes) {
  claim succeeds == reach_every_seat(job, floor, modes)

  if job.seats.first_where(seat => not are_enough_at(modes, seat.point(), floor)) is some(missed) {
    fail Refusal {
      reason: "the retained modes miss how the floor moves under seat \"{missed.name}\", so raise modes_up_to_hz",
    }
  }
}
