// The job file: a floor, who walks on it, where people sit, and what could be improved.

import json { Json }
import ./comfort { Limits }
import ./floor { Floor, Opening }
import ./floor_limits { FloorLimits }
import ./gait { Pace, Spot, Walker }
import ./improvement { Improvement }
import ./layout { Position }
import ./modes { Cutoff }
import ./names { Name, check_names }
import ./plan { Point }
import ./refusal { refuse }
import ./time_step { TimeStep }

pub data Seat is Json { name: Name, x_mm: Position, y_mm: Position, limits: Limits = Limits {} }

pub fn Seat.point(self) -> Point { Point { x_mm: @x_mm, y_mm: @y_mm } }

// The walkers of one walk are on the floor together. Each walk starts from a floor at rest.
pub data Walk is Json { name: Name, walkers: List<Walker> }
  where not walkers.is_empty(), "needs at least one walker"

// With no seats, walks or paces, any floor would pass.
pub type Seats = List<Seat> where not it.is_empty(), "needs at least one seat"
pub type Walks = List<Walk> where not it.is_empty(), "needs at least one walk"
pub type Paces = List<Pace> where not it.is_empty(), "needs at least one pace"

pub data Job is Json {
  floor: Floor,
  seats: Seats,
  walks: Walks,
  paces_hz: Paces,
  limits: Limits = Limits {},
  floor_limits: FloorLimits = FloorLimits {},
  improvements: List<Improvement> = [],
  modes_up_to_hz: Cutoff = 80,
  time_step_ms: TimeStep = 0.5,
}

pub fn Job.limits_at(self, seat: Seat) -> Limits { seat.limits.over(@limits) }

// What the report calls the floor with no improvement.
pub const unimproved_name = "as designed"

pub spec fn avoids(route: [Point], openings: [Opening]) -> Bool {
  every i in 1..route.size {
    every opening in openings { opening.area().is_clear_of(route[i - 1], route[i]) }
  }
}

spec fn stays_on(route: [Point], floor: Floor) -> Bool {
  every point in route {
    point.x_mm <= floor.spans_mm.sum() and point.y_mm <= floor.width_mm
  }
}

// `who` names the walker in a refusal.
fn check_route(route: [Point], floor: Floor, who: Str) {
  claim succeeds
    == (avoids(route, floor.openings)
      and stays_on(route, floor)
      and any point in route { point != route[0] })

  if route.find_where(point => not floor.has(point)) is some(i) {
    fail refuse("{who}: point {i + 1} of the route is outside the floor")
  }

  for i in 1..route.size {
    (from, to) = (route[i - 1], route[i])
    if floor.openings.find_where(opening => not opening.area().is_clear_of(from, to)) is some(hit) {
      fail refuse("{who}: the route crosses or touches opening {hit + 1} after point {i}")
    }
  }

  if route.all(point => point == route[0]) { fail refuse("{who}: the route has no length") }
}

fn check_steps(walker: Walker, floor: Floor, who: Str) {
  claim succeeds == loads(walker, floor)

  // The first heel lands at the route's start, and the second a whole step along it.
  prints = walker.footprints()
  if prints.size < 2 {
    fail refuse("{who}: the route is shorter than one step of {walker.step_mm} mm")
  }

  if prints.all(print => print.heel.is_on_wall(floor)) {
    fail refuse("{who}: every heel lands on a wall")
  }
}

fn Job.check_walks(self) {
  claim if succeeds { @routes_avoid_openings() and @walkers_load_floor() }

  for walk in @walks {
    for i, walker in walk.walkers {
      who = "walk \"{walk.name}\", walker {i + 1}"
      check_route(walker.route, @floor, who)
      check_steps(walker, @floor, who)
    }
  }
}

pub spec fn Job.routes_avoid_openings(self) -> Bool {
  every walk in @walks {
    every walker in walk.walkers { avoids(walker.route, @floor.openings) }
  }
}

spec fn is_off_walls(spot: Spot, floor: Floor) -> Bool {
  (every wall in floor.walls() { spot.x_mm != F64(wall) })
    and (floor.sides is :free or (spot.y_mm != 0.0 and spot.y_mm != F64(floor.width_mm)))
}

// Says that a walker gets as far as a second footfall, and that some heel lands off the walls.
spec fn loads(walker: Walker, floor: Floor) -> Bool {
  prints = walker.footprints()
  prints.size >= 2 and any print in prints { is_off_walls(print.heel, floor) }
}

// Any floor would pass at a seat that can't move, or under walkers who hardly load it.
pub spec fn Job.tries_the_floor(self) -> Bool {
  (every seat in @seats { is_off_walls(Spot.at(seat.point()), @floor) }) and @walkers_load_floor()
}

spec fn Job.walkers_load_floor(self) -> Bool {
  every walk in @walks {
    every walker in walk.walkers { loads(walker, @floor) }
  }
}

// A seat with no limit would pass however much it moved.
pub spec fn Job.has_limit_at(self, seat: Seat) -> Bool {
  seat.limits != Limits {} or @limits != Limits {}
}

fn Job.check_seat(self, seat: Seat) {
  claim if succeeds {
    @has_limit_at(seat) and is_off_walls(Spot.at(seat.point()), @floor)
  }

  who = "seat \"{seat.name}\""
  if not @floor.has(seat.point()) { fail refuse("{who} is outside the floor") }
  if @floor.openings.find_where(opening => opening.area().has(seat.point())) is some(i) {
    fail refuse("{who} is in opening {i + 1}")
  }

  if @limits_at(seat).is_empty() { fail refuse("{who} has no comfort limit") }
  if Spot.at(seat.point()).is_on_wall(@floor) {
    fail refuse("{who} is on a wall, where the floor doesn't move")
  }
}

pub spec fn Job.has_distinct_options(self) -> Bool {
  every j, later in @improvements {
    later.name != unimproved_name and every i in 0..j { @improvements[i].name != later.name }
  }
}

// Refuses a job whose parts don't fit together.
pub fn Job.check(self) {
  claim if succeeds {
    @floor.spans_mm.sum() * @floor.width_mm <= 1000 * 1000 * 1000
  }

  claim if succeeds { @has_distinct_options() }
  claim if succeeds { @tries_the_floor() }
  claim if succeeds { @routes_avoid_openings() }
  claim if succeeds {
    every seat in @seats { @has_limit_at(seat) }
  }

  claim if succeeds {
    every improvement in @improvements { improvement.keeps_to_spacing_of(@floor) }
  }

  check_names("seats", @seats.map(seat => seat.name))
  check_names("walks", @walks.map(walk => walk.name))
  check_names("options", @improvements.map(improvement => improvement.name) + [unimproved_name])
  @floor.check() catch fault { fail refuse("{fault}") }
  for seat in @seats { @check_seat(seat) }
  for improvement in @improvements { improvement.check(@floor) }
  @check_walks()
}
