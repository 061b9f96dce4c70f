// Where a walker's feet land, and the force under the heel and the toe.
//
// Each footfall has a sharp heel strike, a smooth hump of load on the heel, and a later hump on the
// toe. The constants are fitted to the harmonics and impulses that design guides give for walking,
// which gait.tests compares them with.

import json { Json }
import math { pi }
import ./floor { Floor, Length }
import ./plan { Point }

// In steps per second. Anything quicker is running, which loads a floor in another way.
pub type Pace = F64 where 1 <= it <= 2.8, "must be a walking pace, from 1 to 2.8 steps a second"

// With anything longer, a walker could leap over the floor and hardly load it.
pub type Step = Length where it <= 1500, "must be a walking step, of at most 1,500 mm"

pub type BodyMass = F64 where 1 <= it <= 1000, "must be 1 to 1,000"
pub type Delay = F64 where 0 <= it <= 10_000, "must be 0 to 10,000"
pub type Route = List<Point> where it.size >= 2, "needs at least two points"

pub data Walker is Json {
  mass_kg: BodyMass,
  route: Route,
  step_mm: Step = 750,
  delay_steps: Delay = 0,  // in steps and not seconds, so that walkers keep in step at every pace
}

const gravity = 9.81
const heel_to_toe_mm = 180.0
const strike_rise_s = 0.006
const strike_decay_s = 0.08

// A simulation has to resolve this frequency to follow the heel strike.
pub const strike_hz = 40

pub fn Walker.weight_n(self) -> F64 { @mass_kg * gravity }

// A position that needn't be on a whole millimetre.
pub data Spot { x_mm: F64, y_mm: F64 }

pub fn Spot.at(point: Point) -> Spot { Spot { x_mm: F64(point.x_mm), y_mm: F64(point.y_mm) } }

// Inner walls and supported sides count, and free sides don't.
pub fn Spot.is_on_wall(self, floor: Floor) -> Bool {
  floor.walls().any(wall => @x_mm == F64(wall))
    or (floor.sides is :supported and (@y_mm == 0.0 or @y_mm == F64(floor.width_mm)))
}

fn distance(from: Point, to: Point) -> F64 {
  F64((to.x_mm - from.x_mm).pow(2) + (to.y_mm - from.y_mm).pow(2)).sqrt()
}

// Returns the spot that is `mm` along the route, or none if the route ends before that.
fn spot_along(route: Route, mm: F64) -> Spot? {
  var left = mm
  for i in 1..route.size {
    (from, to) = (route[i - 1], route[i])
    length = distance(from, to)
    if length > 0.0 and left <= length {
      return Spot {
        x_mm: F64(from.x_mm) + F64(to.x_mm - from.x_mm) * left / length,
        y_mm: F64(from.y_mm) + F64(to.y_mm - from.y_mm) * left / length,
      }
    }

    left -= length
  }

  none
}

pub data Footprint { heel: Spot, toe: Spot }

// Heels and toes all land on the route itself, so a route that misses the openings keeps them on
// the floor. For that reason, the last toe stops at the route's end.
pub fn Walker.footprints(self) -> List<Footprint> {
  end = Spot.at(@route[@route.size - 1])
  var prints = List<Footprint>()
  loop {
    mm = F64(prints.size * @step_mm)
    heel = spot_along(@route, mm) else return prints
    prints.push(Footprint { heel, toe: spot_along(@route, mm + heel_to_toe_mm) else end })
  }
}

// The shape of one footfall at some pace. Forces are in body weights.
pub type Footfall {
  pub readonly step_s: F64,  // the time from one heel strike to the next
  toe_lag_s: F64,
  strike: F64,
  hump: F64,
}

pub fn Footfall.new(pace: Pace) -> Footfall {
  step_s = 1.0 / pace
  strike = 0.8 * (pace / 2.0).pow(1.43)
  Footfall {
    step_s,
    toe_lag_s: (0.5 + 0.11 * (pace - 0.95)) * step_s,
    strike,

    // The humps carry what the strike doesn't, so that the average force is one body weight.
    hump: 1.0 - strike * (strike_decay_s - strike_rise_s) * pace,
  }
}

pub fn Footfall.duration_s(self) -> F64 { @toe_lag_s + @step_s }

fn Footfall.hump_at(self, time_s: F64) -> F64 {
  if 0.0 < time_s < @step_s { @hump * (pi * time_s / @step_s).sin().powi(2) } else { 0 }
}

// `time_s` counts from when the heel lands.
pub fn Footfall.heel(self, time_s: F64) -> F64 {
  if not (0.0 < time_s < @duration_s()) { return 0 }
  @hump_at(time_s) + @strike * ((-time_s / strike_decay_s).exp() - (-time_s / strike_rise_s).exp())
}

pub fn Footfall.toe(self, time_s: F64) -> F64 { @hump_at(time_s - @toe_lag_s) }
