// Steps a floor's modes through time as people walk on it, and measures the motion at each seat.

import math { pi, tau }
import ./band { add_scaled }
import ./gait { Footfall, Pace, Spot, Walker }
import ./modes { Modes }

const rms_window_s = 1.0
const kb_corner_hz = 5.6
const kb_averaging_s = 0.125

// One mode, with a mass of 1 kg. Its steps are exact for a force that changes evenly over each.
type Oscillator {
  step_s: F64,
  stiffness: F64,
  damping: F64,

  // What one step of free vibration makes of a unit deflection and of a unit velocity.
  from_deflection: (F64, F64),
  from_velocity: (F64, F64),

  force: F64 = 0,
  deflection: F64 = 0,
  velocity: F64 = 0,
}

fn Oscillator.new(hz: F64, damping_ratio: F64, step_s: F64) -> Oscillator {
  omega = tau * hz
  decay = damping_ratio * omega
  damped = omega * (1.0 - damping_ratio * damping_ratio).sqrt()
  cos = (-decay * step_s).exp() * (damped * step_s).cos()
  sin = (-decay * step_s).exp() * (damped * step_s).sin() / damped
  Oscillator {
    step_s,
    stiffness: omega * omega,
    damping: 2.0 * decay,
    from_deflection: (cos + decay * sin, -omega * omega * sin),
    from_velocity: (sin, cos - decay * sin),
  }
}

// The motion is a steady drift that follows the force, plus a free vibration around that drift.
fn Oscillator.advance(edit self, force: F64) {
  drift_velocity = (force - @force) / (@step_s * @stiffness)
  drift = (@force - @damping * drift_velocity) / @stiffness
  (free, free_velocity) = (@deflection - drift, @velocity - drift_velocity)
  @deflection =
    drift + drift_velocity * @step_s + @from_deflection.0 * free + @from_velocity.0 * free_velocity
  @velocity = drift_velocity + @from_deflection.1 * free + @from_velocity.1 * free_velocity
  @force = force
}

fn Oscillator.acceleration(self) -> F64 { @force - @damping * @velocity - @stiffness * @deflection }

// One walker's footfalls, with each mode's shape under every heel and toe.
type Crossing {
  footfall: Footfall,
  weight_n: F64,
  start_s: F64,
  heels: List<List<F64>>,
  toes: List<List<F64>>,
}

fn Crossing.new(walker: Walker, pace: Pace, modes: Modes) -> Crossing {
  prints = walker.footprints()
  Crossing {
    footfall: Footfall(pace),
    weight_n: walker.weight_n(),
    start_s: walker.delay_steps / pace,
    heels: prints.map(print => modes.shapes_at(print.heel)),
    toes: prints.map(print => modes.shapes_at(print.toe)),
  }
}

fn Crossing.lands_s(self, step: Int) -> F64 { @start_s + F64(step) * @footfall.step_s }

fn Crossing.end_s(self) -> F64 { @lands_s(@heels.size - 1) + @footfall.duration_s() }

// Adds the walker's force on each mode at this time.
fn Crossing.add_forces(self, edit forces: [F64], time_s: F64) {
  latest = ((time_s - @start_s) / @footfall.step_s).floor().to_int() else panic("time is finite")

  // Only the last two feet to land can still be on the floor.
  for step in max(latest - 1, 0)..min(latest + 1, @heels.size) {
    since_s = time_s - @lands_s(step)
    add_scaled(edit forces, @weight_n * @footfall.heel(since_s), @heels[step])
    add_scaled(edit forces, @weight_n * @footfall.toe(since_s), @toes[step])
  }
}

// DIN 4150-2's weighting: a high-pass filter on the velocity, and a running mean of its square.
type KbMeter {
  half_turn: F64,  // half of the angle that the corner frequency turns through in a step
  smoothing: F64,
  previous_mm_s: F64 = 0,
  weighted: F64 = 0,
  mean_square: F64 = 0,
}

fn KbMeter.new(step_s: F64) -> KbMeter {
  KbMeter {
    half_turn: kb_corner_hz * pi * step_s,
    smoothing: 1.0 - (-step_s / kb_averaging_s).exp(),
  }
}

// Returns KB after one more time step.
fn KbMeter.advance(edit self, velocity_mm_s: F64) -> F64 {
  @weighted = ((1.0 - @half_turn) * @weighted + velocity_mm_s - @previous_mm_s) / (1.0 + @half_turn)
  @previous_mm_s = velocity_mm_s
  @mean_square += @smoothing * (@weighted * @weighted - @mean_square)
  @mean_square.sqrt()
}

// The worst motion at a seat, in metres and seconds. KB has no unit.
pub data Peaks { acceleration: F64 = 0, rms_velocity: F64 = 0, deflection: F64 = 0, kb: F64 = 0 }

// `squares` is a ring of the last second's squared velocities.
type Gauge {
  squares: List<F64>,
  oldest: Size = 0,
  total: F64 = 0,
  meter: KbMeter,
  peaks: Peaks = Peaks {},
}

fn Gauge.new(step_s: F64) -> Gauge {
  Gauge { squares: List.filled(steps_in(rms_window_s, step_s), 0.0), meter: KbMeter(step_s) }
}

fn Gauge.record(edit self, acceleration: F64, velocity: F64, deflection: F64) {
  @total += velocity * velocity - replace(edit @squares[@oldest], velocity * velocity)
  @oldest = if @oldest + 1 < @squares.size { @oldest + 1 } else { 0 }
  @peaks = Peaks {
    acceleration: max(@peaks.acceleration, acceleration.abs()),
    rms_velocity: max(@peaks.rms_velocity, (@total.abs() / F64(@squares.size)).sqrt()),
    deflection: max(@peaks.deflection, deflection.abs()),
    kb: max(@peaks.kb, @meter.advance(1000.0 * velocity)),
  }
}

fn steps_in(duration_s: F64, step_s: F64) -> Size {
  (duration_s / step_s).round().to_int(1, 1 << 48) else panic("the time step was checked")
}

// Returns the peaks at each seat. It runs on after the last foot lifts, while the floor rings.
pub fn simulate_walk(
  modes: Modes,
  walkers: [Walker],
  pace: Pace,
  seats: [Spot],
  step_s: F64,
) -> List<Peaks> {
  claim result.size == seats.size
  claim before Oscillator.new(_, ratio, step) {
    identical(step, step_s) and identical(ratio, modes.damping_ratio)
  }

  crossings = walkers.map(walker => Crossing(walker, pace, modes))
  end_s = crossings.map(crossing => crossing.end_s()).max() else panic("a walk has a walker")
  seat_shapes = seats.map(seat => modes.shapes_at(seat))
  var oscillators = modes.frequencies_hz().map(hz => Oscillator(hz, modes.damping_ratio, step_s))
  var gauges = seats.map(_ => Gauge(step_s))
  var forces = List.filled(oscillators.size, 0.0)

  for step in 1..=steps_in(end_s + rms_window_s, step_s) {
    forces.fill(0)
    for crossing in crossings { crossing.add_forces(edit forces, F64(step) * step_s) }
    for i, edit oscillator in oscillators { oscillator.advance(forces[i]) }
    for seat, shapes in seat_shapes {
      var acceleration = 0.0, velocity = 0.0, deflection = 0.0
      for i, oscillator in oscillators {
        acceleration += shapes[i] * oscillator.acceleration()
        velocity += shapes[i] * oscillator.velocity
        deflection += shapes[i] * oscillator.deflection
      }

      gauges[seat].record(acceleration, velocity, deflection)
    }
  }

  gauges.map(gauge => gauge.peaks)
}
