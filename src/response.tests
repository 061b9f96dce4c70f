import math { pi }
import ./beams { beam_bending, beam_kg_m, is_within, two_joist_beam }
import ./floor { Floor }
import ./samples { room, walker_along }

test "at resonance, a mode's acceleration is the force over twice the damping ratio" {
  var oscillator = Oscillator(8, 0.05, 0.001), peak = 0.0
  for step in 1..5000 {
    oscillator.advance((tau * 8.0 * F64(step) * 0.001).sin())
    peak = max(peak, oscillator.acceleration().abs())
  }

  expect is_within(peak, 10, 0.1)
}

test "the RMS velocity is that of the worst second" {
  var gauge = Gauge(0.25)
  for velocity in [3.0, 0.0, 0.0, 0.0, 2.0, -2.0, 2.0, -2.0, 0.0, 0.0] {
    gauge.record(-5, velocity, 7)
  }

  expect gauge.peaks == Peaks { ..gauge.peaks, acceleration: 5, rms_velocity: 2, deflection: 7 }
}

test "a gauge counts motion upward as it does downward" {
  sign = each(1.0, -1.0)
  var gauge = Gauge(1)
  for size in [1.0, -3.0, 2.0] {
    gauge.record(sign * size, sign * 2.0 * size, sign * 3.0 * size)
  }

  expect gauge.peaks == Peaks { ..gauge.peaks, acceleration: 3, rms_velocity: 6, deflection: 9 }
}

// The standard weights a sine by 1 / √(1 + (5.6 / f)²). Its square ripples at twice its frequency,
// and the running mean lets some of that through.
test "a steady vibration has the KB that the standard's curve gives it" {
  hz = each(1.0, 5.6, 10.0, 80.0)
  var meter = KbMeter(0.0001), largest = 0.0
  for step in 1..=30_000 {
    kb = meter.advance(3.0 * (tau * hz * F64(step) * 0.0001).sin())
    if step > 20_000 { largest = max(largest, kb) }
  }

  ripple = 1.0 / 1.0.hypot(2.0 * tau * hz * 0.125)
  expect is_within(largest, 3.0 / 1.0.hypot(5.6 / hz) * ((1.0 + ripple) / 2.0).sqrt(), 0.01)
}

test "KB starts from rest, counts in mm/s either way, and keeps its largest value" {
  var gauge = Gauge(0.002)
  gauge.record(0, each(0.004, -0.004), 0)
  first = 4.0 / (1.0 + 5.6 * pi * 0.002) * (1.0 - (-0.016).exp()).sqrt()
  expect is_within(gauge.peaks.kb, first, 1e-9)

  for _ in 0..1000 { gauge.record(0, 0, 0) }
  expect is_within(gauge.peaks.kb, first, 1e-9)
}

type Tenths = Int where 0 <= it <= 18

// Its one mode has a shape of 1 everywhere, so that mode's force is the whole force on the floor.
test "each footfall puts the walker's whole weight on the floor for one step" (
  quicker: Tenths,
  late: Tenths,
) {
  pace = F64(10 + quicker) / 10.0
  walker = Walker { ..walker(), mass_kg: 90, delay_steps: F64(late) / 10.0 }
  crossing = Crossing {
    ..Crossing(walker, pace, Modes.of(room(), 1)),
    heels: List.filled(5, [1.0]),
    toes: List.filled(5, [1.0]),
  }

  var total = [0.0]
  for ms in 0..=steps_in(crossing.end_s(), 0.001) {
    crossing.add_forces(edit total, F64(ms) / 1000.0)
  }

  expect is_within(total[0] / 1000.0, 5.0 * 90.0 * 9.81 / pace, 0.05)
}

test "a foot lifts before the next but one lands" {
  footfall = Footfall(each(1.0, 2.8))
  expect footfall.duration_s() < 2.0 * footfall.step_s
}

// A plain version for two joists that act as one beam of 4 m, walked from x = 0.5 to 3.5 m. It
// takes the first two modes from the textbook, adds up every foot, and integrates in small explicit
// steps. Each walker is a mass in kg and a delay in steps.
fn plain_peaks(pace: Pace, seat_m: F64, walkers: [(F64, F64)]) -> Peaks {
  footfall = Footfall(pace)
  dt = 0.0001
  var q = [0.0, 0.0], v = [0.0, 0.0], peaks = Peaks {}, energy: List<F64> = [0.0]
  var slow_velocity = 0.0, felt_square = 0.0
  for step in 0..65_000 {
    var acceleration = 0.0, velocity = 0.0, deflection = 0.0
    for n in 0..2 {
      k = F64(n + 1) * pi / 4.0
      omega = k * k * (beam_bending / beam_kg_m).sqrt()
      var force = 0.0
      for (kg, delay) in walkers {
        for foot in 0..5 {
          (x, time) = (0.5 + 0.75 * F64(foot), F64(step) * dt - (F64(foot) + delay) / pace)
          if 0.0 < time < 1.5 {
            force += kg * footfall.heel(time) * (k * x).sin()
              + kg * footfall.toe(time) * (k * min(x + 0.18, 3.5)).sin()
          }
        }
      }

      a = 9.81 * force / (beam_kg_m * 4.0 / 2.0) - 2.0 * 0.02 * omega * v[n] - omega * omega * q[n]
      v[n] += a * dt
      q[n] += v[n] * dt
      acceleration += a * (k * seat_m).sin()
      velocity += v[n] * (k * seat_m).sin()
      deflection += q[n] * (k * seat_m).sin()
    }

    energy.push(energy[step] + velocity * velocity * dt)
    peaks.acceleration = max(peaks.acceleration, acceleration.abs())
    peaks.rms_velocity =
      max(peaks.rms_velocity, (energy[step] - energy[max(step - 10_000, 0)]).sqrt())
    peaks.deflection = max(peaks.deflection, deflection.abs())

    // KB leaves out the part of the velocity that is slower than 5.6 Hz.
    slow_velocity += (velocity - slow_velocity) * tau * 5.6 * dt
    felt_square += ((velocity - slow_velocity).powi(2) - felt_square) * dt / 0.125
    peaks.kb = max(peaks.kb, 1000.0 * felt_square.sqrt())
  }

  peaks
}

// Along its middle, the modes that twist this floor stay still.
fn beam_peaks(walkers: [Walker], pace: Pace, step_s: F64) -> Peaks {
  modes = Modes.of(two_joist_beam(), 80)
  simulate_walk(modes, walkers, pace, [Spot { x_mm: 1300, y_mm: 300 }], step_s)[0]
}

fn walker() -> Walker { walker_along([(500, 300), (3500, 300)]) }

fn expect_close(found: Peaks, expected: Peaks, percent: F64) {
  expect is_within(found.acceleration, expected.acceleration, percent)
  expect is_within(found.rms_velocity, expected.rms_velocity, percent)
  expect is_within(found.deflection, expected.deflection, percent)
  expect is_within(found.kb, expected.kb, percent)
}

test "a walk along a beam agrees with the plain version" {
  pace = each(1.6, 2.0, 2.3)
  expect_close(beam_peaks([walker()], pace, 0.0005), plain_peaks(pace, 1.3, [(75, 0)]), 1)
}

test "three walkers who are out of step agree with the plain version" {
  pace = each(1.6, 2.3)
  three: [(F64, F64)] = [(60, 2.5), (75, 0), (110, 0.25)]
  walkers = three.map(((mass_kg, delay_steps)) => Walker { ..walker(), mass_kg, delay_steps })
  expect_close(beam_peaks(walkers, pace, 0.0005), plain_peaks(pace, 1.3, three), 1)
}

test "the coarsest time step that is allowed gives nearly a fine one's figures" {
  expect_close(beam_peaks([walker()], 2, 0.0018), beam_peaks([walker()], 2, 0.0002), 3)
}

test "two walkers in step act as one of twice the weight" {
  expect_close(
    beam_peaks([walker(), walker()], 2, 0.001),
    beam_peaks([Walker { ..walker(), mass_kg: 150 }], 2, 0.001),
    1e-6,
  )
}

test "a walker who starts late is followed to the end" {
  heavy = Walker { ..walker(), mass_kg: 150 }
  late = Walker { ..heavy, delay_steps: 20 }
  walkers = each([walker(), late], [late, walker()])
  expect_close(beam_peaks(walkers, 2, 0.001), beam_peaks([heavy], 2, 0.001), 0.01)
}

// Someone who walks along the top of a wall moves nothing, but keeps the simulation running.
test "the ringing after the last footfall counts toward the worst second" {
  one_step = walker_along([(2000, 300), (2100, 300)])
  on_wall = Walker { ..walker_along([(0, 0), (0, 600)]), delay_steps: 20 }
  expect_close(
    beam_peaks([one_step], 2.8, 0.001),
    beam_peaks([one_step, on_wall], 2.8, 0.001),
    1e-6,
  )
}

// One slow footfall on a well-damped floor bends it as a standing load would. A load P in the
// middle of one of two equal spans sinks it by 23 PL³ / 1536 EI, and lifts the other by 9 PL³ /
// 1536 EI.
test "a walker sinks their own span and lifts the next, as the beam tables say" {
  floor = Floor { ..two_joist_beam(), spans_mm: [4000, 4000], damping_percent: 50 }
  seats = [2000.0, 6000.0].map(x_mm => Spot { x_mm, y_mm: 300 })
  found = simulate_walk(
    Modes.of(floor, 200),
    [walker_along([(2000, 300), (2001, 300)])],
    1,
    seats,
    0.0005,
  )

  footfall = Footfall(1)
  weights =
    List.filled_by(2000, ms => footfall.heel(F64(ms) / 1000.0) + footfall.toe(F64(ms) / 1000.0))
  load_n = 75.0 * 9.81 * (weights.max() else panic("there are 2,000"))
  unit = load_n * 4.0.powi(3) / (1536.0 * beam_bending)
  expect is_within(found[0].deflection, 23.0 * unit, 1)
  expect is_within(found[1].deflection, 9.0 * unit, 1)
}
