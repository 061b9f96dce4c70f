// Checks that a time step is fine enough to follow the retained modes and the heel strike.

import ./comfort { Amount, Thousandths }
import ./gait
import ./refusal { Refusal }

pub type TimeStep = Thousandths where 0 < it <= 1_000_000, "must be 0.001 to 1,000,000"

const steps_per_cycle = 10

// The units are microseconds and thousandths of a hertz.
pub spec fn resolves(step_ms: TimeStep, hz: Amount) -> Bool {
  10 * step_ms.units * hz.units <= 1_000_000_000
}

// Refuses a time step that gives a mode, or the heel strike, too few steps in each cycle.
pub fn check_time_step(step_ms: TimeStep, modes_hz: [Amount]) {
  claim succeeds == (resolves(step_ms, 40) and every hz in modes_hz { resolves(step_ms, hz) })

  highest_hz: Amount = max(modes_hz.max() else gait.strike_hz, gait.strike_hz)
  longest_ms = Thousandths.units(1_000_000_000 / (steps_per_cycle * highest_hz.units))
  if step_ms > longest_ms {
    what = if highest_hz > gait.strike_hz {
      "the retained mode at {highest_hz} Hz"
    } else {
      "a heel strike"
    }

    fail Refusal {
      reason: "a time step of {step_ms} ms is too coarse for {what}, so set time_step_ms to {longest_ms} or less",
    }
  }
}
