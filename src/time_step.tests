import ./beams { beam_job }
import ./comfort { Motion, rounded_up }
import ./gait { Spot }
import ./houses { example_job }
import ./improvement { Improvement }
import ./job { Job }
import ./modes { Modes }
import ./response
import ./samples { joists_of_depth, small_job }
import ./study

test "the highest mode needs ten steps in each cycle" {
  expect check_time_step(1.25, [9, 80]) succeeds
  expect check_time_step(1.251, [9, 80]) fails Refusal {
    reason: "a time step of 1.251 ms is too coarse for the retained mode at 80.000 Hz, so set time_step_ms to 1.250 or less",
  }
}

test "the heel strike needs ten steps in each cycle" {
  expect check_time_step(2.5, [9]) succeeds
  expect check_time_step(3, [9]) fails Refusal {
    reason: "a time step of 3.000 ms is too coarse for a heel strike, so set time_step_ms to 2.500 or less",
  }
}

test "a time step is refused if it's too coarse for just one improvement" {
  job = Job { ..small_job(), improvements: [joists_of_depth("very deep", 1, 600)] }
  _ = study.run(job) catch refusal {
    expect refusal.reason.starts_with(`option "very deep": a time step of 2.000 ms is too coarse`)
    return
  }

  panic("the job was accepted")
}

test "the time step is checked against the modes that a high cutoff brings in" {
  expect study.run(Job { ..beam_job(), modes_up_to_hz: 80, time_step_ms: 1 }) succeeds
  expect study.run(Job { ..beam_job(), modes_up_to_hz: 150, time_step_ms: 1 }) fails Refusal { .. }
}

// Returns the time step that a job's refusal asks for.
fn advised_step(job: Job) -> TimeStep {
  _ = study.run(job) catch refusal {
    advice = refusal.reason.cut_text("set time_step_ms to ").1 else panic("it's about the step")
    return Thousandths.read(advice.trim_suffix(" or less")) else panic("it's a number")
  }

  panic("the job was accepted")
}

test "the example needs a time step of 1.277 ms or less" {
  expect advised_step(Job { ..example_job(), time_step_ms: 1.3 }) == 1.277
}

test "the time step that a refusal asks for suits the later options too" {
  job = Job { ..small_job(), improvements: [joists_of_depth("deeper", 1, 500)], time_step_ms: 5 }
  expect study.run(Job { ..job, time_step_ms: advised_step(job) }) succeeds
}

type Hertz = Int where 1 <= it <= 300
type Depth = Int where 100 <= it <= 600
type Depths = List<Depth> where it.size <= 3

test "the time step that a refusal asks for is the longest that the whole job accepts" (
  depths: Depths,
  cutoff: Hertz,
) {
  var job = Job { ..beam_job(), modes_up_to_hz: F64(cutoff), time_step_ms: 5 }
  for i, depth in depths {
    job.improvements.push(Improvement { ..joists_of_depth("{i}", 1, depth), damping_percent: 3 })
  }

  advised = advised_step(job)
  expect study.run(Job { ..job, time_step_ms: advised }) succeeds
  expect advised_step(Job { ..job, time_step_ms: advised + 0.001 }) == advised
}

fn shown(value: F64) -> Amount { rounded_up(value) else panic("it's in range") }

// The walker is heavy, so that three decimals are enough to tell one time step from another.
test "a walk is simulated at the job's time step, however fine or coarse" {
  steps: [(TimeStep, F64)] = [(0.05, 0.00005), (0.25, 0.00025), (0.5, 0.0005), (1.5, 0.0015)]
  var job = Job { ..beam_job(), modes_up_to_hz: 60 }, seen = List<Motion>()
  job.walks[0].walkers[0].mass_kg = 1000
  modes = Modes.of(job.floor, 60)
  for (time_step_ms, step_s) in steps {
    motion = study.run(Job { ..job, time_step_ms }).outcomes[0].motions[0][0][0]
    peaks = response.simulate_walk(
      modes,
      job.walks[0].walkers,
      2,
      [Spot { x_mm: 1300, y_mm: 300 }],
      step_s,
    )[0]
    expect motion == Motion {
      peak_acceleration_m_s2: shown(peaks.acceleration),
      rms_velocity_mm_s: shown(1000.0 * peaks.rms_velocity),
      peak_deflection_mm: shown(1000.0 * peaks.deflection),
      kb_max: shown(peaks.kb),
    }

    expect not seen.has(motion)
    seen.push(motion)
  }
}
