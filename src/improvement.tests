import ./answers { check_with_improvement }
import ./job { Job }
import ./samples { joists_of_depth, room, screed_layer, small_job, struts }
import ./study { Option }

test "an improvement replaces just the parts that it gives" {
  before = Floor { ..room(), bracing: struts(), topping: room().decking }
  improvement = Improvement {
    name: "a",
    cost_eur: 1,
    joist_depth_mm: 240,
    joist_spacing_mm: 500,
    topping: screed_layer(),
    damping_percent: 3,
  }

  var after = Floor { ..before, topping: screed_layer(), damping_percent: 3 }
  after.joists.depth_mm = 240
  after.joists.max_spacing_mm = 500
  expect improvement.applied_to(before) == after
}

test "an improvement has to change something, and fit the floor" {
  expect check_with_improvement(Improvement { name: "a", cost_eur: 1, joist_depth_mm: 200 })
    == `improvement "a" changes nothing`
  bracing = Bracing { ..struts(), rows_x_mm: [5000] }
  expect check_with_improvement(Improvement { name: "a", cost_eur: 1, bracing })
    == `improvement "a": the bracing at x = 5000 mm lies outside the floor`
}

test "each improvement is made to the design, and not on top of the one before" {
  improvements: List<Improvement> = [
    Improvement { name: "screed", cost_eur: 2, topping: screed_layer() },
    Improvement { name: "braced", cost_eur: 3, bracing: struts(), damping_percent: 4 },
  ]

  job = Job { ..small_job(), improvements }
  expect study.run(job).outcomes.map(outcome => outcome.option) == [
    Option { name: "as designed", cost_eur: 0, floor: job.floor },
    Option { name: "screed", cost_eur: 2, floor: Floor { ..job.floor, topping: screed_layer() } },
    Option {
      name: "braced",
      cost_eur: 3,
      floor: Floor { ..job.floor, bracing: struts(), damping_percent: 4 },
    },
  ]
}

test "deeper joists, bracing and a screed each calm the room" {
  improvements: List<Improvement> = [
    joists_of_depth("deeper", 1, 240),
    Improvement { name: "braced", cost_eur: 1, bracing: struts() },
    Improvement { name: "screed", cost_eur: 1, topping: screed_layer() },
  ]

  outcomes =
    study.run(Job { ..small_job(), improvements, modes_up_to_hz: 60, time_step_ms: 1 }).outcomes
  before = outcomes[0].motions[0][0][0]
  for outcome in outcomes[1..] {
    expect outcome.motions[0][0][0].rms_velocity_mm_s < before.rms_velocity_mm_s
  }
}
