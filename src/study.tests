import ./comfort { Limits }
import ./job { Improvement, Seat }
import ./samples { screed, small_job, stairs, struts, walker_along }

fn deeper(name: Str, cost_eur: Euros, joist_depth_mm: Int) -> Improvement {
  Improvement { name, cost_eur, joist_depth_mm }
}

fn choice(job: Job) -> Text {
  study = run(job)
  if study.best is some(best) { study.outcomes[best].option.name } else { "nothing" }
}

fn choice_among(improvements: [Improvement]) -> Text {
  choice(Job {
    ..small_job(),
    improvements,
    limits: Limits { peak_deflection_mm: 0.3 },
    time_step_ms: 1,
  })
}

test "the cheapest improvement that passes is chosen" {
  expect choice_among([
    deeper("dear", 900, 320),
    deeper("weak", 100, 210),
    deeper("fair", 500, 300),
  ]) == "fair"
}

test "a tie goes to the first that is listed" {
  expect choice_among([deeper("first", 500, 300), deeper("second", 500, 320)]) == "first"
}

test "nothing is chosen if nothing passes" {
  expect choice_among([deeper("weak", 100, 210)]) == "nothing"
}

test "a floor that passes needs no improvement, even a free one" {
  job = Job {
    ..small_job(),
    improvements: [deeper("free", 0, 220)],
    limits: Limits { peak_deflection_mm: 9 },
  }

  expect choice(job) == "as designed"
}

test "one seat on one walk at one pace is enough to fail" {
  var job = Job {
    ..small_job(),
    paces_hz: [1.6, 2.2, 1.8],
    limits: Limits { rms_velocity_mm_s: 999 },
  }

  job.seats.push(Seat { name: "desk", x_mm: 2000, y_mm: 1500 })
  job.walks.insert(0, Walk {
    name: "by the wall",
    walkers: [walker_along([(100, 100), (100, 2000)])],
  })

  velocities =
    run(job).outcomes[0].motions.flat_map(walks => walks.map(seats => seats[1].rms_velocity_mm_s))
  worst = velocities.max() else panic("there are six")
  expect velocities.count(velocity => velocity == worst) == 1

  job.seats[1].limits.rms_velocity_mm_s = worst
  expect choice(job) == "as designed"
  job.seats[1].limits.rms_velocity_mm_s = worst - 0.001
  expect choice(job) == "nothing"
}

test "each result is filed under its own pace, walk and seat" {
  var job = Job { ..small_job(), paces_hz: [2.2, 1.6] }
  job.seats.push(Seat { name: "desk", x_mm: 2000, y_mm: 1500 })
  job.walks.push(Walk { name: "across", walkers: [walker_along([(2000, 500), (2000, 2000)])] })
  (pace, walk, seat) = each((0, 1, 1), (1, 0, 1), (1, 1, 0))
  alone = Job {
    ..job,
    paces_hz: [job.paces_hz[pace]],
    walks: [job.walks[walk]],
    seats: [job.seats[seat]],
  }

  expect run(job).outcomes[0].motions[pace][walk][seat] == run(alone).outcomes[0].motions[0][0][0]
}

test "deeper joists, bracing and a screed each calm the room" {
  improvements: List<Improvement> = [
    deeper("deeper", 1, 240),
    Improvement { name: "braced", cost_eur: 1, bracing: struts() },
    Improvement { name: "screed", cost_eur: 1, topping: screed() },
  ]

  outcomes = run(Job { ..small_job(), improvements, modes_up_to_hz: 60, time_step_ms: 1 }).outcomes
  before = outcomes[0].motions[0][0][0]
  for outcome in outcomes[1..] {
    expect outcome.motions[0][0][0].rms_velocity_mm_s < before.rms_velocity_mm_s
  }
}

test "a time step is refused if it's too coarse for just one improvement" {
  job = Job { ..small_job(), improvements: [deeper("very deep", 1, 600)] }
  _ = run(job) catch refusal {
    expect refusal.reason.starts_with(`option "very deep": a time step of 2.000 ms is too coarse`)
    return
  }

  panic("the job was accepted")
}

test "a route across the stairs is never simulated" {
  var job = small_job()
  job.floor.openings = [stairs()]
  job.walks[0].walkers[0] = walker_along([(100, 900), (3000, 900)])
  expect run(job) fails Refusal { .. }
}

test "each improvement is made to the design, and not on top of the one before" {
  improvements: List<Improvement> = [
    Improvement { name: "screed", cost_eur: 2, topping: screed() },
    Improvement { name: "braced", cost_eur: 3, bracing: struts(), damping_percent: 4 },
  ]

  job = Job { ..small_job(), improvements }
  expect run(job).outcomes.map(outcome => outcome.option) == [
    Option { name: "as designed", cost_eur: 0, floor: job.floor },
    Option { name: "screed", cost_eur: 2, floor: Floor { ..job.floor, topping: screed() } },
    Option {
      name: "braced",
      cost_eur: 3,
      floor: Floor { ..job.floor, bracing: struts(), damping_percent: 4 },
    },
  ]
}
