import ./answers { choice }
import ./comfort { Limits }
import ./floor { Joists, Layer }
import ./improvement { Improvement }
import ./job { Seat }
import ./samples { joists_of_depth, small_job, treading_at, walker_along }

fn choice_among(improvements: [Improvement]) -> Text {
  choice(Job {
    ..small_job(),
    improvements,
    limits: Limits { peak_deflection_mm: 0.3 },
    time_step_ms: 1,
  })
}

test "the cheapest improvement that passes is chosen" {
  expect choice_among([
    joists_of_depth("dear", 900, 320),
    joists_of_depth("weak", 100, 210),
    joists_of_depth("fair", 500, 300),
  ]) == "fair"
}

test "a tie between prices goes to the first that is listed" {
  expect choice_among([joists_of_depth("first", 500, 300), joists_of_depth("second", 500, 320)])
    == "first"
}

test "nothing is chosen if nothing passes" {
  expect choice_among([joists_of_depth("weak", 100, 210)]) == "nothing"
}

test "a floor that passes needs no improvement, even a free one" {
  job = Job {
    ..small_job(),
    improvements: [joists_of_depth("free", 0, 220)],
    limits: Limits { peak_deflection_mm: 9 },
  }

  expect choice(job) == "as designed"
}

test "one seat on one walk at one pace is enough to fail" {
  var job = Job {
    ..small_job(),
    paces_hz: [1.6, 2.2, 1.8],
    limits: Limits { rms_velocity_mm_s: 999 },
  }

  job.seats.push(Seat { name: "desk", x_mm: 2000, y_mm: 1500 })
  job.walks.insert(0, Walk {
    name: "by the wall",
    walkers: [walker_along([(100, 100), (100, 2000)])],
  })

  velocities =
    run(job).outcomes[0].motions.flat_map(walks => walks.map(seats => seats[1].rms_velocity_mm_s))
  worst = velocities.max() else panic("there are six")
  expect velocities.count(velocity => velocity == worst) == 1

  job.seats[1].limits.rms_velocity_mm_s = worst
  expect choice(job) == "as designed"
  job.seats[1].limits.rms_velocity_mm_s = worst - 0.001
  expect choice(job) == "nothing"
}

test "an option that misses any one limit is passed over, however cheap and calm it is otherwise" {
  var job = Job {
    ..small_job(),
    limits: Limits { rms_velocity_mm_s: 999 },
    floor_limits: FloorLimits { max_sag_1kn_mm: 999 },
    improvements: [joists_of_depth("deeper", 500, 300)],
    time_step_ms: 1,
  }

  designed = run(job).outcomes[0]
  checks = designed.floor_checks else panic("it has a floor limit")
  kb = designed.motions[0][0][0].kb_max
  job.seats[0].limits.kb_max = kb
  job.floor_limits = FloorLimits {
    min_first_mode_hz: checks.first_mode_hz,
    max_sag_1kn_mm: checks.sag_1kn_mm,
  }

  expect choice(job) == "as designed"

  match each(0..3) {
    0 => job.seats[0].limits.kb_max = kb - 0.001
    1 => job.floor_limits.max_sag_1kn_mm = checks.sag_1kn_mm - 0.001
    else => job.floor_limits.min_first_mode_hz = designed.modes_hz[0]  // which is rounded up
  }

  expect choice(job) == "deeper"
}

test "each result is filed under its own pace, walk and seat" {
  var job = Job { ..small_job(), paces_hz: [2.2, 1.6] }
  job.seats.push(Seat { name: "desk", x_mm: 2000, y_mm: 1500 })
  job.walks.push(Walk { name: "across", walkers: [walker_along([(2000, 500), (2000, 2000)])] })
  (pace, walk, seat) = each((0, 1, 1), (1, 0, 1), (1, 1, 0))
  alone = Job {
    ..job,
    paces_hz: [job.paces_hz[pace]],
    walks: [job.walks[walk]],
    seats: [job.seats[seat]],
  }

  expect run(job).outcomes[0].motions[pace][walk][seat] == run(alone).outcomes[0].motions[0][0][0]
}

// Next to no stiffness or mass, as if the units were wrong.
fn film_job() -> Job {
  floor = Floor {
    spans_mm: [300],
    width_mm: 1,
    sides: :free,
    damping_percent: 2,
    joists: Joists {
      width_mm: 1,
      depth_mm: 1,
      max_spacing_mm: 625,
      e_n_mm2: 100,
      g_n_mm2: 1,
      density_kg_m3: 1,
    },
    decking: Layer { thickness_mm: 1, density_kg_m3: 1, e_n_mm2: 1 },
  }

  Job {
    ..small_job(),
    floor,
    seats: [Seat { name: "sofa", x_mm: 150, y_mm: 0 }],
    walks: [Walk { name: "a step", walkers: [treading_at(150, 0)] }],
    time_step_ms: 0.5,
  }
}

fn expect_out_of_range(job: Job) {
  expect run(job) fails Refusal {
    reason: `option "as designed": the results are out of all range, so check the units`,
  }
}

test "a job whose other figures are in range isn't refused for its KB" {
  var job = film_job()
  expect run(job).outcomes[0].motions[0][0][0].kb_max > 1_000_000_000
  job.walks[0].walkers[0].mass_kg = 150
  expect_out_of_range(job)
}

test "a first mode that rounds down to nothing is refused only if it has to be judged" {
  var job = Job { ..film_job(), floor_limits: FloorLimits { max_sag_1kn_mm: 1 }, modes_up_to_hz: 1 }

  job.floor.spans_mm = [2000]
  job.floor.extra_mass_kg_m2 = 100_000
  job.floor.joists.e_n_mm2 = 3000
  expect run(job).outcomes[0].floor_checks?.first_mode_hz == 0
  job.floor_limits.min_first_mode_hz = 8
  expect_out_of_range(job)
}
