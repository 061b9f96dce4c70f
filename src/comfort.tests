import ./answers { report_on }
import ./houses { living_room, screed_60 }
import ./job { Job }

test rounded_up {
  0.0       => 0
  0.25      => 0.25
  0.2500001 => 0.251
  1e10      => none
  F64.nan() => none
}

test rounded_down {
  8.0       => 8
  7.9999999 => 7.999
  0.0009    => 0
  1e10      => none
  F64.nan() => none
}

fn percent_of(limits: Limits) -> Int {
  motion = Motion {
    peak_acceleration_m_s2: 0.5,
    rms_velocity_mm_s: 3,
    peak_deflection_mm: 0.2,
    kb_max: 3.6,
  }

  percent(largest_share(motion, limits))
}

test "the tightest limit decides" {
  expect percent_of(Limits { peak_acceleration_m_s2: 1 }) == 50
  expect percent_of(Limits { peak_acceleration_m_s2: 1, rms_velocity_mm_s: 4 }) == 75
  expect percent_of(Limits { rms_velocity_mm_s: 4, peak_deflection_mm: 0.1 }) == 200
  expect percent_of(Limits { rms_velocity_mm_s: 4, kb_max: 4 }) == 90
}

test "motion that equals its limit meets it, and any more doesn't" {
  expect percent_of(Limits { rms_velocity_mm_s: 3 }) == 100
  expect percent_of(Limits { rms_velocity_mm_s: 2.999 }) == 101
  expect percent_of(Limits { kb_max: 3.6 }) == 100
  expect percent_of(Limits { kb_max: 3.599 }) == 101
}

test "a seat's own limits replace the general ones, one by one" {
  general = Limits { peak_acceleration_m_s2: 1, rms_velocity_mm_s: 4 }
  expect Limits { rms_velocity_mm_s: 9, peak_deflection_mm: 2 }.over(general)
    == Limits { peak_acceleration_m_s2: 1, rms_velocity_mm_s: 9, peak_deflection_mm: 2 }
  expect Limits {}.over(general) == general
}

test "a seat's own limit wins on every measure, whether it's tighter or looser" {
  general = Limits {
    peak_acceleration_m_s2: 1,
    rms_velocity_mm_s: 4,
    peak_deflection_mm: 2,
    kb_max: 6,
  }

  own = each(
    Limits {
      peak_acceleration_m_s2: 0.5,
      rms_velocity_mm_s: 3,
      peak_deflection_mm: 0.2,
      kb_max: 1,
    },
    Limits { peak_acceleration_m_s2: 5, rms_velocity_mm_s: 30, peak_deflection_mm: 7, kb_max: 9 },
  )

  expect own.over(general) == own
}

test "KB can be a seat's only limit, and its own counts before the general one" {
  var job = Job {
    ..living_room(),
    paces_hz: [2.2],
    limits: Limits { kb_max: 2.5 },
    improvements: [screed_60()],
    time_step_ms: 1,
  }

  job.seats.remove(1)
  job.seats[0].limits.kb_max = 4.5
  expect report_on(job) == """
    as designed: fails
    11 joists, at most 575 mm apart. 16 modes retained, up to 62.0 Hz.
    Seat     Peak m/s²  RMS mm/s  Peak mm          KB max  Of limit  Worst pace  Worst walk
    Sofa         2.040    11.930    0.935  13.278 > 4.500      296%      2.2 Hz  stairs to kitchen
    Teacups      2.564     6.377    0.640   6.384 > 2.500      256%      2.2 Hz  two to the balcony

    60 mm screed: passes
    11 joists, at most 575 mm apart. 11 modes retained, up to 78.3 Hz.
    Seat     Peak m/s²  RMS mm/s  Peak mm         KB max  Of limit  Worst pace  Worst walk
    Sofa         0.835     4.272    0.385  4.355 ≤ 4.500       97%      2.2 Hz  two to the balcony
    Teacups      0.749     2.397    0.242  2.430 ≤ 2.500       98%      2.2 Hz  two to the balcony

    The worst seat's share of its limit, at each pace
    Pace, Hz       2.2
    as designed   296%
    60 mm screed   98%

    Option        Cost, €  First mode  Of limit  Troublesome pace  Worst seat  Result
    as designed      0.00     10.6 Hz      296%            2.2 Hz  Sofa        fails
    60 mm screed   780.00      9.4 Hz       98%            2.2 Hz  Teacups     passes

    The cheapest improvement that passes is "60 mm screed", for 780.00 €.
    """
}
