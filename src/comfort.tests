test rounded_up {
  0.0       => 0
  0.25      => 0.25
  0.2500001 => 0.251
  1e10      => none
  F64.nan() => none
}

test rounded_down {
  8.0       => 8
  7.9999999 => 7.999
  0.0009    => 0
  1e10      => none
  F64.nan() => none
}

fn percent_of(limits: Limits) -> Int {
  motion = Motion {
    peak_acceleration_m_s2: 0.5,
    rms_velocity_mm_s: 3,
    peak_deflection_mm: 0.2,
    kb_max: 3.6,
  }

  percent(largest_share(motion, limits))
}

test "the tightest limit decides" {
  expect percent_of(Limits { peak_acceleration_m_s2: 1 }) == 50
  expect percent_of(Limits { peak_acceleration_m_s2: 1, rms_velocity_mm_s: 4 }) == 75
  expect percent_of(Limits { rms_velocity_mm_s: 4, peak_deflection_mm: 0.1 }) == 200
  expect percent_of(Limits { rms_velocity_mm_s: 4, kb_max: 4 }) == 90
}

test "motion that equals its limit meets it, and any more doesn't" {
  expect percent_of(Limits { rms_velocity_mm_s: 3 }) == 100
  expect percent_of(Limits { rms_velocity_mm_s: 2.999 }) == 101
  expect percent_of(Limits { kb_max: 3.6 }) == 100
  expect percent_of(Limits { kb_max: 3.599 }) == 101
}

test "a seat's own limits replace the general ones, one by one" {
  general = Limits { peak_acceleration_m_s2: 1, rms_velocity_mm_s: 4 }
  expect Limits { rms_velocity_mm_s: 9, peak_deflection_mm: 2 }.over(general)
    == Limits { peak_acceleration_m_s2: 1, rms_velocity_mm_s: 9, peak_deflection_mm: 2 }
  expect Limits {}.over(general) == general
}

test "a seat's own limit wins on every measure, whether it's tighter or looser" {
  general = Limits {
    peak_acceleration_m_s2: 1,
    rms_velocity_mm_s: 4,
    peak_deflection_mm: 2,
    kb_max: 6,
  }

  own = each(
    Limits {
      peak_acceleration_m_s2: 0.5,
      rms_velocity_mm_s: 3,
      peak_deflection_mm: 0.2,
      kb_max: 1,
    },
    Limits { peak_acceleration_m_s2: 5, rms_velocity_mm_s: 30, peak_deflection_mm: 7, kb_max: 9 },
  )

  expect own.over(general) == own
}
