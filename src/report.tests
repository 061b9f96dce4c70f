import ./comfort { Limits, Motion }
import ./improvement { Euros }
import ./job { Job, Seat, Walk }
import ./samples { small_job }
import ./study { Option, Outcome, Study }

test against {
  0.799, 0.8  => "0.799 ≤ 0.800"
  0.8, 0.8    => "0.800 ≤ 0.800"
  0.801, 0.8  => "0.801 > 0.800"
  0.801, none => "0.801"
}

// An option whose one seat reaches this velocity, against the sample job's limit of 4 mm/s.
fn outcome_at(name: Str, cost_eur: Euros, velocity: Amount) -> Outcome {
  motion = Motion {
    peak_acceleration_m_s2: 0.5,
    rms_velocity_mm_s: velocity,
    peak_deflection_mm: 0.2,
    kb_max: 7,
  }

  Outcome {
    option: Option { name, cost_eur, floor: small_job().floor },
    modes_hz: [9.04, 21.26],
    motions: [[[motion]]],
    passes: velocity <= 4,
  }
}

fn report_of(outcomes: [Outcome], best: Size?) -> Text {
  limits = Limits { peak_acceleration_m_s2: 2, rms_velocity_mm_s: 4, peak_deflection_mm: 0.3 }
  text(Summary.of(Job { ..small_job(), limits }, Study { outcomes, best }))
}

test "a figure that equals its limit is shown as meeting it, and one just over as failing" {
  expect report_of([outcome_at("as designed", 0, 4.001), outcome_at("deeper", 12.5, 4)], 1) == """
    as designed: fails
    6 joists, at most 600 mm apart. 2 modes retained, up to 21.3 Hz.
    Seat      Peak m/s²       RMS mm/s        Peak mm  KB max  Of limit  Worst pace  Worst walk
    sofa  0.500 ≤ 2.000  4.001 > 4.000  0.200 ≤ 0.300   7.000      101%      2.0 Hz  along

    deeper: passes
    6 joists, at most 600 mm apart. 2 modes retained, up to 21.3 Hz.
    Seat      Peak m/s²       RMS mm/s        Peak mm  KB max  Of limit  Worst pace  Worst walk
    sofa  0.500 ≤ 2.000  4.000 ≤ 4.000  0.200 ≤ 0.300   7.000      100%      2.0 Hz  along

    The worst seat's share of its limit, at each pace
    Pace, Hz      2.0
    as designed  101%
    deeper       100%

    Option       Cost, €  First mode  Of limit  Troublesome pace  Worst seat  Result
    as designed     0.00      9.0 Hz      101%            2.0 Hz  sofa        fails
    deeper         12.50      9.0 Hz      100%            2.0 Hz  sofa        passes

    The cheapest improvement that passes is "deeper", for 12.50 €.
    """
}

test "the report names the chosen option, and not the first or the calmest that passes" {
  outcomes = [outcome_at("as designed", 0, 9), outcome_at("dear", 90, 1), outcome_at("fair", 50, 3)]
  expect report_of(outcomes, 2).lines().last()
    == `The cheapest improvement that passes is "fair", for 50.00 €.`
}

test "of two failing options that show the same percentage, the closest is the one with less motion" {
  outcomes = [
    outcome_at("as designed", 0, 4.04),
    outcome_at("deeper", 1, 4.001),
    outcome_at("braced", 1, 4.02),
  ]
  expect report_of(outcomes, none).lines().last()
    == `Nothing passes. The closest is "deeper", at 101% of a limit.`
}

fn moving_at(velocities: [Amount]) -> List<Motion> {
  velocities.map(rms_velocity_mm_s => Motion {
    peak_acceleration_m_s2: 0.5,
    rms_velocity_mm_s,
    peak_deflection_mm: 0.2,
    kb_max: 7,
  })
}

test "each seat, walk and pace is printed beside its own figures" {
  var job = Job { ..small_job(), paces_hz: [1.8, 2.05, 2.2] }
  job.seats.push(Seat { name: "desk", x_mm: 1, y_mm: 1, limits: Limits { rms_velocity_mm_s: 2 } })
  job.walks.push(Walk { ..job.walks[0], name: "back" })
  motions: study.Motions = [
    [moving_at([1, 1]), moving_at([2, 1.2])],
    [moving_at([1, 1]), moving_at([1, 3])],
    [moving_at([5, 1]), moving_at([1, 1])],
  ]

  outcomes = [Outcome { ..outcome_at("as designed", 0, 9), modes_hz: [7.6, 8.4], motions }]
  expect text(Summary.of(job, Study { outcomes, best: none })) == """
    as designed: fails
    6 joists, at most 600 mm apart. 2 modes retained, up to 8.4 Hz.
    Seat  Peak m/s²       RMS mm/s  Peak mm  KB max  Of limit  Worst pace  Worst walk
    sofa      0.500  5.000 > 4.000    0.200   7.000      125%      2.2 Hz  along
    desk      0.500  3.000 > 2.000    0.200   7.000      150%     2.05 Hz  back
    Not tested: a pace of 1.90 Hz or 2.10 Hz would resonate with this floor, and may be worse.

    The worst seat's share of its limit, at each pace
    Pace, Hz     1.8  2.05   2.2
    as designed  60%  150%  125%

    Option       Cost, €  First mode  Of limit  Troublesome pace  Worst seat  Result
    as designed     0.00      7.6 Hz      150%           2.05 Hz  desk        fails

    Nothing passes. The closest is "as designed", at 150% of a limit.
    """
}
