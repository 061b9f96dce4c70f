// An improvement's `joist_spacing_mm`: where it puts the joists, when it's refused, and which
// figures it gets.

import ./answers { check_with_improvement, refusal_of, report_on }
import ./comfort { Limits }
import ./floor { Bracing, Floor, Joists, Opening }
import ./floor_limits { FloorLimits }
import ./houses {
  across, centres, example_job, joists_260, joists_260_and_screed, living_room, screed_60,
  screeded_room,
}
import ./improvement { Improvement }
import ./job { Job, Seat }
import ./refusal { Refusal }
import ./samples {
  Sketches, joists_of_depth, room, screed_layer, sketched_floor, small_job, stairs, struts,
  walker_along,
}
import ./study { Option, Outcome }

fn spaced_at(joist_spacing_mm: Int) -> Improvement {
  Improvement { name: "a", cost_eur: 1, joist_spacing_mm }
}

test "a spacing moves the joists between the sides and the trimmers, and not those" {
  floor = Floor { ..room(), openings: [stairs()] }
  expect floor.setting_out_lines() == [0, 400, 900, 1400, 1933, 2466, 3000]
  expect spaced_at(400).applied_to(floor).setting_out_lines()
    == [0, 400, 733, 1066, 1400, 1800, 2200, 2600, 3000]
}

type Spacing = Int where 100 <= it <= 700

test "the spacing that's modelled leaves every joist where the listed one puts it" (
  sketches: Sketches,
  has_well: Bool,
  spacing: Spacing,
) {
  var drawn = copy sketches
  if has_well and not drawn.is_empty() { drawn[0].xs = (0, 8) }
  floor = sketched_floor(drawn)
  listed = Floor { ..floor, joists: Joists { ..floor.joists, max_spacing_mm: spacing } }
  expect spaced_at(spacing).applied_to(floor).joists_with_timber() == listed.joists_with_timber()
}

test "a spacing that moves no joist isn't a change, whether it's under or over the design's" {
  same = spaced_at(each(534, 625, 799))
  refusal = `improvement "a" changes nothing`
  expect check_with_improvement(same) == refusal
  expect check_with_improvement(Improvement { ..same, joist_depth_mm: 200 }) == refusal
  expect check_with_improvement(Improvement { ..same, joist_depth_mm: 201 }) == "accepted"
  expect check_with_improvement(Improvement { ..same, bracing: struts() }) == "accepted"
  expect check_with_improvement(Improvement { ..same, topping: screed_layer() }) == "accepted"
  expect check_with_improvement(Improvement { ..same, damping_percent: 3 }) == "accepted"
  expect check_with_improvement(spaced_at(533)) == "accepted"
}

test "a spacing has to leave room for the joists' own width" {
  expect check_with_improvement(spaced_at(84)) == "accepted"
  expect check_with_improvement(spaced_at(83))
    == `improvement "a": the joists at y = 400 and 476 mm would overlap`
  expect check_with_improvement(spaced_at(1))
    == `improvement "a": the joists at y = 0 and 1 mm would overlap`
}

// Beyond the stairs there are 1,600 mm, which take three bays until the spacing is 800 mm.
test "no spacing may put joists further apart than the design's maximum" {
  deeper = Improvement { ..spaced_at(799), joist_depth_mm: 300 }
  expect check_with_improvement(deeper) == "accepted"
  expect check_with_improvement(Improvement { ..deeper, joist_spacing_mm: 800 })
    == `improvement "a": joists would be 800 mm apart, and max_spacing_mm is 625`
  expect check_with_improvement(spaced_at(1_000_000))
    == `improvement "a": joists would be 1600 mm apart, and max_spacing_mm is 625`
}

test "a bay may be exactly as wide as the design's maximum" {
  var job = Job {
    ..small_job(),
    improvements: [Improvement { ..spaced_at(700), topping: screed_layer() }],
  }

  job.floor.width_mm = 2500
  expect job.check() succeeds
  job.floor.width_mm = 2501
  expect job.check() fails Refusal {
    reason: `improvement "a": joists would be 626 mm apart, and max_spacing_mm is 625`,
  }
}

test "the gap across an opening isn't held to the design's maximum if it runs the floor's whole length" {
  well = Opening { x_mm: 0, y_mm: 600, length_mm: 6000, width_mm: each(650, 1300) }
  var job = Job {
    ..small_job(),
    floor: Floor {
      ..room(),
      spans_mm: [4000, 2000],
      width_mm: well.width_mm + 1800,
      openings: [well],
    },
    improvements: [Improvement { ..spaced_at(700), topping: screed_layer() }],
  }

  job.seats[0].y_mm = 300
  job.walks[0].walkers[0] = walker_along([(500, 300), (3500, 300)])
  expect job.check() succeeds
  job.floor.openings[0].length_mm = each(4000, 5999)
  expect job.check() fails Refusal {
    reason: `improvement "a": joists would be 650 mm apart, and max_spacing_mm is 625`,
  }
}

test "the example refuses a spacing that moves nothing, or is too close or too wide" {
  (spacing, reason) = each(
    (600, `improvement "600 mm centres" changes nothing`),
    (120, `improvement "120 mm centres": the joists at y = 0 and 111 mm would overlap`),
    (700, `improvement "700 mm centres": joists would be 658 mm apart, and max_spacing_mm is 625`),
  )

  job = Job { ..living_room(), improvements: [centres(spacing, 90)] }
  expect (report_on(job) catch refusal { refusal.reason }) == reason
}

test "deeper joists don't excuse a spacing that is too wide for the example" {
  wider = Improvement {
    ..joists_260(),
    name: "260 mm joists at 700",
    cost_eur: 250,
    joist_spacing_mm: 700,
  }

  expect refusal_of(Job { ..example_job(), improvements: [wider] })
    == `improvement "260 mm joists at 700": joists would be 658 mm apart, and max_spacing_mm is 625`
}

// From 534 mm up, these leave the joists where the design has them.
type Centres = Int where 200 <= it <= 799

test "a spacing gets the figures of a design with its widest bay, and changes no other option's" (
  joist_spacing_mm: Centres,
  is_first: Bool,
) {
  plain = Job {
    ..small_job(),
    floor: Floor { ..room(), bracing: struts(), openings: [stairs()] },
    floor_limits: FloorLimits { max_sag_1kn_mm: 1 },
    improvements: [joists_of_depth("deeper", 1, 240)],
    modes_up_to_hz: 80,
    time_step_ms: 1,
  }

  at = if is_first { 0 } else { 1 }
  var job = copy plain
  job.improvements.insert(at, Improvement { ..joists_of_depth("spaced", 2, 220), joist_spacing_mm })
  var outcomes = study.run(job).outcomes
  spaced = outcomes.remove(at + 1)
  expect outcomes == study.run(plain).outcomes

  // These are the distances between the sides and the trimmers.
  widest = [400, 1000, 1600].map(mm => mm.ceil_div(mm.ceil_div(joist_spacing_mm))).max()
    else panic("there are three")
  var redesigned = Job { ..plain, improvements: [] }
  redesigned.floor.joists = Joists {
    ..room().joists,
    depth_mm: 220,
    max_spacing_mm: if joist_spacing_mm >= 534 { 625 } else { widest },
  }

  expected = study.run(redesigned).outcomes[0]
  expect spaced
    == Outcome { ..expected, option: Option { ..expected.option, name: "spaced", cost_eur: 2 } }
}

test "a spacing that moves no joist may come with another change" {
  job = Job {
    ..screeded_room(4600),
    floor_limits: FloorLimits { min_first_mode_hz: 14 },
    improvements: [
      Improvement { ..centres(600, 400), name: "280 mm joists at 600", joist_depth_mm: 280 },
    ],
  }

  expect report_on(job) == """
    as designed: fails
    9 joists, at most 575 mm apart. 7 modes retained, up to 68.0 Hz.
    First mode: 13.562 < 14.000 Hz. Sag under 1 kN: 0.216 mm, at x = 2100, y = 2300 mm.
    Seat  Peak m/s²  RMS mm/s  Peak mm         KB max  Of limit  Worst pace  Worst walk
    Sofa      0.767     2.756    0.205  3.016 ≤ 6.000       51%      2.2 Hz  across
    Not tested: a pace of 1.94 Hz would resonate with this floor, and may be worse.

    280 mm joists at 600: passes
    9 joists, at most 575 mm apart. 7 modes retained, up to 74.2 Hz.
    First mode: 15.675 ≥ 14.000 Hz. Sag under 1 kN: 0.165 mm, at x = 2100, y = 2300 mm.
    Seat  Peak m/s²  RMS mm/s  Peak mm         KB max  Of limit  Worst pace  Worst walk
    Sofa      0.734     2.265    0.165  2.547 ≤ 6.000       43%      2.2 Hz  across
    Not tested: a pace of 1.96 Hz would resonate with this floor, and may be worse.

    The worst seat's share of its limit, at each pace
    Pace, Hz              1.8  2.0  2.2
    as designed           29%  38%  51%
    280 mm joists at 600  26%  33%  43%

    Option                Cost, €  First mode  Of limit  Troublesome pace  Worst seat  Governed by  Result
    as designed              0.00     13.6 Hz      104%            2.2 Hz  Sofa        first mode   fails
    280 mm joists at 600   400.00     15.7 Hz       90%            2.2 Hz  Sofa        first mode   passes

    The cheapest improvement that passes is "280 mm joists at 600", for 400.00 €.
    """
}

test "a screed doesn't pass by way of a spacing that moves no joist" {
  whole = living_room()
  at_600 = Improvement {
    ..screed_60(),
    name: "screed at 600",
    cost_eur: 870,
    joist_spacing_mm: 600,
  }

  job = Job {
    ..whole,
    seats: [Seat { ..whole.seats[1], limits: Limits { peak_acceleration_m_s2: 0.664 } }],
    paces_hz: [1.9],
    limits: Limits { rms_velocity_mm_s: 6, peak_acceleration_m_s2: 1.5 },
    improvements: [screed_60(), at_600],
  }

  expect report_on(job) == """
    as designed: fails
    11 joists, at most 575 mm apart. 16 modes retained, up to 62.0 Hz.
    Seat              Peak m/s²       RMS mm/s  Peak mm  KB max  Of limit  Worst pace  Worst walk
    Dining table  1.963 > 0.664  7.863 > 6.000    0.912   8.965      296%      1.9 Hz  stairs to kitchen

    60 mm screed: fails
    11 joists, at most 575 mm apart. 11 modes retained, up to 78.3 Hz.
    Seat              Peak m/s²       RMS mm/s  Peak mm  KB max  Of limit  Worst pace  Worst walk
    Dining table  0.665 > 0.664  4.245 ≤ 6.000    0.444   4.642      101%      1.9 Hz  two to the balcony

    screed at 600: fails
    11 joists, at most 575 mm apart. 11 modes retained, up to 78.3 Hz.
    Seat              Peak m/s²       RMS mm/s  Peak mm  KB max  Of limit  Worst pace  Worst walk
    Dining table  0.665 > 0.664  4.245 ≤ 6.000    0.444   4.642      101%      1.9 Hz  two to the balcony

    The worst seat's share of its limit, at each pace
    Pace, Hz        1.9
    as designed    296%
    60 mm screed   101%
    screed at 600  101%

    Option         Cost, €  First mode  Of limit  Troublesome pace  Worst seat    Result
    as designed       0.00     10.6 Hz      296%            1.9 Hz  Dining table  fails
    60 mm screed    780.00      9.4 Hz      101%            1.9 Hz  Dining table  fails
    screed at 600   870.00      9.4 Hz      101%            1.9 Hz  Dining table  fails

    Nothing passes. The closest is "60 mm screed", at 101% of a limit.
    """
}

test "closer joists can be tried alone, or with deeper ones and a screed" {
  all_three = Improvement {
    ..joists_260_and_screed(),
    name: "260 mm joists at 500, screed",
    cost_eur: 1350,
    joist_spacing_mm: 500,
  }

  var job = Job {
    ..living_room(),
    paces_hz: [1.8, 2.0, 2.2],
    limits: Limits { kb_max: 4.5 },
    improvements: [centres(500, 190), screed_60(), all_three],
  }

  job.seats.remove(2)
  expect report_on(job) == """
    as designed: fails
    11 joists, at most 575 mm apart. 16 modes retained, up to 62.0 Hz.
    Seat          Peak m/s²  RMS mm/s  Peak mm          KB max  Of limit  Worst pace  Worst walk
    Sofa              2.043    11.933    0.935  13.281 > 4.500      296%      2.2 Hz  stairs to kitchen
    Dining table      2.121    11.432    0.965  12.157 > 4.500      271%      2.2 Hz  stairs to kitchen
    Not tested: a pace of 1.92 Hz or 2.05 Hz or 2.12 Hz would resonate with this floor, and may be worse.

    500 mm centres: fails
    13 joists, at most 500 mm apart. 20 modes retained, up to 68.7 Hz.
    Seat          Peak m/s²  RMS mm/s  Peak mm          KB max  Of limit  Worst pace  Worst walk
    Sofa              2.335     9.002    0.784  10.294 > 4.500      229%      2.2 Hz  stairs to kitchen
    Dining table      1.938     8.468    0.818   9.410 > 4.500      210%      2.0 Hz  two to the balcony
    Not tested: a pace of 1.92 Hz or 2.04 Hz or 2.08 Hz or 2.14 Hz would resonate with this floor, and may be worse.

    60 mm screed: fails
    11 joists, at most 575 mm apart. 11 modes retained, up to 78.3 Hz.
    Seat          Peak m/s²  RMS mm/s  Peak mm         KB max  Of limit  Worst pace  Worst walk
    Sofa              0.837     4.273    0.386  4.356 ≤ 4.500       97%      2.2 Hz  two to the balcony
    Dining table      0.659     4.945    0.439  4.638 > 4.500      104%      2.2 Hz  two to the balcony
    Not tested: a pace of 1.87 Hz or 1.90 Hz or 2.17 Hz would resonate with this floor, and may be worse.

    260 mm joists at 500, screed: passes
    13 joists, at most 500 mm apart. 9 modes retained, up to 69.4 Hz.
    Seat          Peak m/s²  RMS mm/s  Peak mm         KB max  Of limit  Worst pace  Worst walk
    Sofa              0.567     3.001    0.226  3.133 ≤ 4.500       70%      2.0 Hz  two to the balcony
    Dining table      0.632     3.846    0.282  3.769 ≤ 4.500       84%      2.0 Hz  two to the balcony
    Not tested: a pace of 1.96 Hz or 2.11 Hz would resonate with this floor, and may be worse.

    The worst seat's share of its limit, at each pace
    Pace, Hz                       1.8   2.0   2.2
    as designed                   261%  226%  296%
    500 mm centres                159%  224%  229%
    60 mm screed                   75%   69%  104%
    260 mm joists at 500, screed   45%   84%   63%

    Option                        Cost, €  First mode  Of limit  Troublesome pace  Worst seat    Result
    as designed                      0.00     10.6 Hz      296%            2.2 Hz  Sofa          fails
    500 mm centres                 190.00     11.5 Hz      229%            2.2 Hz  Sofa          fails
    60 mm screed                   780.00      9.4 Hz      104%            2.2 Hz  Dining table  fails
    260 mm joists at 500, screed  1350.00     11.8 Hz       84%            2.0 Hz  Dining table  passes

    The cheapest improvement that passes is "260 mm joists at 500, screed", for 1350.00 €.
    """
}

test "each option's sag is taken on its own joists" {
  job = Job {
    ..screeded_room(5000),
    floor_limits: FloorLimits { min_first_mode_hz: 8, max_sag_1kn_mm: 0.2 },
    improvements: [
      centres(417, 360),
      centres(500, 180),
      Improvement { name: "280 mm joists", cost_eur: 400, joist_depth_mm: 280 },
    ],
  }

  expect report_on(job) == """
    as designed: fails
    9 joists, at most 625 mm apart. 7 modes retained, up to 62.2 Hz.
    First mode: 12.905 ≥ 8.000 Hz. Sag under 1 kN: 0.227 > 0.200 mm, at x = 2100, y = 2500 mm.
    Seat  Peak m/s²  RMS mm/s  Peak mm         KB max  Of limit  Worst pace  Worst walk
    Sofa      0.709     3.259    0.241  3.472 ≤ 6.000       58%      2.2 Hz  across
    Not tested: a pace of 1.84 Hz or 2.15 Hz would resonate with this floor, and may be worse.

    417 mm centres: passes
    13 joists, at most 417 mm apart. 7 modes retained, up to 67.6 Hz.
    First mode: 14.451 ≥ 8.000 Hz. Sag under 1 kN: 0.179 ≤ 0.200 mm, at x = 2100, y = 2498 mm.
    Seat  Peak m/s²  RMS mm/s  Peak mm         KB max  Of limit  Worst pace  Worst walk
    Sofa      0.637     1.995    0.186  2.303 ≤ 6.000       39%      2.0 Hz  across
    Not tested: a pace of 2.06 Hz would resonate with this floor, and may be worse.

    500 mm centres: passes
    11 joists, at most 500 mm apart. 7 modes retained, up to 65.1 Hz.
    First mode: 13.721 ≥ 8.000 Hz. Sag under 1 kN: 0.199 ≤ 0.200 mm, at x = 2100, y = 2500 mm.
    Seat  Peak m/s²  RMS mm/s  Peak mm         KB max  Of limit  Worst pace  Worst walk
    Sofa      0.715     2.558    0.217  2.819 ≤ 6.000       47%      2.2 Hz  across
    Not tested: a pace of 1.96 Hz would resonate with this floor, and may be worse.

    280 mm joists: passes
    9 joists, at most 625 mm apart. 7 modes retained, up to 69.2 Hz.
    First mode: 14.972 ≥ 8.000 Hz. Sag under 1 kN: 0.173 ≤ 0.200 mm, at x = 2100, y = 2500 mm.
    Seat  Peak m/s²  RMS mm/s  Peak mm         KB max  Of limit  Worst pace  Worst walk
    Sofa      0.656     2.331    0.179  2.707 ≤ 6.000       46%      2.2 Hz  across
    Not tested: a pace of 1.87 Hz or 2.14 Hz would resonate with this floor, and may be worse.

    The worst seat's share of its limit, at each pace
    Pace, Hz        1.8  2.0  2.2
    as designed     40%  37%  58%
    417 mm centres  37%  39%  37%
    500 mm centres  30%  44%  47%
    280 mm joists   30%  34%  46%

    Option          Cost, €  First mode  Of limit  Troublesome pace  Worst seat  Governed by  Result
    as designed        0.00     12.9 Hz      114%            2.2 Hz  Sofa        sag          fails
    417 mm centres   360.00     14.5 Hz       90%            2.0 Hz  Sofa        sag          passes
    500 mm centres   180.00     13.7 Hz      100%            2.2 Hz  Sofa        sag          passes
    280 mm joists    400.00     15.0 Hz       87%            2.2 Hz  Sofa        sag          passes

    The cheapest improvement that passes is "500 mm centres", for 180.00 €.
    """
}

test "bracing runs between an option's own joists, around the trimmers" {
  floor = Floor {
    ..screeded_room(3700).floor,
    sides: :free,
    topping: none,
    extra_mass_kg_m2: 60,
    bracing: Bracing { ..struts(), rows_x_mm: [2100] },
    openings: [Opening { x_mm: 0, y_mm: 1300, length_mm: 1400, width_mm: 900, plies: 2 }],
  }

  job = Job {
    floor,
    seats: [Seat { name: "Sofa", x_mm: 2100, y_mm: 3000 }],
    walks: [across(75, [(2800, 500), (2800, 3500)])],
    paces_hz: [1.8, 2.0, 2.2],
    limits: Limits { rms_velocity_mm_s: 4 },
    improvements: [centres(400, 310)],
  }

  expect report_on(job) == """
    as designed: fails
    9 joists, at most 500 mm apart. 15 modes retained, up to 79.6 Hz.
    Seat  Peak m/s²       RMS mm/s  Peak mm  KB max  Of limit  Worst pace  Worst walk
    Sofa      1.766  6.447 > 4.000    0.527   8.000      162%      2.0 Hz  across
    Not tested: a pace of 2.03 Hz or 2.14 Hz would resonate with this floor, and may be worse.

    400 mm centres: fails
    12 joists, at most 375 mm apart. 16 modes retained, up to 78.4 Hz.
    Seat  Peak m/s²       RMS mm/s  Peak mm  KB max  Of limit  Worst pace  Worst walk
    Sofa      2.158  6.178 > 4.000    0.473   8.035      155%      2.2 Hz  across

    The worst seat's share of its limit, at each pace
    Pace, Hz         1.8   2.0   2.2
    as designed     140%  162%  148%
    400 mm centres  101%  119%  155%

    Option          Cost, €  First mode  Of limit  Troublesome pace  Worst seat  Result
    as designed        0.00     16.2 Hz      162%            2.0 Hz  Sofa        fails
    400 mm centres   310.00     17.6 Hz      155%            2.2 Hz  Sofa        fails

    Nothing passes. The closest is "400 mm centres", at 155% of a limit.
    """
}
