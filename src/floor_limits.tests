import ./answers { report_on }
import ./comfort { Limits }
import ./houses { cross_bracing, joists_260, joists_260_and_screed, living_room, screed_60 }
import ./job { Job, Seat }
import ./refusal { Refusal }
import ./samples { small_job, walker_along }
import ./study

fn checks(min_first_mode_hz: Limit?, max_sag_1kn_mm: Limit?) -> FloorChecks {
  FloorChecks {
    limits: FloorLimits { min_first_mode_hz, max_sag_1kn_mm },
    first_mode_hz: 9,
    sag_1kn_mm: 0.4,
    sag_at: Point { x_mm: 2000, y_mm: 600 },
  }
}

fn passes(hz: Limit?, mm: Limit?) -> Bool { checks(hz, mm).pass() }

test passes {
  9, 0.4      => true
  9, none     => true
  none, 0.4   => true
  9.001, 5    => false
  9.001, none => false
  1, 0.399    => false
  none, 0.399 => false
}

fn governing_of(walking: Share, hz: Limit?, mm: Limit?) -> (Int, Criterion) {
  found = governing(walking, checks(hz, mm))
  (found.share, found.criterion)
}

test governing_of {
  0, 8, none        => (888_889, :first_mode)
  0, none, 0.3      => (1_333_334, :sag)
  500_000, 4.5, 0.8 => (500_000, :walking)
  499_999, 4.5, 0.8 => (500_000, :first_mode)
  499_999, 4.4, 0.8 => (500_000, :sag)
  500_000, 4.4, 0.8 => (500_000, :walking)
  0, 0.001, 3590    => (112, :first_mode)  // 111.1 and 111.4 millionths tie
}

fn sofa_job(floor_limits: FloorLimits) -> Job {
  job = living_room()
  Job {
    ..job,
    seats: [job.seats[0]],
    walks: [job.walks[0]],
    paces_hz: [2.0],
    limits: Limits { kb_max: 20 },
    floor_limits,
  }
}

test "a floor that equals both its limits passes, and the first mode wins the tie" {
  job = sofa_job(FloorLimits { min_first_mode_hz: 10.586, max_sag_1kn_mm: 0.967 })
  expect report_on(job) == """
    as designed: passes
    11 joists, at most 575 mm apart. 16 modes retained, up to 62.0 Hz.
    First mode: 10.586 ≥ 10.586 Hz. Sag under 1 kN: 0.967 ≤ 0.967 mm, at x = 2300, y = 4450 mm.
    Seat  Peak m/s²  RMS mm/s  Peak mm           KB max  Of limit  Worst pace  Worst walk
    Sofa      1.662     8.771    0.889  10.160 ≤ 20.000       51%      2.0 Hz  stairs to kitchen

    The worst seat's share of its limit, at each pace
    Pace, Hz     2.0
    as designed  51%

    Option       Cost, €  First mode  Of limit  Troublesome pace  Worst seat  Governed by  Result
    as designed     0.00     10.6 Hz      100%            2.0 Hz  Sofa        first mode   passes

    The floor passes as designed, and needs no improvement.
    """
}

test "a first mode that only reaches its limit if it's rounded up fails" {
  job = Job {
    ..sofa_job(FloorLimits { min_first_mode_hz: 10.587 }),
    improvements: [joists_260(), cross_bracing()],
  }

  expect report_on(job) == """
    as designed: fails
    11 joists, at most 575 mm apart. 16 modes retained, up to 62.0 Hz.
    First mode: 10.586 < 10.587 Hz. Sag under 1 kN: 0.967 mm, at x = 2300, y = 4450 mm.
    Seat  Peak m/s²  RMS mm/s  Peak mm           KB max  Of limit  Worst pace  Worst walk
    Sofa      1.662     8.771    0.889  10.160 ≤ 20.000       51%      2.0 Hz  stairs to kitchen

    260 mm joists: passes
    11 joists, at most 575 mm apart. 16 modes retained, up to 75.8 Hz.
    First mode: 13.281 ≥ 10.587 Hz. Sag under 1 kN: 0.663 mm, at x = 2300, y = 4450 mm.
    Seat  Peak m/s²  RMS mm/s  Peak mm          KB max  Of limit  Worst pace  Worst walk
    Sofa      1.610     5.877    0.533  6.759 ≤ 20.000       34%      2.0 Hz  stairs to kitchen

    cross bracing: fails
    11 joists, at most 575 mm apart. 16 modes retained, up to 62.6 Hz.
    First mode: 10.540 < 10.587 Hz. Sag under 1 kN: 0.864 mm, at x = 2300, y = 4450 mm.
    Seat  Peak m/s²  RMS mm/s  Peak mm           KB max  Of limit  Worst pace  Worst walk
    Sofa      1.705     8.702    0.851  10.265 ≤ 20.000       52%      2.0 Hz  stairs to kitchen

    The worst seat's share of its limit, at each pace
    Pace, Hz       2.0
    as designed    51%
    260 mm joists  34%
    cross bracing  52%

    Option         Cost, €  First mode  Of limit  Troublesome pace  Worst seat  Governed by  Result
    as designed       0.00     10.6 Hz      101%            2.0 Hz  Sofa        first mode   fails
    260 mm joists   340.00     13.3 Hz       80%            2.0 Hz  Sofa        first mode   passes
    cross bracing   280.00     10.5 Hz      101%            2.0 Hz  Sofa        first mode   fails

    The cheapest improvement that passes is "260 mm joists", for 340.00 €.
    """
}

test "a screed that calms every seat isn't recommended if it sags too far" {
  job = Job {
    ..living_room(),
    paces_hz: [1.8, 2.0, 2.2],
    limits: Limits { kb_max: 6 },
    floor_limits: FloorLimits { min_first_mode_hz: 8, max_sag_1kn_mm: 0.25 },
    improvements: [joists_260(), cross_bracing(), screed_60(), joists_260_and_screed()],
  }

  expect report_on(job) == """
    as designed: fails
    11 joists, at most 575 mm apart. 16 modes retained, up to 62.0 Hz.
    First mode: 10.586 ≥ 8.000 Hz. Sag under 1 kN: 0.967 > 0.250 mm, at x = 2300, y = 4450 mm.
    Seat          Peak m/s²  RMS mm/s  Peak mm          KB max  Of limit  Worst pace  Worst walk
    Sofa              2.043    11.933    0.935  13.281 > 6.000      222%      2.2 Hz  stairs to kitchen
    Dining table      2.121    11.432    0.965  12.157 > 6.000      203%      2.2 Hz  stairs to kitchen
    Teacups           2.584     6.379    0.640   6.387 > 6.000      107%      2.2 Hz  two to the balcony
    Not tested: a pace of 1.92 Hz or 2.05 Hz or 2.12 Hz would resonate with this floor, and may be worse.

    260 mm joists: fails
    11 joists, at most 575 mm apart. 16 modes retained, up to 75.8 Hz.
    First mode: 13.281 ≥ 8.000 Hz. Sag under 1 kN: 0.663 > 0.250 mm, at x = 2300, y = 4450 mm.
    Seat          Peak m/s²  RMS mm/s  Peak mm          KB max  Of limit  Worst pace  Worst walk
    Sofa              2.314    11.445    0.697  12.989 > 6.000      217%      2.2 Hz  two to the balcony
    Dining table      2.811    13.214    0.669  13.365 > 6.000      223%      2.2 Hz  two to the balcony
    Teacups           2.693     7.366    0.515   8.344 > 6.000      140%      2.2 Hz  two to the balcony
    Not tested: a pace of 1.90 Hz would resonate with this floor, and may be worse.

    cross bracing: fails
    11 joists, at most 575 mm apart. 16 modes retained, up to 62.6 Hz.
    First mode: 10.540 ≥ 8.000 Hz. Sag under 1 kN: 0.864 > 0.250 mm, at x = 2300, y = 4450 mm.
    Seat          Peak m/s²  RMS mm/s  Peak mm          KB max  Of limit  Worst pace  Worst walk
    Sofa              1.793     9.984    0.851  10.809 > 6.000      181%      1.8 Hz  two to the balcony
    Dining table      2.272    10.916    0.889  10.816 > 6.000      181%      2.2 Hz  two to the balcony
    Teacups           2.342     5.477    0.571   5.583 ≤ 6.000       94%      1.8 Hz  two to the balcony
    Not tested: a pace of 1.96 Hz or 2.05 Hz or 2.11 Hz would resonate with this floor, and may be worse.

    60 mm screed: fails
    11 joists, at most 575 mm apart. 11 modes retained, up to 78.3 Hz.
    First mode: 9.367 ≥ 8.000 Hz. Sag under 1 kN: 0.298 > 0.250 mm, at x = 2300, y = 2725 mm.
    Seat          Peak m/s²  RMS mm/s  Peak mm         KB max  Of limit  Worst pace  Worst walk
    Sofa              0.837     4.273    0.386  4.356 ≤ 6.000       73%      2.2 Hz  two to the balcony
    Dining table      0.659     4.945    0.439  4.638 ≤ 6.000       78%      2.2 Hz  two to the balcony
    Teacups           0.751     2.398    0.243  2.431 ≤ 6.000       41%      2.2 Hz  two to the balcony
    Not tested: a pace of 1.87 Hz or 1.90 Hz or 2.17 Hz would resonate with this floor, and may be worse.

    260 mm joists and screed: passes
    11 joists, at most 575 mm apart. 9 modes retained, up to 68.5 Hz.
    First mode: 11.003 ≥ 8.000 Hz. Sag under 1 kN: 0.224 ≤ 0.250 mm, at x = 2300, y = 3300 mm.
    Seat          Peak m/s²  RMS mm/s  Peak mm         KB max  Of limit  Worst pace  Worst walk
    Sofa              0.677     3.551    0.290  3.868 ≤ 6.000       65%      2.2 Hz  two to the balcony
    Dining table      0.770     4.586    0.358  5.087 ≤ 6.000       85%      2.2 Hz  two to the balcony
    Teacups           0.632     2.114    0.179  2.272 ≤ 6.000       38%      2.2 Hz  two to the balcony
    Not tested: a pace of 1.83 Hz or 2.06 Hz would resonate with this floor, and may be worse.

    The worst seat's share of its limit, at each pace
    Pace, Hz                   1.8   2.0   2.2
    as designed               196%  170%  222%
    260 mm joists             108%  129%  223%
    cross bracing             181%  172%  181%
    60 mm screed               56%   52%   78%
    260 mm joists and screed   62%   41%   85%

    Option                    Cost, €  First mode  Of limit  Troublesome pace  Worst seat    Governed by  Result
    as designed                  0.00     10.6 Hz      387%            2.2 Hz  Sofa          sag          fails
    260 mm joists              340.00     13.3 Hz      266%            2.2 Hz  Dining table  sag          fails
    cross bracing              280.00     10.5 Hz      346%            2.2 Hz  Dining table  sag          fails
    60 mm screed               780.00      9.4 Hz      120%            2.2 Hz  Dining table  sag          fails
    260 mm joists and screed  1120.00     11.0 Hz       90%            2.2 Hz  Dining table  sag          passes

    The cheapest improvement that passes is "260 mm joists and screed", for 1120.00 €.
    """
}

test "when nothing passes, the closest option goes by the floor's shares too" {
  whole = living_room()
  job = Job {
    ..whole,
    seats: [whole.seats[1]],
    walks: [whole.walks[1]],
    paces_hz: [2.2],
    limits: Limits { kb_max: 4.5 },
    floor_limits: FloorLimits { min_first_mode_hz: 8, max_sag_1kn_mm: 0.25 },
    improvements: [screed_60(), joists_260_and_screed()],
  }

  expect report_on(job) == """
    as designed: fails
    11 joists, at most 575 mm apart. 16 modes retained, up to 62.0 Hz.
    First mode: 10.586 ≥ 8.000 Hz. Sag under 1 kN: 0.967 > 0.250 mm, at x = 2300, y = 4450 mm.
    Seat          Peak m/s²  RMS mm/s  Peak mm          KB max  Of limit  Worst pace  Worst walk
    Dining table      1.959    11.432    0.742  11.154 > 4.500      248%      2.2 Hz  two to the balcony

    60 mm screed: fails
    11 joists, at most 575 mm apart. 11 modes retained, up to 78.3 Hz.
    First mode: 9.367 ≥ 8.000 Hz. Sag under 1 kN: 0.298 > 0.250 mm, at x = 2300, y = 2725 mm.
    Seat          Peak m/s²  RMS mm/s  Peak mm         KB max  Of limit  Worst pace  Worst walk
    Dining table      0.659     4.945    0.439  4.638 > 4.500      104%      2.2 Hz  two to the balcony

    260 mm joists and screed: fails
    11 joists, at most 575 mm apart. 9 modes retained, up to 68.5 Hz.
    First mode: 11.003 ≥ 8.000 Hz. Sag under 1 kN: 0.224 ≤ 0.250 mm, at x = 2300, y = 3300 mm.
    Seat          Peak m/s²  RMS mm/s  Peak mm         KB max  Of limit  Worst pace  Worst walk
    Dining table      0.770     4.586    0.358  5.087 > 4.500      114%      2.2 Hz  two to the balcony

    The worst seat's share of its limit, at each pace
    Pace, Hz                   2.2
    as designed               248%
    60 mm screed              104%
    260 mm joists and screed  114%

    Option                    Cost, €  First mode  Of limit  Troublesome pace  Worst seat    Governed by  Result
    as designed                  0.00     10.6 Hz      387%            2.2 Hz  Dining table  sag          fails
    60 mm screed               780.00      9.4 Hz      120%            2.2 Hz  Dining table  sag          fails
    260 mm joists and screed  1120.00     11.0 Hz      114%            2.2 Hz  Dining table  walking      fails

    Nothing passes. The closest is "260 mm joists and screed", at 114% of a limit.
    """
}

type Millimetres = Int where 0 <= it <= 2999

test "the first mode and sag don't depend on seats and routes, nor motion on floor limits" (
  seat: (Millimetres, Millimetres),
  start: (Millimetres, Millimetres),
) {
  usual = Job {
    ..small_job(),
    floor_limits: FloorLimits { max_sag_1kn_mm: 1 },
    modes_up_to_hz: 80,
    time_step_ms: 1,
  }

  var job = Job { ..usual, seats: [Seat { name: "sofa", x_mm: seat.0, y_mm: seat.1 }] }
  job.walks[0].walkers[0] = walker_along([(start.0, start.1), (3000, 3000)])

  // A seat on a wall gets no figures, and nor does a route that's shorter than a step.
  squared = (3000 - start.0).pow(2) + (3000 - start.1).pow(2)
  if seat.0 == 0 or seat.1 == 0 or squared < 750 * 750 {
    expect study.run(job) fails Refusal { .. }
    return
  }

  limited = study.run(job).outcomes[0]
  expect limited.floor_checks == study.run(usual).outcomes[0].floor_checks

  unlimited = study.run(Job { ..job, floor_limits: FloorLimits {} }).outcomes[0]
  expect unlimited.floor_checks is none
  expect unlimited.motions == limited.motions and unlimited.modes_hz == limited.modes_hz
}
