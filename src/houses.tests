// Whole jobs on the example's timbers, with the reports that their owner expects.
import ./answers { refusal_of, report_on }
import ./comfort { Limits }
import ./floor { Bracing, Floor, Joists, Layer, Opening }
import ./gait { Walker }
import ./improvement { Euros, Improvement }
import ./job { Job, Seat, Walk }
import ./samples { example_floor, room, struts, walker_along }

pub fn joists_260() -> Improvement {
  Improvement { name: "260 mm joists", cost_eur: 340, joist_depth_mm: 260 }
}

pub fn cross_bracing() -> Improvement {
  bracing = Bracing { ..struts(), rows_x_mm: [1500, 3100] }
  Improvement { name: "cross bracing", cost_eur: 280, bracing }
}

pub fn screed_60() -> Improvement {
  topping = Layer { thickness_mm: 60, density_kg_m3: 2100, e_n_mm2: 25000, g_n_mm2: 10000 }
  Improvement { name: "60 mm screed", cost_eur: 780, damping_percent: 3, topping }
}

pub fn joists_260_and_screed() -> Improvement {
  Improvement {
    ..screed_60(),
    name: "260 mm joists and screed",
    cost_eur: 1120,
    joist_depth_mm: 260,
  }
}

pub fn centres(joist_spacing_mm: Int, cost_eur: Euros) -> Improvement {
  Improvement { name: "{joist_spacing_mm} mm centres", cost_eur, joist_spacing_mm }
}

pub fn across(mass_kg: F64, corners: [(Int, Int)]) -> Walk {
  Walk { name: "across", walkers: [Walker { ..walker_along(corners), mass_kg }] }
}

// The floor, seats and walks of examples/living-room.json.
pub fn living_room() -> Job {
  stairs = Opening { x_mm: 0, y_mm: 0, length_mm: 2800, width_mm: 1000, plies: 2 }
  first = Walker { ..walker_along([(300, 3300), (4400, 3300)]), mass_kg: 85 }
  second = Walker {
    ..walker_along([(300, 1600), (3300, 1600), (4400, 2700)]),
    mass_kg: 60,
    step_mm: 650,
    delay_steps: 2.5,
  }

  Job {
    floor: Floor { ..example_floor([4600], 5600), openings: [stairs] },
    seats: [
      Seat { name: "Sofa", x_mm: 2300, y_mm: 4200 },
      Seat { name: "Dining table", x_mm: 2400, y_mm: 2600 },
      Seat { name: "Teacups", x_mm: 3900, y_mm: 3400 },
    ],
    walks: [
      Walk { name: "stairs to kitchen", walkers: [walker_along([(3000, 500), (3000, 5300)])] },
      Walk { name: "two to the balcony", walkers: [first, second] },
    ],
    paces_hz: [1.6, 1.8, 2.0, 2.2],
    limits: Limits { rms_velocity_mm_s: 14 },
  }
}

// A span of 4.2 m, with a screed on joists of 100 by 240 mm.
pub fn screeded_room(width_mm: Int) -> Job {
  floor = Floor {
    spans_mm: [4200],
    width_mm,
    sides: :supported,
    damping_percent: 3,
    joists: Joists { ..room().joists, width_mm: 100, depth_mm: 240 },
    decking: room().decking,
    topping: screed_60().topping,
  }

  Job {
    floor,
    seats: [Seat { name: "Sofa", x_mm: 2100, y_mm: 3500 }],
    walks: [across(75, [(2800, 500), (2800, 4500)])],
    paces_hz: [1.8, 2.0, 2.2],
    limits: Limits { kb_max: 6 },
  }
}

// A landing of 1.2 m, which the stairs part from the rest of the span.
pub fn stair_hall() -> Job {
  stairs = Opening { x_mm: 1200, y_mm: 0, length_mm: 2000, width_mm: 2000, plies: 2 }
  Job {
    floor: Floor { ..example_floor([6000], 2000), openings: [stairs] },
    seats: [Seat { name: "Landing", x_mm: 900, y_mm: 1000 }],
    walks: [Walk { name: "w", walkers: [walker_along([(900, 250), (900, 1750)])] }],
    paces_hz: [1.8, 2.0, 2.2],
    limits: Limits { kb_max: 1 },
    improvements: [joists_260(), joists_260_and_screed()],
  }
}

test "a stair's trimmers don't make the next room pass" {
  stairs = Opening { x_mm: 0, y_mm: 1875, length_mm: 2800, width_mm: 1250, plies: 3 }
  job = Job {
    floor: Floor { ..example_floor([4600, 4600], 5000), openings: [stairs] },
    seats: [Seat { name: "Sofa", x_mm: 6900, y_mm: 2500 }],
    walks: [across(77, [(6900, 300), (6900, 4700)])],
    paces_hz: [2.0],
    limits: Limits { peak_deflection_mm: 0.6 },
    improvements: [Improvement { name: "260 mm joists", cost_eur: 680, joist_depth_mm: 260 }],
  }

  expect report_on(job) == """
    as designed: fails
    9 joists, at most 625 mm apart. 26 modes retained, up to 71.8 Hz.
    Seat  Peak m/s²  RMS mm/s        Peak mm  KB max  Of limit  Worst pace  Worst walk
    Sofa      2.519     7.344  0.719 > 0.600   8.000      120%      2.0 Hz  across

    260 mm joists: passes
    9 joists, at most 625 mm apart. 24 modes retained, up to 68.0 Hz.
    Seat  Peak m/s²  RMS mm/s        Peak mm  KB max  Of limit  Worst pace  Worst walk
    Sofa      2.611     5.847  0.528 ≤ 0.600   8.311       88%      2.0 Hz  across

    The worst seat's share of its limit, at each pace
    Pace, Hz        2.0
    as designed    120%
    260 mm joists   88%

    Option         Cost, €  First mode  Of limit  Troublesome pace  Worst seat  Result
    as designed       0.00     11.4 Hz      120%            2.0 Hz  Sofa        fails
    260 mm joists   680.00     14.1 Hz       88%            2.0 Hz  Sofa        passes

    The cheapest improvement that passes is "260 mm joists", for 680.00 €.
    """
}

test "an opening that only touches an inner wall doesn't stiffen the span beyond" {
  stairs = Opening { x_mm: 1600, y_mm: 1250, length_mm: 2400, width_mm: 1250, plies: 2 }
  job = Job {
    floor: Floor { ..example_floor([4000, 4400], 3750), openings: [stairs] },
    seats: [Seat { name: "Desk", x_mm: 6200, y_mm: 1900 }],
    walks: [across(75, [(6200, 300), (6200, 3500)])],
    paces_hz: [1.8],
    limits: Limits { rms_velocity_mm_s: 8 },
  }

  expect report_on(job) == """
    as designed: fails
    7 joists, at most 625 mm apart. 16 modes retained, up to 64.9 Hz.
    Seat  Peak m/s²       RMS mm/s  Peak mm  KB max  Of limit  Worst pace  Worst walk
    Desk      2.130  9.563 > 8.000    0.820  10.821      120%      1.8 Hz  across

    The worst seat's share of its limit, at each pace
    Pace, Hz      1.8
    as designed  120%

    Option       Cost, €  First mode  Of limit  Troublesome pace  Worst seat  Result
    as designed     0.00     12.8 Hz      120%            1.8 Hz  Desk        fails

    Nothing passes. The closest is "as designed", at 120% of a limit.
    """
}

test "an opening that crosses an inner wall stiffens both its spans, and not a third" {
  stairs = Opening { x_mm: 2600, y_mm: 1250, length_mm: 2400, width_mm: 1250, plies: 3 }
  job = Job {
    floor: Floor { ..example_floor([3600, 3000, 4400], 3750), openings: [stairs] },
    seats: [
      Seat { name: "Bed", x_mm: 1500, y_mm: 1900 },
      Seat { name: "Desk", x_mm: 8800, y_mm: 1900 },
    ],
    walks: [across(75, [(300, 2900), (10_700, 2900)])],
    paces_hz: [2.0],
    limits: Limits { peak_deflection_mm: 1 },
  }

  expect report_on(job) == """
    as designed: passes
    7 joists, at most 625 mm apart. 21 modes retained, up to 75.9 Hz.
    Seat  Peak m/s²  RMS mm/s        Peak mm  KB max  Of limit  Worst pace  Worst walk
    Bed       0.850     1.785  0.050 ≤ 1.000   2.592        5%      2.0 Hz  across
    Desk      1.160     4.272  0.155 ≤ 1.000   5.529       16%      2.0 Hz  across

    The worst seat's share of its limit, at each pace
    Pace, Hz     2.0
    as designed  16%

    Option       Cost, €  First mode  Of limit  Troublesome pace  Worst seat  Result
    as designed     0.00     14.8 Hz       16%            2.0 Hz  Desk        passes

    The floor passes as designed, and needs no improvement.
    """
}

test "thick trimmers may lie close together if they're in different spans" {
  openings: List<Opening> = [
    Opening { x_mm: 0, y_mm: 0, length_mm: 2400, width_mm: 1250, plies: 3 },
    Opening { x_mm: 6000, y_mm: 0, length_mm: 2400, width_mm: 1250, plies: 1 },
    Opening { x_mm: 6000, y_mm: 1500, length_mm: 1200, width_mm: 1000, plies: 3 },
  ]

  job = Job {
    floor: Floor { ..example_floor([4200, 4200], 3750), openings },
    seats: [
      Seat { name: "Chair", x_mm: 3200, y_mm: 2000 },
      Seat { name: "Desk", x_mm: 5200, y_mm: 2000 },
    ],
    walks: [across(77, [(5400, 300), (5400, 3000), (1000, 3000)])],
    paces_hz: [1.9],
    limits: Limits { peak_deflection_mm: 1 },
  }

  expect report_on(job) == """
    as designed: passes
    8 joists, at most 625 mm apart. 14 modes retained, up to 75.8 Hz.
    Seat   Peak m/s²  RMS mm/s        Peak mm  KB max  Of limit  Worst pace  Worst walk
    Chair      1.007     3.605  0.113 ≤ 1.000   4.504       12%      1.9 Hz  across
    Desk       0.595     2.512  0.114 ≤ 1.000   2.942       12%      1.9 Hz  across

    The worst seat's share of its limit, at each pace
    Pace, Hz     1.9
    as designed  12%

    Option       Cost, €  First mode  Of limit  Troublesome pace  Worst seat  Result
    as designed     0.00     15.2 Hz       12%            1.9 Hz  Desk        passes

    The floor passes as designed, and needs no improvement.
    """
}

// At 2.12 Hz, whose fifth harmonic meets the first mode, it fails at 104%.
test "a floor that passes is warned of the pace that would fail it" {
  job = living_room()
  expect report_on(Job { ..job, paces_hz: [2.12] }).ends_with("at 104% of a limit.")
  expect report_on(job) == """
    as designed: passes
    11 joists, at most 575 mm apart. 16 modes retained, up to 62.0 Hz.
    Seat          Peak m/s²         RMS mm/s  Peak mm  KB max  Of limit  Worst pace  Worst walk
    Sofa              2.043  11.933 ≤ 14.000    0.935  13.281       86%      2.2 Hz  stairs to kitchen
    Dining table      2.121  11.432 ≤ 14.000    0.965  12.157       82%      2.2 Hz  two to the balcony
    Teacups           2.584   6.379 ≤ 14.000    0.640   6.387       46%      2.2 Hz  two to the balcony
    Not tested: a pace of 1.65 Hz or 1.68 Hz or 1.76 Hz or 1.92 Hz or 2.05 Hz or 2.12 Hz would resonate with this floor, and may be worse.

    The worst seat's share of its limit, at each pace
    Pace, Hz     1.6  1.8  2.0  2.2
    as designed  41%  80%  63%  86%

    Option       Cost, €  First mode  Of limit  Troublesome pace  Worst seat  Result
    as designed     0.00     10.6 Hz       86%            2.2 Hz  Sofa        passes

    The floor passes as designed, and needs no improvement.
    """
}

test "KB can be a seat's only limit, and its own counts before the general one" {
  var job = Job {
    ..living_room(),
    paces_hz: [2.2],
    limits: Limits { kb_max: 2.5 },
    improvements: [screed_60()],
    time_step_ms: 1,
  }

  job.seats.remove(1)
  job.seats[0].limits.kb_max = 4.5
  expect report_on(job) == """
    as designed: fails
    11 joists, at most 575 mm apart. 16 modes retained, up to 62.0 Hz.
    Seat     Peak m/s²  RMS mm/s  Peak mm          KB max  Of limit  Worst pace  Worst walk
    Sofa         2.040    11.930    0.935  13.278 > 4.500      296%      2.2 Hz  stairs to kitchen
    Teacups      2.564     6.377    0.640   6.384 > 2.500      256%      2.2 Hz  two to the balcony

    60 mm screed: passes
    11 joists, at most 575 mm apart. 11 modes retained, up to 78.3 Hz.
    Seat     Peak m/s²  RMS mm/s  Peak mm         KB max  Of limit  Worst pace  Worst walk
    Sofa         0.835     4.272    0.385  4.355 ≤ 4.500       97%      2.2 Hz  two to the balcony
    Teacups      0.749     2.397    0.242  2.430 ≤ 2.500       98%      2.2 Hz  two to the balcony

    The worst seat's share of its limit, at each pace
    Pace, Hz       2.2
    as designed   296%
    60 mm screed   98%

    Option        Cost, €  First mode  Of limit  Troublesome pace  Worst seat  Result
    as designed      0.00     10.6 Hz      296%            2.2 Hz  Sofa        fails
    60 mm screed   780.00      9.4 Hz       98%            2.2 Hz  Teacups     passes

    The cheapest improvement that passes is "60 mm screed", for 780.00 €.
    """
}

test "a slip that puts the sofa on a wall is refused" {
  var job = living_room()
  job.seats[0] = Seat { name: "Sofa", x_mm: 4600, y_mm: 3300 }
  expect refusal_of(job) == `seat "Sofa" is on a wall, where the floor doesn't move`
}

test "a slip that puts a route along a wall is refused" {
  var job = living_room()
  job.walks[0].walkers[0] = walker_along([(4600, 500), (4600, 5300)])
  expect refusal_of(job) == `walk "stairs to kitchen", walker 1: every heel lands on a wall`
}

test "a slip that makes a route shorter than a step is refused" {
  var job = living_room()
  job.walks[0].walkers[0] = walker_along([(3000, 500), (3000, 530)])
  expect refusal_of(job)
    == `walk "stairs to kitchen", walker 1: the route is shorter than one step of 750 mm`
}

test "joists that a stairwell cuts away from wall to wall aren't counted or compared" {
  whole = living_room()
  well = Opening { x_mm: 0, y_mm: 0, length_mm: 4600, width_mm: 1250, plies: 2 }
  job = Job {
    floor: Floor { ..whole.floor, width_mm: 5850, openings: [well] },
    seats: whole.seats[..2],
    walks: [whole.walks[1]],
    paces_hz: [2.0],
    limits: Limits { rms_velocity_mm_s: 6, peak_acceleration_m_s2: 1.5 },
    improvements: [centres(460, 190)],
  }

  expect report_on(job) == """
    as designed: fails
    10 joists, at most 575 mm apart. 16 modes retained, up to 68.6 Hz.
    Seat              Peak m/s²       RMS mm/s  Peak mm  KB max  Of limit  Worst pace  Worst walk
    Sofa          1.380 ≤ 1.500  7.113 > 6.000    0.423   7.303      119%      2.0 Hz  two to the balcony
    Dining table  1.573 > 1.500  8.263 > 6.000    0.673   9.018      138%      2.0 Hz  two to the balcony

    460 mm centres: fails
    12 joists, at most 460 mm apart. 20 modes retained, up to 74.8 Hz.
    Seat              Peak m/s²       RMS mm/s  Peak mm  KB max  Of limit  Worst pace  Worst walk
    Sofa          1.528 > 1.500  8.634 > 6.000    0.385   8.493      144%      2.0 Hz  two to the balcony
    Dining table  1.728 > 1.500  6.884 > 6.000    0.533   7.419      116%      2.0 Hz  two to the balcony

    The worst seat's share of its limit, at each pace
    Pace, Hz         2.0
    as designed     138%
    460 mm centres  144%

    Option          Cost, €  First mode  Of limit  Troublesome pace  Worst seat    Result
    as designed        0.00     10.6 Hz      138%            2.0 Hz  Dining table  fails
    460 mm centres   190.00     11.5 Hz      144%            2.0 Hz  Sofa          fails

    Nothing passes. The closest is "as designed", at 138% of a limit.
    """
  expect refusal_of(Job { ..job, improvements: [centres(600, 90)] })
    == `improvement "600 mm centres" changes nothing`
}
