import ./answers { refusal_of, report_on }
import ./comfort { Limits }
import ./houses { across, centres, living_room }
import ./improvement { Improvement }
import ./job { Job, Seat }
import ./samples {
  Sketches, example_floor, plies_as_built, room, sketched_floor, sketched_spans, stairs,
}

expect room().setting_out_lines() == [0, 600, 1200, 1800, 2400, 3000]
expect Floor { ..room(), spans_mm: [4000, 2500] }.walls() == [0, 4000, 6500]
expect Floor { ..room(), spans_mm: [4000, 2500, 3000, 900] }.walls() == [0, 4000, 6500, 9500, 10400]

test "an opening gets a trimmer on each side" {
  floor = Floor { ..room(), openings: [Opening { ..stairs(), plies: 2 }] }
  expect floor.setting_out_lines() == [0, 400, 900, 1400, 1933, 2466, 3000]
  expect floor.setting_out_lines().map(y => floor.plies_at(floor.spans()[0], y))
    == [1, 2, 1, 2, 1, 1, 1]
}

test "a trimmer that two openings share has the most plies that either asks for" {
  (first, second) = each((3, 2), (2, 3))
  beyond = Opening { x_mm: 3000, y_mm: 1400, length_mm: 500, width_mm: 600, plies: second }
  floor = Floor { ..room(), openings: [Opening { ..stairs(), plies: first }, beyond] }
  expect [400, 900, 1400, 2000].map(y => floor.plies_at(floor.spans()[0], y))
    == [first, 1, 3, second]
}

test "a stair's trimmers don't make the next room pass" {
  stairs = Opening { x_mm: 0, y_mm: 1875, length_mm: 2800, width_mm: 1250, plies: 3 }
  job = Job {
    floor: Floor { ..example_floor([4600, 4600], 5000), openings: [stairs] },
    seats: [Seat { name: "Sofa", x_mm: 6900, y_mm: 2500 }],
    walks: [across(77, [(6900, 300), (6900, 4700)])],
    paces_hz: [2.0],
    limits: Limits { peak_deflection_mm: 0.6 },
    improvements: [Improvement { name: "260 mm joists", cost_eur: 680, joist_depth_mm: 260 }],
  }

  expect report_on(job) == """
    as designed: fails
    9 joists, at most 625 mm apart. 26 modes retained, up to 71.8 Hz.
    Seat  Peak m/s²  RMS mm/s        Peak mm  KB max  Of limit  Worst pace  Worst walk
    Sofa      2.519     7.344  0.719 > 0.600   8.000      120%      2.0 Hz  across

    260 mm joists: passes
    9 joists, at most 625 mm apart. 24 modes retained, up to 68.0 Hz.
    Seat  Peak m/s²  RMS mm/s        Peak mm  KB max  Of limit  Worst pace  Worst walk
    Sofa      2.611     5.847  0.528 ≤ 0.600   8.311       88%      2.0 Hz  across

    The worst seat's share of its limit, at each pace
    Pace, Hz        2.0
    as designed    120%
    260 mm joists   88%

    Option         Cost, €  First mode  Of limit  Troublesome pace  Worst seat  Result
    as designed       0.00     11.4 Hz      120%            2.0 Hz  Sofa        fails
    260 mm joists   680.00     14.1 Hz       88%            2.0 Hz  Sofa        passes

    The cheapest improvement that passes is "260 mm joists", for 680.00 €.
    """
}

test "an opening that only touches an inner wall doesn't stiffen the span beyond" {
  stairs = Opening { x_mm: 1600, y_mm: 1250, length_mm: 2400, width_mm: 1250, plies: 2 }
  job = Job {
    floor: Floor { ..example_floor([4000, 4400], 3750), openings: [stairs] },
    seats: [Seat { name: "Desk", x_mm: 6200, y_mm: 1900 }],
    walks: [across(75, [(6200, 300), (6200, 3500)])],
    paces_hz: [1.8],
    limits: Limits { rms_velocity_mm_s: 8 },
  }

  expect report_on(job) == """
    as designed: fails
    7 joists, at most 625 mm apart. 16 modes retained, up to 64.9 Hz.
    Seat  Peak m/s²       RMS mm/s  Peak mm  KB max  Of limit  Worst pace  Worst walk
    Desk      2.130  9.563 > 8.000    0.820  10.821      120%      1.8 Hz  across

    The worst seat's share of its limit, at each pace
    Pace, Hz      1.8
    as designed  120%

    Option       Cost, €  First mode  Of limit  Troublesome pace  Worst seat  Result
    as designed     0.00     12.8 Hz      120%            1.8 Hz  Desk        fails

    Nothing passes. The closest is "as designed", at 120% of a limit.
    """
}

test "an opening that crosses an inner wall stiffens both its spans, and not a third" {
  stairs = Opening { x_mm: 2600, y_mm: 1250, length_mm: 2400, width_mm: 1250, plies: 3 }
  job = Job {
    floor: Floor { ..example_floor([3600, 3000, 4400], 3750), openings: [stairs] },
    seats: [
      Seat { name: "Bed", x_mm: 1500, y_mm: 1900 },
      Seat { name: "Desk", x_mm: 8800, y_mm: 1900 },
    ],
    walks: [across(75, [(300, 2900), (10_700, 2900)])],
    paces_hz: [2.0],
    limits: Limits { peak_deflection_mm: 1 },
  }

  expect report_on(job) == """
    as designed: passes
    7 joists, at most 625 mm apart. 21 modes retained, up to 75.9 Hz.
    Seat  Peak m/s²  RMS mm/s        Peak mm  KB max  Of limit  Worst pace  Worst walk
    Bed       0.850     1.785  0.050 ≤ 1.000   2.592        5%      2.0 Hz  across
    Desk      1.160     4.272  0.155 ≤ 1.000   5.529       16%      2.0 Hz  across

    The worst seat's share of its limit, at each pace
    Pace, Hz     2.0
    as designed  16%

    Option       Cost, €  First mode  Of limit  Troublesome pace  Worst seat  Result
    as designed     0.00     14.8 Hz       16%            2.0 Hz  Desk        passes

    The floor passes as designed, and needs no improvement.
    """
}

test "a floor may have 1,000 m², in which its openings count" {
  floor = Floor {
    ..room(),
    spans_mm: [15_000, 15_000, 10_000],
    width_mm: 25_000,
    openings: [stairs()],
  }

  expect floor.check() succeeds
  expect Floor { ..floor, width_mm: 25_001 }.check() fails :too_large(40_000, 25_001)
}

fn check_openings(openings: [Opening]) { Floor { ..room(), openings }.check() }

test "an opening may reach a wall, but not pass it" {
  expect check_openings([Opening { ..stairs(), x_mm: 2000, y_mm: 2000 }]) succeeds
  expect check_openings([Opening { ..stairs(), x_mm: 2001 }]) fails :opening_outside(1)
  expect check_openings([Opening { ..stairs(), y_mm: 2001 }]) fails :opening_outside(1)
}

test "openings have to be apart" {
  expect check_openings([stairs(), Opening { ..stairs(), y_mm: 1400 }]) fails :openings_touch(1, 2)
  expect check_openings([stairs(), Opening { ..stairs(), y_mm: 1480 }]) succeeds
  expect check_openings([
    stairs(),
    Opening { ..stairs(), y_mm: 1480 },
    stairs(),
  ]) fails :openings_touch(1, 3)
}

test "joists need room for their own width" {
  expect check_openings([Opening { ..stairs(), y_mm: 80 }]) succeeds
  expect check_openings([Opening { ..stairs(), y_mm: 79 }]) fails :joists_overlap(0, 79)
  expect check_openings([Opening { ..stairs(), y_mm: 80, plies: 2 }]) fails :joists_overlap(0, 80)
  expect check_openings([Opening { ..stairs(), y_mm: 1920, plies: 2 }]) fails :joists_overlap(
    2920,
    3000,
  )
}

test "a joist that an opening takes out of a whole span overlaps nothing there" {
  well = Opening { x_mm: 4000, y_mm: 500, length_mm: 2000, width_mm: 1000, plies: 3 }
  floor = Floor { ..room(), spans_mm: [4000, 2000], openings: [stairs(), well] }
  expect floor.check() fails :joists_overlap(400, 500)

  // Both of the stairs' trimmers now end at the well.
  inner = Opening { ..stairs(), y_mm: 600, width_mm: 800 }
  expect Floor { ..floor, openings: [inner, well] }.check() succeeds
  shorter = Opening { ..well, length_mm: 1999 }
  expect Floor { ..floor, openings: [inner, shorter] }.check() fails :joists_overlap(500, 600)
}

// A plain version, which saws across the floor every half metre and looks at the ends of the
// timber.
fn has_overlap(floor: Floor) -> Bool {
  for (from, to) in sketched_spans {
    for x in from + 250..to by 500 {
      var timber_ends = Int.min_value()
      for y in floor.setting_out_lines() {
        is_cut = floor.openings.any(opening => {
          area = opening.area()
          area.x_from < x < area.x_to and area.y_from < y < area.y_to
        })

        if is_cut { continue }
        half_width = plies_as_built(floor, from, to, y) * floor.joists.width_mm / 2
        if y - half_width < timber_ends { return true }
        timber_ends = y + half_width
      }
    }
  }

  false
}

test "joists are refused just if they overlap somewhere" (sketches: Sketches) {
  floor = sketched_floor(sketches)
  if has_overlap(floor) {
    expect floor.check() fails :joists_overlap(_, _)
  } else {
    expect floor.check() succeeds
  }
}

test "thick trimmers may lie close together if they're in different spans" {
  openings: List<Opening> = [
    Opening { x_mm: 0, y_mm: 0, length_mm: 2400, width_mm: 1250, plies: 3 },
    Opening { x_mm: 6000, y_mm: 0, length_mm: 2400, width_mm: 1250, plies: 1 },
    Opening { x_mm: 6000, y_mm: 1500, length_mm: 1200, width_mm: 1000, plies: 3 },
  ]

  job = Job {
    floor: Floor { ..example_floor([4200, 4200], 3750), openings },
    seats: [
      Seat { name: "Chair", x_mm: 3200, y_mm: 2000 },
      Seat { name: "Desk", x_mm: 5200, y_mm: 2000 },
    ],
    walks: [across(77, [(5400, 300), (5400, 3000), (1000, 3000)])],
    paces_hz: [1.9],
    limits: Limits { peak_deflection_mm: 1 },
  }

  expect report_on(job) == """
    as designed: passes
    8 joists, at most 625 mm apart. 14 modes retained, up to 75.8 Hz.
    Seat   Peak m/s²  RMS mm/s        Peak mm  KB max  Of limit  Worst pace  Worst walk
    Chair      1.007     3.605  0.113 ≤ 1.000   4.504       12%      1.9 Hz  across
    Desk       0.595     2.512  0.114 ≤ 1.000   2.942       12%      1.9 Hz  across

    The worst seat's share of its limit, at each pace
    Pace, Hz     1.9
    as designed  12%

    Option       Cost, €  First mode  Of limit  Troublesome pace  Worst seat  Result
    as designed     0.00     15.2 Hz       12%            1.9 Hz  Desk        passes

    The floor passes as designed, and needs no improvement.
    """
}

test "joists that a stairwell cuts away from wall to wall aren't counted or compared" {
  whole = living_room()
  well = Opening { x_mm: 0, y_mm: 0, length_mm: 4600, width_mm: 1250, plies: 2 }
  job = Job {
    floor: Floor { ..whole.floor, width_mm: 5850, openings: [well] },
    seats: whole.seats[..2],
    walks: [whole.walks[1]],
    paces_hz: [2.0],
    limits: Limits { rms_velocity_mm_s: 6, peak_acceleration_m_s2: 1.5 },
    improvements: [centres(460, 190)],
  }

  expect report_on(job) == """
    as designed: fails
    10 joists, at most 575 mm apart. 16 modes retained, up to 68.6 Hz.
    Seat              Peak m/s²       RMS mm/s  Peak mm  KB max  Of limit  Worst pace  Worst walk
    Sofa          1.380 ≤ 1.500  7.113 > 6.000    0.423   7.303      119%      2.0 Hz  two to the balcony
    Dining table  1.573 > 1.500  8.263 > 6.000    0.673   9.018      138%      2.0 Hz  two to the balcony

    460 mm centres: fails
    12 joists, at most 460 mm apart. 20 modes retained, up to 74.8 Hz.
    Seat              Peak m/s²       RMS mm/s  Peak mm  KB max  Of limit  Worst pace  Worst walk
    Sofa          1.528 > 1.500  8.634 > 6.000    0.385   8.493      144%      2.0 Hz  two to the balcony
    Dining table  1.728 > 1.500  6.884 > 6.000    0.533   7.419      116%      2.0 Hz  two to the balcony

    The worst seat's share of its limit, at each pace
    Pace, Hz         2.0
    as designed     138%
    460 mm centres  144%

    Option          Cost, €  First mode  Of limit  Troublesome pace  Worst seat    Result
    as designed        0.00     10.6 Hz      138%            2.0 Hz  Dining table  fails
    460 mm centres   190.00     11.5 Hz      144%            2.0 Hz  Sofa          fails

    Nothing passes. The closest is "as designed", at 138% of a limit.
    """
  expect refusal_of(Job { ..job, improvements: [centres(600, 90)] })
    == `improvement "600 mm centres" changes nothing`
}
