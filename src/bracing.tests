// Rows of bracing: which are refused, which count as a change, and which get the same figures.
// What a strut adds to the grid is in grid.tests.

import ./answers { check_after, refusal_of, report_on }
import ./beams { beam_job }
import ./comfort { Limits }
import ./floor { Bracing, Floor, Opening }
import ./floor_limits { FloorLimits }
import ./gait { Walker }
import ./houses { across, centres, joists_260, living_room, stair_hall }
import ./improvement { Euros, Improvement }
import ./job { Job, Seat, Walk }
import ./layout { Position }
import ./samples {
  example_floor, joists_of_depth, room, small_job, struts, treading_at, walker_along,
}
import ./study { Outcome }

fn check_rows(rows_x_mm: [Position]) {
  Floor { ..room(), bracing: Bracing { ..struts(), rows_x_mm } }.check()
}

test "each row of bracing is on the floor, and listed once" {
  expect check_rows([3000, 1000]) succeeds
  expect check_rows([0, 4000]) succeeds
  expect check_rows([4001]) fails :bracing_outside(4001)
  expect check_rows([2000, 1000, 2000]) fails :bracing_repeats(2000)
}

test "an improvement's bracing takes the place of the floor's" {
  bracing = Bracing { ..struts(), rows_x_mm: [1000, 3000] }
  improvement = Improvement { name: "a", cost_eur: 1, bracing }
  expect improvement.applied_to(Floor { ..room(), bracing: struts() })
    == Floor { ..room(), bracing }
}

type Row = Int where 1 <= it <= 3
type Rows = List<Row> where it.size <= 4

fn struts_at(metres: Set<Row>) -> Bracing {
  Bracing { ..struts(), rows_x_mm: metres.keys().map(x => Position(1000 * x)) }
}

test "bracing is a change just if it has other rows, or other struts in some row" (
  designed: Rows?,
  listed: Rows,
  is_thicker: Bool,
) {
  (before, after) = (Set.of(designed else []), Set.of(listed))
  found = check_after((edit job) => {
    if designed is not none { job.floor.bracing = struts_at(before) }
    bracing = Bracing { ..struts_at(after), width_mm: if is_thicker { 50 } else { 40 } }
    job.improvements = [Improvement { name: "a", cost_eur: 1, bracing }]
  })

  is_change = before != after or (is_thicker and not listed.is_empty())
  expect found == if is_change { "accepted" } else { `improvement "a" changes nothing` }
}

test "the same rows of bracing in another order aren't a change" {
  found = check_after((edit job) => {
    job.floor.bracing = Bracing { ..struts(), rows_x_mm: [1500, 3100] }
    bracing = Bracing { ..struts(), rows_x_mm: [3100, 1500] }
    job.improvements = [Improvement { name: "a", cost_eur: 1, bracing }]
  })

  expect found == `improvement "a" changes nothing`
}

test "bracing with no rows isn't an improvement on no bracing" {
  bracing = Bracing { ..struts(), rows_x_mm: [] }
  job = Job {
    ..living_room(),
    improvements: [Improvement { ..centres(600, 90), name: "no rows", bracing }],
  }

  expect refusal_of(job) == `improvement "no rows" changes nothing`
}

test "options whose bracing differs only in how it's written get the same figures" {
  (first, second) = each<(Bracing, Bracing?)>(
    (Bracing { ..struts(), rows_x_mm: [] }, none),
    (
      Bracing { ..struts(), rows_x_mm: [1500, 3100, 700] },
      Bracing { ..struts(), rows_x_mm: [3100, 700, 1500] },
    ),
  )

  improvements: List<Improvement> = [
    Improvement { ..joists_of_depth("first", 1, 240), bracing: first },
    Improvement { ..joists_of_depth("second", 1, 240), bracing: second },
  ]

  outcomes = study.run(Job {
    ..small_job(),
    improvements,
    floor_limits: FloorLimits { max_sag_1kn_mm: 1 },
  }).outcomes

  expect outcomes[1] == Outcome { ..outcomes[2], option: outcomes[1].option }
}

// The stairs take the floor's whole width from x = 1,200 to 2,200 mm, so a row there has no struts.
fn expect_same_struts_same_figures(designed: [Position], listed: [List<Position>]) {
  well = Opening { x_mm: 1200, y_mm: 0, length_mm: 1000, width_mm: 600 }
  var job = beam_job()
  job.floor = Floor {
    ..job.floor,
    openings: [well],
    bracing: Bracing { ..struts(), rows_x_mm: designed },
  }

  job.seats[0].x_mm = 2800
  job.walks[0].walkers[0] = treading_at(2800, 100)
  for i, rows_x_mm in listed {
    bracing = Bracing { ..struts(), rows_x_mm }
    job.improvements.push(Improvement { name: "{i}", cost_eur: 1, bracing })
  }

  built = ([copy designed] + listed).map(rows => Set.of(rows.filter(x => not (1200 < x < 2200))))
  outcomes = study.run(job).outcomes
  for i, one in outcomes {
    for j, other in outcomes {
      expect (one.motions == other.motions and one.modes_hz == other.modes_hz)
        == (built[i] == built[j])
    }
  }
}

test "a row of bracing that lies wholly in a stairwell changes no figure" {
  expect_same_struts_same_figures([], [[1500]])
}

type Place = Int where 0 <= it <= 4

test "options get the same figures just if they have the same struts" (
  designed: Set<Place>,
  first: Set<Place>,
  second: Set<Place>,
) {
  xs: [Position] = [700, 1200, 1201, 1500, 2200]
  rows = [designed, first, second].map(drawn => drawn.keys().map(place => xs[place]))

  // The extra rows keep each improvement from being refused as listing the design's own.
  expect_same_struts_same_figures(rows[0], [rows[1] + [1300], rows[2] + [2100]])
}

fn rows_at(name: Str, cost_eur: Euros, rows_x_mm: [Position]) -> Improvement {
  Improvement { name, cost_eur, bracing: Bracing { ..struts(), rows_x_mm } }
}

test "bracing whose only new row is in a stairwell is accepted, and gets the figures without it" {
  job = Job {
    floor: stair_hall().floor,
    seats: [Seat { name: "Bench", x_mm: 4500, y_mm: 1000 }],
    walks: [across(75, [(4200, 250), (4200, 1750)])],
    paces_hz: [2.0],
    limits: Limits { kb_max: 3 },
    improvements: [
      rows_at("a row in the stairwell", 140, [1500]),
      rows_at("a row under the bench", 140, [4500]),
      rows_at("both rows", 280, [4500, 1500]),
    ],
  }

  expect report_on(job) == """
    as designed: fails
    5 joists, at most 500 mm apart. 5 modes retained, up to 76.8 Hz.
    Seat   Peak m/s²  RMS mm/s  Peak mm         KB max  Of limit  Worst pace  Worst walk
    Bench      3.159     4.036    0.240  6.489 > 3.000      217%      2.0 Hz  across

    a row in the stairwell: fails
    5 joists, at most 500 mm apart. 5 modes retained, up to 76.8 Hz.
    Seat   Peak m/s²  RMS mm/s  Peak mm         KB max  Of limit  Worst pace  Worst walk
    Bench      3.159     4.036    0.240  6.489 > 3.000      217%      2.0 Hz  across

    a row under the bench: fails
    5 joists, at most 500 mm apart. 5 modes retained, up to 77.1 Hz.
    Seat   Peak m/s²  RMS mm/s  Peak mm         KB max  Of limit  Worst pace  Worst walk
    Bench      3.323     3.876    0.226  6.210 > 3.000      207%      2.0 Hz  across

    both rows: fails
    5 joists, at most 500 mm apart. 5 modes retained, up to 77.1 Hz.
    Seat   Peak m/s²  RMS mm/s  Peak mm         KB max  Of limit  Worst pace  Worst walk
    Bench      3.323     3.876    0.226  6.210 > 3.000      207%      2.0 Hz  across

    The worst seat's share of its limit, at each pace
    Pace, Hz                 2.0
    as designed             217%
    a row in the stairwell  217%
    a row under the bench   207%
    both rows               207%

    Option                  Cost, €  First mode  Of limit  Troublesome pace  Worst seat  Result
    as designed                0.00     29.2 Hz      217%            2.0 Hz  Bench       fails
    a row in the stairwell   140.00     29.2 Hz      217%            2.0 Hz  Bench       fails
    a row under the bench    140.00     29.3 Hz      207%            2.0 Hz  Bench       fails
    both rows                280.00     29.3 Hz      207%            2.0 Hz  Bench       fails

    Nothing passes. The closest is "a row under the bench", at 207% of a limit.
    """
}

test "bracing with no rows takes the floor's own out" {
  walker = Walker { ..walker_along([(400, 1300), (4200, 1300)]), mass_kg: 77 }
  job = Job {
    floor: Floor {
      ..example_floor([4600], 3000),
      bracing: Bracing { ..struts(), rows_x_mm: [2300] },
    },
    seats: [Seat { name: "Sofa", x_mm: 2300, y_mm: 1700 }],
    walks: [Walk { name: "along", walkers: [walker] }],
    paces_hz: [2.0],
    limits: Limits { rms_velocity_mm_s: 7 },
    improvements: [
      Improvement { ..rows_at("260 mm joists, no bracing", 60, []), joist_depth_mm: 260 },
      Improvement { ..joists_260(), cost_eur: 200 },
    ],
  }

  expect report_on(job) == """
    as designed: fails
    6 joists, at most 600 mm apart. 8 modes retained, up to 49.7 Hz.
    Seat  Peak m/s²       RMS mm/s  Peak mm  KB max  Of limit  Worst pace  Worst walk
    Sofa      1.442  8.539 > 7.000    0.823   8.937      122%      2.0 Hz  along

    260 mm joists, no bracing: fails
    6 joists, at most 600 mm apart. 8 modes retained, up to 58.6 Hz.
    Seat  Peak m/s²       RMS mm/s  Peak mm  KB max  Of limit  Worst pace  Worst walk
    Sofa      2.411  8.578 > 7.000    0.607   9.630      123%      2.0 Hz  along

    260 mm joists: fails
    6 joists, at most 600 mm apart. 8 modes retained, up to 58.6 Hz.
    Seat  Peak m/s²       RMS mm/s  Peak mm  KB max  Of limit  Worst pace  Worst walk
    Sofa      2.064  8.588 > 7.000    0.574   9.495      123%      2.0 Hz  along

    The worst seat's share of its limit, at each pace
    Pace, Hz                    2.0
    as designed                122%
    260 mm joists, no bracing  123%
    260 mm joists              123%

    Option                     Cost, €  First mode  Of limit  Troublesome pace  Worst seat  Result
    as designed                   0.00     10.9 Hz      122%            2.0 Hz  Sofa        fails
    260 mm joists, no bracing    60.00     13.4 Hz      123%            2.0 Hz  Sofa        fails
    260 mm joists               200.00     13.5 Hz      123%            2.0 Hz  Sofa        fails

    Nothing passes. The closest is "as designed", at 122% of a limit.
    """
}
