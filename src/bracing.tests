// Rows of bracing: which are refused, which count as a change, and which get the same figures.
// What a strut adds to the grid is in grid.tests.

import ./answers { check_after, refusal_of }
import ./beams { beam_job }
import ./floor { Bracing, Floor, Opening }
import ./floor_limits { FloorLimits }
import ./houses { centres, living_room }
import ./improvement { Improvement }
import ./job { Job }
import ./layout { Position }
import ./samples { joists_of_depth, room, small_job, struts, treading_at }
import ./study { Outcome }

fn check_rows(rows_x_mm: [Position]) {
  Floor { ..room(), bracing: Bracing { ..struts(), rows_x_mm } }.check()
}

test "each row of bracing is on the floor, and listed once" {
  expect check_rows([3000, 1000]) succeeds
  expect check_rows([0, 4000]) succeeds
  expect check_rows([4001]) fails :bracing_outside(4001)
  expect check_rows([2000, 1000, 2000]) fails :bracing_repeats(2000)
}

test "an improvement's bracing takes the place of the floor's" {
  bracing = Bracing { ..struts(), rows_x_mm: [1000, 3000] }
  improvement = Improvement { name: "a", cost_eur: 1, bracing }
  expect improvement.applied_to(Floor { ..room(), bracing: struts() })
    == Floor { ..room(), bracing }
}

type Row = Int where 1 <= it <= 3
type Rows = List<Row> where it.size <= 4

fn struts_at(metres: Set<Row>) -> Bracing {
  Bracing { ..struts(), rows_x_mm: metres.keys().map(x => Position(1000 * x)) }
}

test "bracing is a change just if it has other rows, or other struts in some row" (
  designed: Rows?,
  listed: Rows,
  is_thicker: Bool,
) {
  (before, after) = (Set.of(designed else []), Set.of(listed))
  found = check_after((edit job) => {
    if designed is not none { job.floor.bracing = struts_at(before) }
    bracing = Bracing { ..struts_at(after), width_mm: if is_thicker { 50 } else { 40 } }
    job.improvements = [Improvement { name: "a", cost_eur: 1, bracing }]
  })

  is_change = before != after or (is_thicker and not listed.is_empty())
  expect found == if is_change { "accepted" } else { `improvement "a" changes nothing` }
}

test "the same rows of bracing in another order aren't a change" {
  found = check_after((edit job) => {
    job.floor.bracing = Bracing { ..struts(), rows_x_mm: [1500, 3100] }
    bracing = Bracing { ..struts(), rows_x_mm: [3100, 1500] }
    job.improvements = [Improvement { name: "a", cost_eur: 1, bracing }]
  })

  expect found == `improvement "a" changes nothing`
}

test "bracing with no rows isn't an improvement on no bracing" {
  bracing = Bracing { ..struts(), rows_x_mm: [] }
  job = Job {
    ..living_room(),
    improvements: [Improvement { ..centres(600, 90), name: "no rows", bracing }],
  }

  expect refusal_of(job) == `improvement "no rows" changes nothing`
}

test "options whose bracing differs only in how it's written get the same figures" {
  (first, second) = each<(Bracing, Bracing?)>(
    (Bracing { ..struts(), rows_x_mm: [] }, none),
    (
      Bracing { ..struts(), rows_x_mm: [1500, 3100, 700] },
      Bracing { ..struts(), rows_x_mm: [3100, 700, 1500] },
    ),
  )

  improvements: List<Improvement> = [
    Improvement { ..joists_of_depth("first", 1, 240), bracing: first },
    Improvement { ..joists_of_depth("second", 1, 240), bracing: second },
  ]

  outcomes = study.run(Job {
    ..small_job(),
    improvements,
    floor_limits: FloorLimits { max_sag_1kn_mm: 1 },
  }).outcomes

  expect outcomes[1] == Outcome { ..outcomes[2], option: outcomes[1].option }
}

// The stairs take the floor's whole width from x = 1,200 to 2,200 mm, so a row there has no struts.
fn expect_same_struts_same_figures(designed: [Position], listed: [List<Position>]) {
  well = Opening { x_mm: 1200, y_mm: 0, length_mm: 1000, width_mm: 600 }
  var job = beam_job()
  job.floor = Floor {
    ..job.floor,
    openings: [well],
    bracing: Bracing { ..struts(), rows_x_mm: designed },
  }

  job.seats[0].x_mm = 2800
  job.walks[0].walkers[0] = treading_at(2800, 100)
  for i, rows_x_mm in listed {
    bracing = Bracing { ..struts(), rows_x_mm }
    job.improvements.push(Improvement { name: "{i}", cost_eur: 1, bracing })
  }

  built = ([copy designed] + listed).map(rows => Set.of(rows.filter(x => not (1200 < x < 2200))))
  outcomes = study.run(job).outcomes
  for i, one in outcomes {
    for j, other in outcomes {
      expect (one.motions == other.motions and one.modes_hz == other.modes_hz)
        == (built[i] == built[j])
    }
  }
}

test "a row of bracing that lies wholly in a stairwell changes no figure" {
  expect_same_struts_same_figures([], [[1500]])
}

type Place = Int where 0 <= it <= 4

test "options get the same figures just if they have the same struts" (
  designed: Set<Place>,
  first: Set<Place>,
  second: Set<Place>,
) {
  xs: [Position] = [700, 1200, 1201, 1500, 2200]
  rows = [designed, first, second].map(drawn => drawn.keys().map(place => xs[place]))

  // The extra rows keep each improvement from being refused as listing the design's own.
  expect_same_struts_same_figures(rows[0], [rows[1] + [1300], rows[2] + [2100]])
}
