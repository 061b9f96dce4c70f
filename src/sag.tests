import ./answers { report_on }
import ./beams { bare_frame }
import ./comfort { Limits }
import ./floor { Bracing, Sides }
import ./floor_limits { FloorLimits }
import ./grid { Grid }
import ./houses { across, joists_260, living_room }
import ./job { Job, Seat }
import ./samples { Sketches, example_floor, room, sketched_floor, struts }

fn largest_on(floor: Floor, cutoff_hz: F64 = 30) -> Sag {
  largest(floor, Modes.of(floor, cutoff_hz)) else panic("it's in range")
}

// P L³ / 48 EI is 2.2727 mm. The first mode alone would give 2.240.
test "a joist sags as the beam tables say, however few modes are retained" {
  expect largest_on(bare_frame(600), each(1.0, 80.0, 1000.0))
    == Sag { mm: 2.273, at: Point { x_mm: 2000, y_mm: 0 } }
}

// 23 P L³ / 1536 EI is 1.6335 mm, in the middle of both spans of both joists.
test "a tie between sags goes to the smallest x, and then the smallest y" {
  expect largest_on(Floor { ..bare_frame(600), spans_mm: [4000, 4000] })
    == Sag { mm: 1.634, at: Point { x_mm: 2000, y_mm: 0 } }
}

test "sags are rounded before they're compared" {
  expect largest_on(Floor { ..bare_frame(600), spans_mm: [250] })
    == Sag { mm: 0.001, at: Point { x_mm: 25, y_mm: 0 } }
}

test "places are at the tenth points, rounded down, and on an opening's edge but not inside it" {
  opening = Opening { x_mm: 201, y_mm: 0, length_mm: 303, width_mm: 1200 }
  places = places_on(Floor { ..room(), spans_mm: [1009], width_mm: 1200, openings: [opening] })
  whole: List<Int> = [100, 201, 302, 403, 504, 605, 706, 807, 908]
  for (y, xs) in [(0, whole), (600, whole[..2] + whole[4..]), (1200, whole)] {
    expect Set.of(places.filter(place => place.y_mm == y).map(place => Int(place.x_mm)))
      == Set.of(xs)
  }
}

// Goes along the floor a millimetre at a time, so the places are in order of x and then y.
fn plain_places(floor: Floor) -> List<Point> {
  var tenths = List<Int>(), wall = 0, places = List<Point>()
  for span in floor.spans_mm {
    for tenth in 1..=9 { tenths.push((10 * wall + tenth * span) / 10) }
    wall += span
  }

  lines = floor.setting_out_lines()
  for x_mm in 0..=wall {
    ending = floor.openings.filter(opening => x_mm == opening.x_mm or x_mm == opening.area().x_to)
    if ending.is_empty() and not tenths.has(x_mm) { continue }
    cut = floor.openings.filter(opening => 0 < x_mm - opening.x_mm < opening.length_mm)
    for y_mm in lines {
      if cut.any(opening => 0 < y_mm - opening.y_mm < opening.width_mm) { continue }
      if tenths.has(x_mm) or ending.any(opening => 0 <= y_mm - opening.y_mm <= opening.width_mm) {
        places.push(Point { x_mm, y_mm })
      }
    }
  }

  places
}

// A plain version, which loads each place in turn, solves the whole grid and reads it as a seat.
fn expect_plain_sags(floor: Floor) {
  grid = Grid(floor, 30)
  stiffness = grid.structure(floor).stiffness.factored()
  units = List.filled_by(
    grid.unknowns,
    unknown => List.filled_by(grid.unknowns, i => if i == unknown { 1.0 } else { 0.0 }),
  )

  modes = Modes.of(floor, 30)
  sags = sags_of(floor, modes) else panic("they're in range")
  places = plain_places(floor)
  var worst = Sag { mm: 0, at: places[0] }
  for at in places {
    load = units.map(unit => 1000.0 * grid.sinking_at(Spot.at(at), unit))
    microns = 1e6 * grid.sinking_at(Spot.at(at), stiffness.solve(load))
    found = sags.first_where(sag => sag.at == at) else panic("a place is missed")
    expect F64(found.mm.units) == microns.ceil()
    if found.mm > worst.mm { worst = found }
  }

  expect sags.all(sag => places.has(sag.at)) and largest(floor, modes) == worst
}

type Row = Int where 0 <= it <= 4500
type Extra = Int where 0 <= it <= 99

test "each place sags as a plain version says, and the largest is the floor's" (
  sketches: Sketches,
  sides: Sides,
  row: Row?,
  extra_mm: Extra,
) {
  var floor = Floor { ..sketched_floor(sketches), sides, width_mm: 2000 }
  floor.spans_mm[2] += extra_mm
  if row is some(x) { floor.bracing = Bracing { ..struts(), rows_x_mm: [x] } }
  expect_plain_sags(floor)
}

test "a wide floor, whose nodes are numbered along the joists, sags as the plain version says" {
  expect_plain_sags(Floor { ..room(), width_mm: 9000 })
}

test "a floor with places on a wall, in a very short span, sags as the plain version says" {
  expect_plain_sags(Floor { ..room(), spans_mm: [3, 4000, 1] })
}

test "the largest sag can be on an opening's edge, in a span where nobody sits or walks" {
  stairs = Opening { x_mm: 6561, y_mm: 500, length_mm: 1842, width_mm: 3300 }
  job = Job {
    floor: Floor { ..example_floor([3800, 4603], 4400), openings: [stairs] },
    seats: [Seat { name: "Sofa", x_mm: 1900, y_mm: 2400 }],
    walks: [across(75, [(2500, 300), (2500, 4100)])],
    paces_hz: [2.0],
    limits: Limits { rms_velocity_mm_s: 15 },
    floor_limits: FloorLimits { max_sag_1kn_mm: 0.9 },
    improvements: [joists_260()],
    modes_up_to_hz: 50,
  }

  expect report_on(job) == """
    as designed: fails
    9 joists, at most 600 mm apart. 13 modes retained, up to 48.3 Hz.
    First mode: 10.524 Hz. Sag under 1 kN: 0.971 > 0.900 mm, at x = 6561, y = 2150 mm.
    Seat  Peak m/s²        RMS mm/s  Peak mm  KB max  Of limit  Worst pace  Worst walk
    Sofa      1.871  4.918 ≤ 15.000    0.407   6.468       33%      2.0 Hz  across

    260 mm joists: passes
    9 joists, at most 600 mm apart. 11 modes retained, up to 48.9 Hz.
    First mode: 12.849 Hz. Sag under 1 kN: 0.607 ≤ 0.900 mm, at x = 6561, y = 2150 mm.
    Seat  Peak m/s²        RMS mm/s  Peak mm  KB max  Of limit  Worst pace  Worst walk
    Sofa      1.629  2.807 ≤ 15.000    0.247   3.973       19%      2.0 Hz  across

    The worst seat's share of its limit, at each pace
    Pace, Hz       2.0
    as designed    33%
    260 mm joists  19%

    Option         Cost, €  First mode  Of limit  Troublesome pace  Worst seat  Governed by  Result
    as designed       0.00     10.5 Hz      108%            2.0 Hz  Sofa        sag          fails
    260 mm joists   340.00     12.8 Hz       68%            2.0 Hz  Sofa        sag          passes

    The cheapest improvement that passes is "260 mm joists", for 340.00 €.
    """
}

test "a header's sag counts, though it's at no tenth point" {
  whole = living_room()
  stairs = Opening { x_mm: 1310, y_mm: 1300, length_mm: 1000, width_mm: 3000 }
  job = Job {
    floor: Floor { ..whole.floor, openings: [stairs] },
    seats: [whole.seats[2]],
    walks: [whole.walks[0]],
    paces_hz: [2.0],
    limits: Limits { kb_max: 15 },
    floor_limits: FloorLimits { max_sag_1kn_mm: 1.1 },
  }

  expect report_on(job) == """
    as designed: fails
    12 joists, at most 600 mm apart. 18 modes retained, up to 67.8 Hz.
    First mode: 8.647 Hz. Sag under 1 kN: 1.139 > 1.100 mm, at x = 2310, y = 2500 mm.
    Seat     Peak m/s²  RMS mm/s  Peak mm          KB max  Of limit  Worst pace  Worst walk
    Teacups      1.219     2.838    0.377  2.881 ≤ 15.000       20%      2.0 Hz  stairs to kitchen

    The worst seat's share of its limit, at each pace
    Pace, Hz     2.0
    as designed  20%

    Option       Cost, €  First mode  Of limit  Troublesome pace  Worst seat  Governed by  Result
    as designed     0.00      8.6 Hz      104%            2.0 Hz  Teacups     sag          fails

    Nothing passes. The closest is "as designed", at 104% of a limit.
    """
}
