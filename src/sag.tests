import ./beams { bare_frame }
import ./floor { Bracing, Sides }
import ./grid { Grid }
import ./samples { Sketches, room, sketched_floor, struts }

fn largest_on(floor: Floor, cutoff_hz: F64 = 30) -> Sag {
  largest(floor, Modes.of(floor, cutoff_hz)) else panic("it's in range")
}

// P L³ / 48 EI is 2.2727 mm. The first mode alone would give 2.240.
test "a joist sags as the beam tables say, however few modes are retained" {
  expect largest_on(bare_frame(600), each(1.0, 80.0, 1000.0))
    == Sag { mm: 2.273, at: Point { x_mm: 2000, y_mm: 0 } }
}

// 23 P L³ / 1536 EI is 1.6335 mm, in the middle of both spans of both joists.
test "a tie goes to the smallest x, and then the smallest y" {
  expect largest_on(Floor { ..bare_frame(600), spans_mm: [4000, 4000] })
    == Sag { mm: 1.634, at: Point { x_mm: 2000, y_mm: 0 } }
}

test "sags are rounded before they're compared" {
  expect largest_on(Floor { ..bare_frame(600), spans_mm: [250] })
    == Sag { mm: 0.001, at: Point { x_mm: 25, y_mm: 0 } }
}

test "places are at the tenth points, rounded down, and on an opening's edge but not inside it" {
  opening = Opening { x_mm: 201, y_mm: 0, length_mm: 303, width_mm: 1200 }
  places = places_on(Floor { ..room(), spans_mm: [1009], width_mm: 1200, openings: [opening] })
  whole: List<Int> = [100, 201, 302, 403, 504, 605, 706, 807, 908]
  for (y, xs) in [(0, whole), (600, whole[..2] + whole[4..]), (1200, whole)] {
    expect Set.of(places.filter(place => place.y_mm == y).map(place => Int(place.x_mm)))
      == Set.of(xs)
  }
}

// Goes along the floor a millimetre at a time, so the places are in order of x and then y.
fn plain_places(floor: Floor) -> List<Point> {
  var tenths = List<Int>(), wall = 0, places = List<Point>()
  for span in floor.spans_mm {
    for tenth in 1..=9 { tenths.push((10 * wall + tenth * span) / 10) }
    wall += span
  }

  lines = floor.setting_out_lines()
  for x_mm in 0..=wall {
    ending = floor.openings.filter(opening => x_mm == opening.x_mm or x_mm == opening.area().x_to)
    if ending.is_empty() and not tenths.has(x_mm) { continue }
    cut = floor.openings.filter(opening => 0 < x_mm - opening.x_mm < opening.length_mm)
    for y_mm in lines {
      if cut.any(opening => 0 < y_mm - opening.y_mm < opening.width_mm) { continue }
      if tenths.has(x_mm) or ending.any(opening => 0 <= y_mm - opening.y_mm <= opening.width_mm) {
        places.push(Point { x_mm, y_mm })
      }
    }
  }

  places
}

// A plain version, which loads each place in turn, solves the whole grid and reads it as a seat.
fn expect_plain_sags(floor: Floor) {
  grid = Grid(floor, 30)
  stiffness = grid.structure(floor).stiffness.factored()
  units = List.filled_by(
    grid.unknowns,
    unknown => List.filled_by(grid.unknowns, i => if i == unknown { 1.0 } else { 0.0 }),
  )

  modes = Modes.of(floor, 30)
  sags = sags_of(floor, modes) else panic("they're in range")
  places = plain_places(floor)
  var worst = Sag { mm: 0, at: places[0] }
  for at in places {
    load = units.map(unit => 1000.0 * grid.sinking_at(Spot.at(at), unit))
    microns = 1e6 * grid.sinking_at(Spot.at(at), stiffness.solve(load))
    found = sags.first_where(sag => sag.at == at) else panic("a place is missed")
    expect F64(found.mm.units) == microns.ceil()
    if found.mm > worst.mm { worst = found }
  }

  expect sags.all(sag => places.has(sag.at)) and largest(floor, modes) == worst
}

type Row = Int where 0 <= it <= 4500
type Extra = Int where 0 <= it <= 99

test "each place sags as a plain version says, and the largest is the floor's" (
  sketches: Sketches,
  sides: Sides,
  row: Row?,
  extra_mm: Extra,
) {
  var floor = Floor { ..sketched_floor(sketches), sides, width_mm: 2000 }
  floor.spans_mm[2] += extra_mm
  if row is some(x) { floor.bracing = Bracing { ..struts(), rows_x_mm: [x] } }
  expect_plain_sags(floor)
}

test "so does a wide floor, whose nodes are numbered along the joists" {
  expect_plain_sags(Floor { ..room(), width_mm: 9000 })
}

test "and one with a span so short that some of its places are on a wall" {
  expect_plain_sags(Floor { ..room(), spans_mm: [3, 4000, 1] })
}
