// Finds where a floor sinks most under a steady 1 kN on that place alone.

import ./comfort { Figure, rounded_up }
import ./floor { Floor, Opening, Span }
import ./gait { Spot }
import ./layout { Position }
import ./modes { Modes }
import ./plan { Area, Point }

const load_n = 1000.0

// Says that a place is on a joist, at an inner tenth point of a span or on a header, and not inside
// an opening.
spec fn counts(floor: Floor, place: Point) -> Bool {
  opaque
  floor.setting_out_lines().has(place.y_mm)
    and ((any span in floor.spans() { is_tenth_point(span, place.x_mm) })
      or any opening in floor.openings { is_on_header(opening, place) })
    and not is_in_opening(floor, place)
}

spec fn is_tenth_point(span: Span, x: Int) -> Bool {
  opaque
  any tenth in 1..10 { x == span.x_from + (span.x_to - span.x_from) * tenth / 10 }
}

spec fn is_on_header(opening: Opening, place: Point) -> Bool {
  opaque
  (place.x_mm == opening.x_mm or place.x_mm == opening.x_mm + opening.length_mm)
    and 0 <= place.y_mm - opening.y_mm <= opening.width_mm
}

spec fn is_in_opening(floor: Floor, place: Point) -> Bool {
  any opening in floor.openings {
    0 < place.x_mm - opening.x_mm < opening.length_mm
      and 0 < place.y_mm - opening.y_mm < opening.width_mm
  }
}

fn tenth_points(span: Span) -> List<Position> {
  claim every x: Position { result.has(x) == is_tenth_point(span, x) }

  List.filled_by(9, i => span.x_from + (span.x_to - span.x_from) * (i + 1) / 10)
}

fn crossings(xs: [Position], ys: [Position]) -> List<Point> {
  claim every place: Point {
    result.has(place) == (xs.has(place.x_mm) and ys.has(place.y_mm))
  }

  xs.flat_map(x_mm => ys.map(y_mm => Point { x_mm, y_mm }))
}

fn header_points(opening: Opening, joists: [Position]) -> List<Point> {
  claim every place: Point {
    result.has(place) == (joists.has(place.y_mm) and is_on_header(opening, place))
  }

  area = opening.area()
  crossings([area.x_from, area.x_to], joists.filter(y => area.y_from <= y <= area.y_to))
}

// A place comes twice if a header is at a tenth point.
fn places_on(floor: Floor) -> List<Point> {
  claim every place: Point { result.has(place) == counts(floor, place) }

  spans = floor.spans()
  xs = spans.flat_map(tenth_points)
  prove every x: Position {
    xs.has(x) == any span in spans { is_tenth_point(span, x) }
  }

  joists = floor.setting_out_lines()
  on_headers = floor.openings.flat_map(opening => header_points(opening, joists))
  prove every place: Point {
    on_headers.has(place)
      == (joists.has(place.y_mm) and any opening in floor.openings { is_on_header(opening, place) })
  }

  (crossings(xs, joists) + on_headers).filter(place => not floor.is_cut_away(Area.at(place)))
}

spec fn flexibility_at(modes: Modes, place: Point) -> F64 {
  modes.grid.flexibility_at(Spot.at(place), modes.stiffness.inverse_band())
}

// Returns how many metres each of these places on the joists sinks under one newton on it alone.
// That comes from the grid's whole stiffness, and not just the retained modes.
fn flexibilities_at(modes: Modes, places: [Point]) -> List<F64> {
  claim result.size == places.size
  claim every i, place in places { identical(result[i], flexibility_at(modes, place)) }

  inverse = modes.stiffness.inverse_band()
  places.map(place => modes.grid.flexibility_at(Spot.at(place), inverse))
}

pub data Sag { mm: Figure, at: Point }

// Says that `mm` is how far this place sinks under 1 kN, rounded up.
spec fn is_sag_at(modes: Modes, place: Point, mm: Figure) -> Bool {
  opaque
  rounded_up(1_000_000.0 * flexibility_at(modes, place)) == mm
}

// Returns the sag at each place that counts, or none if any is out of all range.
fn sags_of(floor: Floor, modes: Modes) -> List<Sag>? {
  claim if result is some(sags) {
    (every sag in sags { counts(floor, sag.at) and is_sag_at(modes, sag.at, sag.mm) })
      and every place: Point {
        if counts(floor, place) {
          any sag in sags { sag.at == place }
        }
      }
  }

  places = places_on(floor)
  var sags = List<Sag>()
  for i, metres_per_n in flexibilities_at(modes, places) {
    sags.push(Sag { mm: try rounded_up(1000.0 * load_n * metres_per_n), at: places[i] })
  }

  sags
}

// Says that `at` counts and sags by `mm`, and that no place that counts sags more.
pub spec fn is_largest(floor: Floor, modes: Modes, mm: Figure, at: Point) -> Bool {
  opaque
  counts(floor, at) and is_sag_at(modes, at, mm) and every place: Point {
    if counts(floor, place) {
      any other: Figure { is_sag_at(modes, place, other) and other <= mm }
    }
  }
}

// A tie goes to the smallest x, and then y. `modes` have to be the floor's own.
pub fn largest(floor: Floor, modes: Modes) -> Sag? {
  claim if result is some(sag) { is_largest(floor, modes, sag.mm, sag.at) }

  sags = try sags_of(floor, modes)
  sags.min_by(sag => (-sag.mm.units, sag.at.x_mm, sag.at.y_mm))
    else panic("no opening cuts the outermost joists")
}
