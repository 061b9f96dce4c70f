// Finds where a floor sinks most under a steady 1 kN on that place alone.

import ./comfort { Figure, rounded_up }
import ./floor { Floor }
import ./modes { Modes }
import ./plan { Point }

const load_n = 1000.0

fn places_on(floor: Floor) -> List<Point> {
  joists = floor.joist_lines()
  var places = List<Point>()
  for span in floor.spans() {
    for tenth in 1..10 {
      x_mm = span.x_from + (span.x_to - span.x_from) * tenth / 10
      places += joists.map(y_mm => Point { x_mm, y_mm })
    }
  }

  places.filter(place => not floor.openings.any(opening => opening.area().surrounds(place)))
}

pub data Sag { mm: Figure, at: Point }

// Returns the sag at each place that counts, or none if any is out of all range.
fn sags_of(floor: Floor, modes: Modes) -> List<Sag>? {
  places = places_on(floor)
  var sags = List<Sag>()
  for i, metres_per_n in modes.flexibilities_at(places) {
    sags.push(Sag { mm: try rounded_up(1000.0 * load_n * metres_per_n), at: places[i] })
  }

  sags
}

// A tie goes to the smallest x, and then y. `modes` have to be the floor's own.
pub fn largest(floor: Floor, modes: Modes) -> Sag? {
  sags = try sags_of(floor, modes)
  sags.min_by(sag => (-sag.mm.units, sag.at.x_mm, sag.at.y_mm))
    else panic("no opening cuts the outermost joists")
}
