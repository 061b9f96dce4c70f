fn is_clear(x1: Position, y1: Position, x2: Position, y2: Position) -> Bool {
  stairs = Area { x_from: 1000, x_to: 3000, y_from: 1000, y_to: 2000 }
  stairs.is_clear_of(Point { x_mm: x1, y_mm: y1 }, Point { x_mm: x2, y_mm: y2 })
}

test is_clear {
  0, 1500, 4000, 1500    => false  // straight across, with both ends outside
  0, 1500, 999, 1500     => true   // stops just short
  0, 1000, 4000, 1000    => false  // along an edge
  0, 2000, 2000, 0       => false  // through a corner
  0, 1999, 1999, 0       => true   // just past that corner
  1500, 1500, 1600, 1600 => false  // wholly inside
  500, 500, 500, 500     => true   // no length
}

type Few = Int where 0 <= it <= 5

// On this small plan, a line can only reach an edge after a whole number of sixtieths of the way.
test "a line is clear of an area just if small steps along it never touch that" (
  x1: Few,
  y1: Few,
  x2: Few,
  y2: Few,
) {
  is_touched = List.filled_by(61, i => i).any(part => {
    x = x1 * 60 + (x2 - x1) * part
    y = y1 * 60 + (y2 - y1) * part
    60 <= x <= 180 and 60 <= y <= 120
  })

  expect is_clear(x1 * 1000, y1 * 1000, x2 * 1000, y2 * 1000) == not is_touched
}

// An area encloses a part just if it has both the part's corners, and its middle is off the edges.
test "an area encloses a point, a line or a cell that's in it, unless that lies along an edge" {
  xs = (each(0..=5), each(0..=5))
  ys = (each(1..=5), each(1..=5))
  area = Area { x_from: 1, x_to: 4, y_from: 2, y_to: 4 }
  (x_from, x_to) = (min(xs.0, xs.1), max(xs.0, xs.1))
  (y_from, y_to) = (min(ys.0, ys.1), max(ys.0, ys.1))
  has_corners =
    area.has(Point { x_mm: x_from, y_mm: y_from }) and area.has(Point { x_mm: x_to, y_mm: y_to })
  expect area.encloses(Area { x_from, x_to, y_from, y_to })
    == (has_corners and 2 < x_from + x_to < 8 and 4 < y_from + y_to < 8)
}
