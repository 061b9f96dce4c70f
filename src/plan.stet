// Geometry on the floor plan. It is exact, so rounding never decides whether a route is refused.

import ./layout { Position }

// x runs along the joists and y across them.
pub data Point { x_mm: Position, y_mm: Position }

// A rectangle that includes its edges. It may be as thin as a line, or as small as a point.
pub data Area { x_from: Position, x_to: Position, y_from: Position, y_to: Position }

pub fn Area.at(point: Point) -> Area {
  Area { x_from: point.x_mm, x_to: point.x_mm, y_from: point.y_mm, y_to: point.y_mm }
}

pub fn Area.along_joist(y: Position, x_from: Position, x_to: Position) -> Area {
  Area { x_from, x_to, y_from: y, y_to: y }
}

pub fn Area.across_joists(x: Position, y_from: Position, y_to: Position) -> Area {
  Area { x_from: x, x_to: x, y_from, y_to }
}

pub fn Area.has(self, point: Point) -> Bool {
  @x_from <= point.x_mm <= @x_to and @y_from <= point.y_mm <= @y_to
}

// Says whether `from` to `to` is between `low` and `high`, and isn't just one of those two points.
fn lies_between(from: Position, to: Position, low: Position, high: Position) -> Bool {
  low <= from and to <= high and low < to and from < high
}

// Says whether all of `part` is in the area. It may reach an edge, but not just lie along one.
pub fn Area.encloses(self, part: Area) -> Bool {
  lies_between(part.x_from, part.x_to, @x_from, @x_to)
    and lies_between(part.y_from, part.y_to, @y_from, @y_to)
}

pub fn Area.meets(self, other: Area) -> Bool {
  @x_from <= other.x_to
    and other.x_from <= @x_to
    and @y_from <= other.y_to
    and other.y_from <= @y_to
}

// The sign says which side of the line through `from` and `to` the position is on.
fn side(from: Point, to: Point, x: Position, y: Position) -> Int {
  (to.x_mm - from.x_mm) * (y - from.y_mm) - (to.y_mm - from.y_mm) * (x - from.x_mm)
}

// Returns true if no part of the straight line from `from` to `to` is in the area or on its edge.
pub fn Area.is_clear_of(self, from: Point, to: Point) -> Bool {
  bounds = Area {
    x_from: min(from.x_mm, to.x_mm),
    x_to: max(from.x_mm, to.x_mm),
    y_from: min(from.y_mm, to.y_mm),
    y_to: max(from.y_mm, to.y_mm),
  }

  if not @meets(bounds) { return true }

  // Otherwise, the line misses only if all four corners are on one side of it.
  a = side(from, to, @x_from, @y_from)
  b = side(from, to, @x_from, @y_to)
  c = side(from, to, @x_to, @y_from)
  d = side(from, to, @x_to, @y_to)
  (a > 0 and b > 0 and c > 0 and d > 0) or (a < 0 and b < 0 and c < 0 and d < 0)
}

// Says whether someone is in the area after going `part / whole` of the way from `from` to `to`.
pub spec fn is_inside_after(area: Area, from: Point, to: Point, part: Int, whole: Int) -> Bool {
  x = from.x_mm * whole + (to.x_mm - from.x_mm) * part
  y = from.y_mm * whole + (to.y_mm - from.y_mm) * part
  area.x_from * whole <= x <= area.x_to * whole and area.y_from * whole <= y <= area.y_to * whole
}

// Someone who follows a clear line is never in the area, at any fraction of the way.
pub proof fn clear_line_never_enters(area: Area, from: Point, to: Point, part: Int, whole: Int) {
  require 0 <= part <= whole, whole > 0, area.is_clear_of(from, to)
  claim not is_inside_after(area, from, to, part, whole)
}

spec fn is_reached(area: Area, from: Point, to: Point, part: Int, whole: Int) -> Bool {
  0 <= part <= whole and whole > 0 and is_inside_after(area, from, to, part, whole)
}

// The part and the whole of the way at which one coordinate first comes between `low` and `high`.
spec fn entry(low: Int, high: Int, from: Int, to: Int) -> (Int, Int) {
  if from < low { return (low - from, to - from) }
  if from > high { (from - high, from - to) } else { (0, 1) }
}

// No line is turned down without cause: someone who follows one that isn't clear reaches the area.
pub proof fn blocked_line_enters(area: Area, from: Point, to: Point) {
  require area.x_from <= area.x_to, area.y_from <= area.y_to, not area.is_clear_of(from, to)
  claim any part: Int, whole: Int { is_reached(area, from, to, part, whole) }

  // They are inside once the later of x and y has come into range.
  x = entry(area.x_from, area.x_to, from.x_mm, to.x_mm)
  y = entry(area.y_from, area.y_to, from.y_mm, to.y_mm)
  prove 0 <= x.0 <= x.1 and x.1 > 0 and 0 <= y.0 <= y.1 and y.1 > 0
  if x.0 * y.1 >= y.0 * x.1 {
    prove is_reached(area, from, to, x.0, x.1)
  } else {
    prove is_reached(area, from, to, y.0, y.1)
  }
}
