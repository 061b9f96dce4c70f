// A floor as the framer describes it, and where its walls and joists go.

import json { Json }
import ./layout { Position }
import ./plan { Area, Point }

// These ranges only keep the arithmetic finite. They take in every building material.
pub type Length = Position where it >= 1, "must be at least 1 mm"
pub type Modulus = F64 where 0 <= it <= 1e7, "must be 0 to 10,000,000"
pub type Stiffness = F64 where 1 <= it <= 1e7, "must be 1 to 10,000,000"
pub type Density = F64 where 1 <= it <= 1e5, "must be 1 to 100,000"
pub type AreaMass = F64 where 0 <= it <= 1e5, "must be 0 to 100,000"
pub type Damping = F64 where 0 <= it < 100, "must be at least 0 and under 100"

pub type SpanLength = Int
  where it >= 1, "must be at least 1 mm", it <= 15_000, "a span can't be over 15,000 mm"

pub type Spans = List<SpanLength>
  where not it.is_empty(), "needs at least one span",
    it.sum(span => F64(span)) <= 1e6, "can't add up to more than 1,000,000 mm"

pub data Joists is Json {
  width_mm: Length,
  depth_mm: Length,
  max_spacing_mm: Length,  // from centre to centre
  e_n_mm2: Stiffness,
  g_n_mm2: Stiffness,
  density_kg_m3: Density,
}

// Decking or a topping. It bends by itself, with no composite action with what's under it.
pub data Layer is Json {
  thickness_mm: Length,
  density_kg_m3: Density,
  e_n_mm2: Modulus,
  g_n_mm2: Modulus = 0,
}

pub type Decking = Layer where it.e_n_mm2 >= 1, "needs an e_n_mm2 of at least 1"

// Rows of crossed struts, each from the top of one joist to the bottom of the next.
pub data Bracing is Json {
  rows_x_mm: List<Position>,
  width_mm: Length,
  depth_mm: Length,
  e_n_mm2: Stiffness,
  density_kg_m3: Density,
  slip_n_mm: Stiffness,  // the stiffness of the fasteners at each end of a strut
}

pub type Plies = Int where 1 <= it <= 100

// A stair opening. A trimmer joist runs along each side, and a header carries the cut joists at
// each end.
pub data Opening is Json {
  x_mm: Position,
  y_mm: Position,
  length_mm: Length,
  width_mm: Length,
  plies: Plies = 1,  // how many joists, side by side, make up each trimmer and header
} where x_mm + length_mm <= 1_000_000 and y_mm + width_mm <= 1_000_000, "lies outside the floor"

pub fn Opening.area(self) -> Area {
  claim result.x_from == @x_mm and result.x_to - result.x_from == @length_mm
  claim result.y_from == @y_mm and result.y_to - result.y_from == @width_mm

  Area { x_from: @x_mm, x_to: @x_mm + @length_mm, y_from: @y_mm, y_to: @y_mm + @width_mm }
}

// Says whether an opening leaves nothing of this part of the floor. What lies along its edge stays,
// as its trimmers and headers do.
fn Opening.cuts_away(self, part: Area) -> Bool { @area().encloses(part) }

// Whether the two outermost joists rest on walls along their length.
pub type Sides = supported | free

pub data Floor is Json {
  spans_mm: Spans,
  width_mm: Length,
  sides: Sides,
  damping_percent: Damping,
  joists: Joists,
  decking: Decking,
  topping: Layer? = none,
  bracing: Bracing? = none,
  extra_mass_kg_m2: AreaMass = 0,
  openings: List<Opening> = [],
}

pub fn Floor.length_mm(self) -> Position { @spans_mm.sum() }

pub fn Floor.has(self, point: Point) -> Bool {
  point.x_mm <= @length_mm() and point.y_mm <= @width_mm
}

// Openings don't touch, so a part that no one of them cuts away has some floor left.
pub fn Floor.is_cut_away(self, part: Area) -> Bool {
  @openings.any(opening => opening.cuts_away(part))
}

// Returns the x of each wall that carries the joists.
pub fn Floor.walls(self) -> List<Position> {
  claim result.size == @spans_mm.size + 1 and result[0] == 0
  claim every i, span in @spans_mm { result[i + 1] == result[i] + span }

  List.filled_by(@spans_mm.size + 1, count => @spans_mm[..count].sum())
}

// The stretch of floor from one wall to the next.
pub data Span { x_from: Position, x_to: Position }

pub fn Floor.spans(self) -> List<Span> {
  claim result.size == @spans_mm.size
  claim every i, span in result { span.x_from == @walls()[i] and span.x_to == @walls()[i + 1] }

  walls = @walls()
  List.filled_by(@spans_mm.size, i => Span { x_from: walls[i], x_to: walls[i + 1] })
}

// Returns the x of the nearest wall or opening on either side of a point, along the joists. The
// point has to be inside a span.
pub fn Floor.piece_around(self, point: Point) -> (Position, Position) {
  span = @spans().first_where(span => span.x_from < point.x_mm < span.x_to)
    else panic("a seat is between two walls")
  var from = span.x_from, to = span.x_to
  for opening in @openings {
    area = opening.area()
    if not opening.cuts_away(Area.along_joist(point.y_mm, area.x_from, area.x_to)) { continue }
    if area.x_to <= point.x_mm { from = max(from, area.x_to) }
    if area.x_from >= point.x_mm { to = min(to, area.x_from) }
  }

  (from, to)
}

// Returns the y of each line that a joist is set out on, even if an opening leaves no timber there.
// The grid uses these. To report or compare joists, use `joists_with_timber`.
pub fn Floor.setting_out_lines(self) -> List<Position> {
  claim result.size >= 2 and result[0] == 0 and result[result.size - 1] == @width_mm
  claim every i in 1..result.size { 0 < result[i] - result[i - 1] <= @joists.max_spacing_mm }
  claim every opening in @openings {
    result.has(opening.y_mm) and result.has(opening.y_mm + opening.width_mm)
  }

  var trimmers = List<Position>()
  for opening in @openings {
    trimmers.extend([opening.area().y_from, opening.area().y_to])
  }

  layout.spread(@width_mm, trimmers, @joists.max_spacing_mm)
}

// Says that an opening runs the floor's whole length.
spec fn Floor.is_spanned_by(self, opening: Opening) -> Bool {
  opening.x_mm == 0 and opening.length_mm >= @spans_mm.sum()
}

// Says that no opening cuts away a joist at `y` over the floor's whole length.
pub spec fn Floor.has_timber_at(self, y: Int) -> Bool {
  every opening in @openings {
    if 0 < y - opening.y_mm < opening.width_mm { not @is_spanned_by(opening) }
  }
}

// Says that `y` is the first trimmer of an opening that runs the floor's whole length, so that the
// gap after it isn't a bay.
pub spec fn Floor.is_open_after(self, y: Int) -> Bool {
  opaque
  any opening in @openings { opening.y_mm == y and @is_spanned_by(opening) }
}

fn Floor.has_bay_after(self, y: Position) -> Bool {
  claim result == not @is_open_after(y)

  not @openings.any(opening => {
    from_end_to_end = Area { ..opening.area(), x_from: 0, x_to: @length_mm() }
    opening.y_mm == y and opening.cuts_away(from_end_to_end)
  })
}

// Returns the y of each joist that has any timber in it.
pub fn Floor.joists_with_timber(self) -> List<Position> {
  claim every y: Position {
    result.has(y) == (@setting_out_lines().has(y) and @has_timber_at(y))
  }

  claim result.size >= 2 and result[0] == 0 and result[result.size - 1] == @width_mm
  claim layout.is_rising(result) and @are_bays_within(result, @joists.max_spacing_mm)

  lines = @setting_out_lines()
  prove lines.is_sorted()
  prove every opening in @openings { opening.y_mm + opening.width_mm <= @width_mm }
  prove @has_timber_at(@width_mm)
  length_mm = @length_mm()
  var ys = List<Position>()
  for at, y in lines {
    invariant every other: Position {
      ys.has(other) == (lines[..at].has(other) and @has_timber_at(other))
    }

    invariant layout.is_rising(ys) and @are_bays_within(ys, @joists.max_spacing_mm)
    invariant if at == 0 {
      ys.is_empty()
    } else {
      ys.size > 0
        and ys[0] == 0
        and ys[ys.size - 1] <= lines[at - 1]
        and (ys[ys.size - 1] == lines[at - 1] or @is_open_after(ys[ys.size - 1]))
    }

    if not @is_cut_away(Area.along_joist(y, 0, length_mm)) { ys.push(y) }
  }

  prove ys.has(@width_mm) and ys.is_sorted()
  ys
}

spec fn Floor.are_bays_within(self, ys: [Position], most_mm: Int) -> Bool {
  every i in 1..ys.size { ys[i] - ys[i - 1] <= most_mm or @is_open_after(ys[i - 1]) }
}

pub spec fn Floor.has_no_bay_over(self, most_mm: Int) -> Bool {
  @are_bays_within(@joists_with_timber(), most_mm)
}

// A bay is the gap from one joist to the next, if it has any floor on it.
pub fn Floor.widest_bay_mm(self) -> Int {
  claim @has_no_bay_over(result) and not @has_no_bay_over(result - 1)

  ys = @joists_with_timber()
  var bays = List<Int>()
  for i, gap in layout.gaps(ys) {
    invariant every k in 1..i + 1 { bays.has(ys[k] - ys[k - 1]) or @is_open_after(ys[k - 1]) }

    if @has_bay_after(ys[i]) { bays.push(gap) }
  }

  bays.max() else panic("a floor with a seat on it has a bay")
}

// Says that the joist at `y` is one of the opening's trimmers, and that some of the opening's
// length is between the span's walls.
spec fn Opening.has_trimmer_at(self, span: Span, y: Position) -> Bool {
  (y == @y_mm or y == @y_mm + @width_mm) and @x_mm < span.x_to and @x_mm + @length_mm > span.x_from
}

// Returns how many pieces of timber lie side by side in the joist at `y`, over one span.
pub fn Floor.plies_at(self, span: Span, y: Position) -> Int {
  claim every opening in @openings {
    if opening.has_trimmer_at(span, y) { result >= opening.plies }
  }

  claim result == 1
    or any opening in @openings { opening.has_trimmer_at(span, y) and result == opening.plies }

  var plies = 1
  for opening in @openings {
    area = opening.area()
    if area.x_to <= span.x_from or span.x_to <= area.x_from { continue }
    if y == area.y_from or y == area.y_to { plies = max(plies, opening.plies) }
  }

  plies
}

const max_area_m2 = 1000

// Why a floor is refused. Openings are numbered from 1.
pub type Fault =
  | too_large(Position, Position)
  | opening_outside(Int)
  | openings_touch(Int, Int)
  | joists_overlap(Position, Position)
  | bracing_outside(Position)
  | bracing_repeats(Position)

pub Fault is Shown {
  fn text(self) -> Text {
    match self {
      :too_large(length, width) => "the floor is {length} by {width} mm, and its area can't be over {max_area_m2.with_commas()} m²"
      :opening_outside(number) => "opening {number} lies outside the floor"
      :openings_touch(first, second) =>
        "openings {first} and {second} touch or overlap, so enter them as one"
      :joists_overlap(first, second) => "the joists at y = {first} and {second} mm would overlap"
      :bracing_outside(x) => "the bracing at x = {x} mm lies outside the floor"
      :bracing_repeats(x) => "the bracing at x = {x} mm is listed twice"
    }
  }
}

pub fn Floor.check(self) {
  if @length_mm() * @width_mm > max_area_m2 * 1_000_000 {
    fail Fault.too_large(@length_mm(), @width_mm)
  }

  for i, opening in @openings {
    area = opening.area()
    if not @has(Point { x_mm: area.x_to, y_mm: area.y_to }) { fail Fault.opening_outside(i + 1) }
    if @openings[..i].find_where(other => other.area().meets(area)) is some(earlier) {
      fail Fault.openings_touch(earlier + 1, i + 1)
    }
  }

  @check_joists()
  if @bracing is some(bracing) { @check_rows(bracing) }
}

pub fn Floor.check_joists(self) {
  all_lines = @setting_out_lines()
  for span in @spans() {
    lines = all_lines.filter(y => not @is_cut_away(Area.along_joist(y, span.x_from, span.x_to)))
    for i in 1..lines.size {
      (first, second) = (lines[i - 1], lines[i])
      timber = (@plies_at(span, first) + @plies_at(span, second)) * @joists.width_mm
      if 2 * (second - first) < timber { fail Fault.joists_overlap(first, second) }
    }
  }
}

pub fn Floor.check_rows(self, bracing: Bracing) {
  for i, x in bracing.rows_x_mm {
    if x > @length_mm() { fail Fault.bracing_outside(x) }
    if bracing.rows_x_mm[..i].has(x) { fail Fault.bracing_repeats(x) }
  }
}
