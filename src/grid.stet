// Models a floor as a grid of beams: joists, headers, bracing, and strips of deck in both
// directions.
//
// Each node can sink, and slope in x and in y. Mass is lumped at the nodes.

import math { tau }
import ./band { Band }
import ./eigen { Structure }
import ./floor { Floor }
import ./gait { Spot }
import ./layout { Position }
import ./plan { Area, Point }
import ./section { Section, metres }

const beams_per_span = 12
const beams_per_wave = 8.0

// The index of each of a node's unknowns, which is none where a wall holds it or there's no floor.
type Node { sink: Size? = none, slope_x: Size? = none, slope_y: Size? = none }

// nodes[i][j] is at xs[i] on the joist at ys[j]. There's a line along each edge of every opening,
// so a beam or a cell is either whole or cut away.
pub type Grid { xs: List<Position>, ys: List<Position>, nodes: List<List<Node>>, unknowns: Size }

fn longest_step_mm(floor: Floor) -> Position {
  longest = floor.spans_mm.max() else panic("a floor has a span")
  longest.ceil_div(beams_per_span)
}

// Returns a step along the joists that can follow their shortest wave below the cutoff.
fn step_mm(floor: Floor, cutoff_hz: F64) -> Position {
  strip = section.of_deck(floor).times(metres(min(floor.joists.max_spacing_mm, floor.width_mm)))
  beam = section.of_joist(floor.joists).plus(strip)
  wave_mm = 1000.0 * tau * ((beam.bending / beam.kg_per_m).sqrt() / (tau * cutoff_hz)).sqrt()
  (wave_mm / beams_per_wave).to_int_clamped(1, longest_step_mm(floor))
}

// Says whether no lower cutoff would give the floor a coarser grid.
pub fn is_coarsest(floor: Floor, cutoff_hz: F64) -> Bool {
  step_mm(floor, cutoff_hz) == longest_step_mm(floor)
}

fn next_unknown(edit count: Size) -> Size {
  count += 1
  count - 1
}

pub fn Grid.new(floor: Floor, cutoff_hz: F64) -> Grid {
  claim result.ys == floor.setting_out_lines()
  claim every wall in floor.walls() { result.xs.has(wall) }

  walls = floor.walls()
  var fixed = copy walls
  for opening in floor.openings { fixed.extend([opening.area().x_from, opening.area().x_to]) }
  if floor.bracing is some(bracing) { fixed.extend(bracing.rows_x_mm) }
  xs = layout.spread(floor.length_mm(), fixed, step_mm(floor, cutoff_hz))
  ys = floor.setting_out_lines()

  var nodes = List.filled(xs.size, List.filled(ys.size, Node {})), unknowns: Size = 0
  for n in 0..xs.size * ys.size {
    // Numbering across the shorter direction keeps the matrix's band narrow.
    (i, j) = if ys.size <= xs.size {
      (n / ys.size, n % ys.size)
    } else {
      (n % xs.size, n / xs.size)
    }

    if floor.is_cut_away(Area.at(Point { x_mm: xs[i], y_mm: ys[j] })) { continue }
    is_on_wall = walls.has(xs[i])
    is_on_side = floor.sides is :supported and (j == 0 or j == ys.size - 1)
    edit node = nodes[i][j]
    if not is_on_wall and not is_on_side { node.sink = next_unknown(edit unknowns) }
    if not is_on_side { node.slope_x = next_unknown(edit unknowns) }
    if not is_on_wall { node.slope_y = next_unknown(edit unknowns) }
  }

  Grid { xs, ys, nodes, unknowns }
}

// A spring stretches by the sum of each unknown times its factor.
type Spring { stiffness: F64, terms: List<(Size, F64)> }

type Assembly { springs: List<Spring> = [], masses: List<F64> }

fn Assembly.add_spring(edit self, stiffness: F64, terms: [(Size?, F64)]) {
  free_terms = terms.filter_map(((unknown, factor)) => unknown.map(index => (index, factor)))
  @springs.push(Spring { stiffness, terms: free_terms })
}

fn Assembly.add_mass(edit self, node: Node, kg: F64) {
  if node.sink is some(unknown) { @masses[unknown] += kg }
}

type Direction = along_x | along_y

// Returns the slope that bends a beam in this direction, and the one that twists it.
fn Node.slopes(self, direction: Direction) -> (Size?, Size?) {
  match direction {
    :along_x => (@slope_x, @slope_y)
    :along_y => (@slope_y, @slope_x)
  }
}

// A beam is three springs: for bending into an arc, for bending into an S, and for twisting.
fn Assembly.add_beam(
  edit self,
  from: Node,
  to: Node,
  direction: Direction,
  length: F64,
  beam: Section,
) {
  (bend_from, twist_from) = from.slopes(direction)
  (bend_to, twist_to) = to.slopes(direction)
  @add_spring(beam.bending / length, [(bend_from, -1.0), (bend_to, 1.0)])
  @add_spring(12.0 * beam.bending / length.powi(3), [
    (from.sink, 1.0),
    (to.sink, -1.0),
    (bend_from, length / 2.0),
    (bend_to, length / 2.0),
  ])
  @add_spring(beam.torsion / length, [(twist_from, -1.0), (twist_to, 1.0)])
  for node in [from, to] { @add_mass(node, beam.kg_per_m * length / 2.0) }
}

fn Assembly.structure(self) -> Structure {
  var reach = 0
  for spring in @springs {
    for (row, _) in spring.terms {
      for (column, _) in spring.terms { reach = max(reach, row - column) }
    }
  }

  var stiffness = Band(@masses.size, reach)
  for spring in @springs {
    for (row, a) in spring.terms {
      for (column, b) in spring.terms {
        if column <= row { stiffness.add(row, column, spring.stiffness * a * b) }
      }
    }
  }

  Structure { stiffness, masses: @masses }
}

// Adds a beam from node (i, j) to the next one along the joist.
fn Grid.add_along(self, edit assembly: Assembly, i: Size, j: Size, beam: Section) {
  assembly.add_beam(@nodes[i][j], @nodes[i + 1][j], :along_x, metres(@xs[i + 1] - @xs[i]), beam)
}

// Adds a beam from node (i, j) to the next joist.
fn Grid.add_across(self, edit assembly: Assembly, i: Size, j: Size, beam: Section) {
  assembly.add_beam(@nodes[i][j], @nodes[i][j + 1], :along_y, metres(@ys[j + 1] - @ys[j]), beam)
}

fn Grid.add_joists(self, edit assembly: Assembly, floor: Floor) {
  joist = section.of_joist(floor.joists)
  for span in floor.spans() {
    for j, y in @ys {
      beam = joist.times(F64(floor.plies_at(span, y)))
      for i in line_at(@xs, span.x_from)..line_at(@xs, span.x_to) {
        if floor.is_cut_away(Area.along_joist(y, @xs[i], @xs[i + 1])) { continue }
        @add_along(edit assembly, i, j, beam)
      }
    }
  }
}

fn line_at(lines: [Position], at: Position) -> Size {
  lines.find(at) else panic("the grid has a line at each wall, opening's edge and row of bracing")
}

fn Grid.add_headers(self, edit assembly: Assembly, floor: Floor) {
  for opening in floor.openings {
    area = opening.area()
    header = section.of_joist(floor.joists).times(F64(opening.plies))
    for x in [area.x_from, area.x_to] {
      for j in line_at(@ys, area.y_from)..line_at(@ys, area.y_to) {
        @add_across(edit assembly, line_at(@xs, x), j, header)
      }
    }
  }
}

// The deck holds the tops of the joists apart. So a strut changes length as its two joists sink by
// different amounts, and as the one at its lower end rolls.
fn Grid.add_bracing(self, edit assembly: Assembly, floor: Floor) {
  bracing = floor.bracing else return
  for x in bracing.rows_x_mm {
    row = @nodes[line_at(@xs, x)]
    for j in 0..@ys.size - 1 {
      if floor.is_cut_away(Area.across_joists(x, @ys[j], @ys[j + 1])) { continue }
      gap = metres(@ys[j + 1] - @ys[j])
      strut = section.of_strut(bracing, gap, metres(floor.joists.depth_mm))
      for lower in [row[j], row[j + 1]] {
        assembly.add_spring(strut.vertical_n_m, [
          (row[j].sink, 1.0),
          (row[j + 1].sink, -1.0),
          (lower.slope_y, gap),
        ])
        assembly.add_mass(lower, strut.kg)
      }
    }
  }
}

// Each cell of deck becomes a strip on each of its four edges.
fn Grid.add_deck(self, edit assembly: Assembly, floor: Floor) {
  whole = section.of_deck(floor)
  deck = Section { ..whole, kg_per_m: whole.kg_per_m / 2.0 }  // half of the mass for each direction
  for i in 0..@xs.size - 1 {
    for j in 0..@ys.size - 1 {
      cell = Area { x_from: @xs[i], x_to: @xs[i + 1], y_from: @ys[j], y_to: @ys[j + 1] }
      if floor.is_cut_away(cell) { continue }
      for edge in 0..2 {
        @add_along(edit assembly, i, j + edge, deck.times(metres(@ys[j + 1] - @ys[j]) / 2.0))
        @add_across(edit assembly, i + edge, j, deck.times(metres(@xs[i + 1] - @xs[i]) / 2.0))
      }
    }
  }
}

// `floor` has to be the one that the grid was made for.
pub fn Grid.structure(self, floor: Floor) -> Structure {
  var assembly = Assembly { masses: List.filled(@unknowns, 0.0) }
  @add_joists(edit assembly, floor)
  @add_headers(edit assembly, floor)
  @add_bracing(edit assembly, floor)
  @add_deck(edit assembly, floor)
  assembly.structure()
}

// How much one end of a beam adds to the sinking at some position, by its own sinking and its
// slope.
type EndWeight { line: Size, sink: F64, slope: F64 }

// These are the cubic curves that a beam bends in.
fn end_weights(lines: [Position], mm: F64) -> [EndWeight; 2] {
  line = lines[1..lines.size - 1].partition_point(inner => F64(inner) <= mm)
  length = metres(lines[line + 1] - lines[line])
  t = (mm - F64(lines[line])) / 1000.0 / length
  s = 1.0 - t
  [
    EndWeight { line, sink: s * s * (1.0 + 2.0 * t), slope: length * t * s * s },
    EndWeight { line: line + 1, sink: t * t * (1.0 + 2.0 * s), slope: -length * t * t * s },
  ]
}

// Returns the unknowns that move a spot, and how much each counts. They share a load on that spot
// in the same way.
fn Grid.weights_at(self, spot: Spot) -> List<(Size, F64)> {
  var weights = List<(Size, F64)>()
  for x in end_weights(@xs, spot.x_mm) {
    for y in end_weights(@ys, spot.y_mm) {
      node = @nodes[x.line][y.line]
      if node.sink is some(unknown) { weights.push((unknown, x.sink * y.sink)) }
      if node.slope_x is some(unknown) { weights.push((unknown, x.slope * y.sink)) }
      if node.slope_y is some(unknown) { weights.push((unknown, x.sink * y.slope)) }
    }
  }

  weights
}

// Returns how far the floor sinks at a spot, when its unknowns have the values in `shape`.
pub fn Grid.sinking_at(self, spot: Spot, shape: [F64]) -> F64 {
  var total = 0.0
  for (unknown, weight) in @weights_at(spot) { total += weight * shape[unknown] }
  total
}

// Returns how many metres a spot sinks under one newton on it. It has to be on a joist, where only
// one beam's unknowns have any weight, so that the band of the stiffness's inverse is enough.
pub fn Grid.flexibility_at(self, spot: Spot, inverse: Band) -> F64 {
  weights = @weights_at(spot).filter(((_, weight)) => weight != 0.0)
  var total = 0.0
  for (row, a) in weights {
    for (column, b) in weights { total += a * b * inverse.at(row, column) }
  }

  total
}

// Returns the masses along the two joists beside `y_mm`, from one x to another, with 0 in place of
// all the others. The nearer joist counts for more, and an end that hangs on a header counts too.
pub fn Grid.masses_along(
  self,
  y_mm: F64,
  from: Position,
  to: Position,
  masses: [F64],
) -> List<F64> {
  var strip = List.filled(@unknowns, 0.0)
  for i, x in @xs {
    if not (from <= x <= to) { continue }
    for y in end_weights(@ys, y_mm) {
      if @nodes[i][y.line].sink is some(unknown) { strip[unknown] = y.sink * masses[unknown] }
    }
  }

  strip
}
