// Spreads lines, such as joists, over a distance. Everything is in whole millimetres.

// A position on the floor, measured from its corner. The bound keeps geometry within an Int.
pub type Position = Int where 0 <= it <= 1_000_000

pub spec fn is_rising(lines: [Position]) -> Bool {
  every i in 1..lines.size { lines[i - 1] < lines[i] }
}

pub spec fn has_no_gap_over(lines: [Position], max_gap: Int) -> Bool {
  every i in 1..lines.size { lines[i] - lines[i - 1] <= max_gap }
}

// Returns the fewest bays that divide a distance without any being wider than `max_gap`.
fn bay_count(distance: Position, max_gap: Position) -> Int {
  require max_gap > 0
  claim result * max_gap >= distance
  claim (result - 1) * max_gap < distance

  distance.ceil_div(max_gap)
}

// Adds evenly spaced lines after the last one, ending with one at `end`.
fn extend_to(edit lines: List<Position>, end: Position, max_gap: Position) {
  require max_gap > 0, lines.size > 0, lines[lines.size - 1] <= end
  proved require is_rising(lines) and has_no_gap_over(lines, max_gap)
  claim is_rising(lines) and has_no_gap_over(lines, max_gap)
  claim lines.size >= (old lines).size and lines[..(old lines).size] == old lines
  claim lines[lines.size - 1] == end

  var at = lines[lines.size - 1]
  var bays = bay_count(end - at, max_gap)
  while bays > 0 {
    invariant bays >= 0 and bays <= end - at <= bays * max_gap
    invariant lines[lines.size - 1] == at

    at += (end - at) / bays
    bays -= 1
    lines.push(at)
  }
}

// Returns lines from 0 to `end` that include each fixed one, in whatever order those come. Between
// two fixed lines there are as few as `max_gap` allows, spaced evenly to the millimetre.
pub fn spread(end: Position, fixed: [Position], max_gap: Position) -> List<Position> {
  require max_gap > 0, fixed.all(line => line <= end)
  claim result.size > 0 and result[0] == 0 and result[result.size - 1] == end
  claim is_rising(result) and has_no_gap_over(result, max_gap)
  claim every line in fixed { result.has(line) }

  var lines: List<Position> = [0]
  for line in fixed.sorted() { extend_to(edit lines, line, max_gap) }
  extend_to(edit lines, end, max_gap)
  lines
}

// Returns the distance from each line to the next.
pub fn gaps(lines: [Position]) -> List<Int> {
  require lines.size > 0

  List.filled_by(lines.size - 1, i => lines[i + 1] - lines[i])
}
