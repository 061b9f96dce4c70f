import ./floor { Opening, Sides, Spans }
import ./samples { room, stairs }

test "the default cutoff is enough all over an ordinary floor, even beside its walls" {
  spans_mm: Spans = each([4000], [4000, 3000, 4000])
  floor = Floor { ..room(), spans_mm, sides: each(Sides.all), openings: [stairs()] }
  modes = Modes.of(floor, 80)
  for x_mm in [1, 200, 2600, 3999, 4001, 5500, 6999, 7001, 9000, 10_999] {
    for y_mm in [0, 1, 200, 1500, 2999, 3000] {
      if x_mm > floor.length_mm() { continue }
      if floor.sides is :supported and y_mm is 0 | 3000 { continue }  // no seat may be on a wall
      expect are_enough_at(modes, Point { x_mm, y_mm }, floor)
    }
  }
}

test "each span is judged by its own modes" {
  floor = Floor { ..room(), spans_mm: [4000, 1500, 4000], width_mm: 1200 }
  (cutoff_hz, expected) = each((80.0, [true, false, true]), (250.0, [true, true, true]))
  modes = Modes.of(floor, cutoff_hz)
  expect [3999, 4001, 5501].map(x_mm => are_enough_at(modes, Point { x_mm, y_mm: 600 }, floor))
    == expected
}

// The cut joists hang from a long header, and are far softer than those that reach both walls.
test "a stiff part of a span is judged by its own modes, and not by those of a soft part" {
  opening = Opening { x_mm: 150, y_mm: 1200, length_mm: 650, width_mm: 2400 }
  floor = Floor { ..room(), spans_mm: [1300], width_mm: 3600, sides: :free, openings: [opening] }
  modes = Modes.of(floor, 80)
  expect are_enough_at(modes, Point { x_mm: 900, y_mm: 2400 }, floor)
  expect not are_enough_at(modes, Point { x_mm: 700, y_mm: 100 }, floor)
}
