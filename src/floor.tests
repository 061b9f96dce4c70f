import ./samples { Sketches, plies_as_built, room, sketched_floor, sketched_spans, stairs }

expect room().setting_out_lines() == [0, 600, 1200, 1800, 2400, 3000]
expect Floor { ..room(), spans_mm: [4000, 2500] }.walls() == [0, 4000, 6500]
expect Floor { ..room(), spans_mm: [4000, 2500, 3000, 900] }.walls() == [0, 4000, 6500, 9500, 10400]

test "an opening gets a trimmer on each side" {
  floor = Floor { ..room(), openings: [Opening { ..stairs(), plies: 2 }] }
  expect floor.setting_out_lines() == [0, 400, 900, 1400, 1933, 2466, 3000]
  expect floor.setting_out_lines().map(y => floor.plies_at(floor.spans()[0], y))
    == [1, 2, 1, 2, 1, 1, 1]
}

test "a trimmer that two openings share has the most plies that either asks for" {
  (first, second) = each((3, 2), (2, 3))
  beyond = Opening { x_mm: 3000, y_mm: 1400, length_mm: 500, width_mm: 600, plies: second }
  floor = Floor { ..room(), openings: [Opening { ..stairs(), plies: first }, beyond] }
  expect [400, 900, 1400, 2000].map(y => floor.plies_at(floor.spans()[0], y))
    == [first, 1, 3, second]
}

test "a floor may have 1,000 m², in which its openings count" {
  floor = Floor {
    ..room(),
    spans_mm: [15_000, 15_000, 10_000],
    width_mm: 25_000,
    openings: [stairs()],
  }

  expect floor.check() succeeds
  expect Floor { ..floor, width_mm: 25_001 }.check() fails :too_large(40_000, 25_001)
}

fn check_openings(openings: [Opening]) { Floor { ..room(), openings }.check() }

test "an opening may reach a wall, but not pass it" {
  expect check_openings([Opening { ..stairs(), x_mm: 2000, y_mm: 2000 }]) succeeds
  expect check_openings([Opening { ..stairs(), x_mm: 2001 }]) fails :opening_outside(1)
  expect check_openings([Opening { ..stairs(), y_mm: 2001 }]) fails :opening_outside(1)
}

test "openings have to be apart" {
  expect check_openings([stairs(), Opening { ..stairs(), y_mm: 1400 }]) fails :openings_touch(1, 2)
  expect check_openings([stairs(), Opening { ..stairs(), y_mm: 1480 }]) succeeds
  expect check_openings([
    stairs(),
    Opening { ..stairs(), y_mm: 1480 },
    stairs(),
  ]) fails :openings_touch(1, 3)
}

test "joists need room for their own width" {
  expect check_openings([Opening { ..stairs(), y_mm: 80 }]) succeeds
  expect check_openings([Opening { ..stairs(), y_mm: 79 }]) fails :joists_overlap(0, 79)
  expect check_openings([Opening { ..stairs(), y_mm: 80, plies: 2 }]) fails :joists_overlap(0, 80)
  expect check_openings([Opening { ..stairs(), y_mm: 1920, plies: 2 }]) fails :joists_overlap(
    2920,
    3000,
  )
}

test "a joist that an opening takes out of a whole span overlaps nothing there" {
  well = Opening { x_mm: 4000, y_mm: 500, length_mm: 2000, width_mm: 1000, plies: 3 }
  floor = Floor { ..room(), spans_mm: [4000, 2000], openings: [stairs(), well] }
  expect floor.check() fails :joists_overlap(400, 500)

  // Both of the stairs' trimmers now end at the well.
  inner = Opening { ..stairs(), y_mm: 600, width_mm: 800 }
  expect Floor { ..floor, openings: [inner, well] }.check() succeeds
  shorter = Opening { ..well, length_mm: 1999 }
  expect Floor { ..floor, openings: [inner, shorter] }.check() fails :joists_overlap(500, 600)
}

// A plain version, which saws across the floor every half metre and looks at the ends of the
// timber.
fn has_overlap(floor: Floor) -> Bool {
  for (from, to) in sketched_spans {
    for x in from + 250..to by 500 {
      var timber_ends = Int.min_value()
      for y in floor.setting_out_lines() {
        is_cut = floor.openings.any(opening => {
          area = opening.area()
          area.x_from < x < area.x_to and area.y_from < y < area.y_to
        })

        if is_cut { continue }
        half_width = plies_as_built(floor, from, to, y) * floor.joists.width_mm / 2
        if y - half_width < timber_ends { return true }
        timber_ends = y + half_width
      }
    }
  }

  false
}

test "joists are refused just if they overlap somewhere" (sketches: Sketches) {
  floor = sketched_floor(sketches)
  if has_overlap(floor) {
    expect floor.check() fails :joists_overlap(_, _)
  } else {
    expect floor.check() succeeds
  }
}
