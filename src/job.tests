import ./answers { check_after, check_with_improvement, refusal_of }
import ./floor { Sides }
import ./houses { example_job, living_room }
import ./refusal { Refusal }
import ./samples { example_floor, room, screed_layer, small_job, stairs, walker_along }
import ./study

fn check_with_route(corners: [(Int, Int)]) -> Text {
  check_after((edit job) => job.walks.push(Walk {
    name: "b",
    walkers: [job.walks[0].walkers[0], walker_along(corners)],
  }))
}

test "a route may go around an opening, but not across it" {
  expect check_with_route([(100, 100), (2600, 100), (2600, 2000)]) == "accepted"
  expect check_with_route([(100, 100), (2600, 100), (100, 2000)])
    == `walk "b", walker 2: the route crosses or touches opening 1 after point 2`
}

// The stairs reach from x = 500 to 2500 mm, and from y = 400 to 1400 mm.
test "a route may pass a millimetre from each edge of an opening, but not along it" {
  refusal = `walk "b", walker 2: the route crosses or touches opening 1 after point 1`
  for (x, y, expected) in [
    (499, 399, "accepted"),
    (500, 400, refusal),
    (2500, 1400, refusal),
    (2501, 1401, "accepted"),
  ] {
    expect check_with_route([(x, 0), (x, 3000)]) == expected
    expect check_with_route([(0, y), (4000, y)]) == expected
  }
}

test "a route that cuts the corner of the example's stairs is refused" {
  var job = example_job()
  job.walks[0].walkers[0] = walker_along([(3000, 500), (1500, 1500)])
  expect refusal_of(job)
    == `walk "stairs to kitchen", walker 1: the route crosses or touches opening 1 after point 1`
}

test "a route across the stairs is never simulated" {
  var job = small_job()
  job.floor.openings = [stairs()]
  job.walks[0].walkers[0] = walker_along([(100, 900), (3000, 900)])
  expect study.run(job) fails Refusal { .. }
}

test "a route has to be on the floor, and lead somewhere" {
  expect check_with_route([(0, 3000), (4000, 3000), (3000, 2000)]) == "accepted"
  expect check_with_route([(0, 3000), (4000, 3000)])
    == `walk "b", walker 2: every heel lands on a wall`
  expect check_with_route([(0, 3000), (4001, 3000)])
    == `walk "b", walker 2: point 2 of the route is outside the floor`
  expect check_with_route([(9, 9), (9, 9)]) == `walk "b", walker 2: the route has no length`
}

test "a route may be exactly one step long, whether it's straight, slanting or there and back" {
  refusal = `walk "b", walker 2: the route is shorter than one step of 750 mm`
  for (short, expected) in [(0, "accepted"), (1, refusal)] {
    expect check_with_route([(3000, 500), (3000, 1250 - short)]) == expected
    expect check_with_route([(3000, 500), (3450, 1100 - short)]) == expected
    expect check_with_route([(3000, 500), (3375, 500), (3000 + short, 500)]) == expected
  }
}

test "a walker who strides from wall to wall is refused, though a toe lands between them" {
  expect check_with_route([(3550, 3000), (4000, 2400)])
    == `walk "b", walker 2: every heel lands on a wall`
  expect check_with_route([(3550, 3000), (4000, 2399)]) == "accepted"
}

test "a walker who clears a hall in one step is refused" {
  walker = Walker { ..walker_along([(0, 2800), (1500, 2800)]), step_mm: 1500 }
  job = Job {
    ..example_job(),
    floor: example_floor([1500], 5600),
    seats: [Seat { name: "Bench", x_mm: 750, y_mm: 2800 }],
    walks: [Walk { name: "over the hall", walkers: [walker] }],
    improvements: [],
  }

  expect refusal_of(job) == `walk "over the hall", walker 1: every heel lands on a wall`
}

test "a seat or a route may be a millimetre from a wall" {
  expect check_after((edit job) => job.seats[0].x_mm = 3999) == "accepted"
  expect check_after((edit job) => job.seats[0].y_mm = 1) == "accepted"
  expect check_with_route([(0, 2999), (4000, 2999)]) == "accepted"
}

test "a slip that puts the sofa on a wall is refused" {
  var job = living_room()
  job.seats[0] = Seat { name: "Sofa", x_mm: 4600, y_mm: 3300 }
  expect refusal_of(job) == `seat "Sofa" is on a wall, where the floor doesn't move`
}

test "a slip that puts a route along a wall is refused" {
  var job = living_room()
  job.walks[0].walkers[0] = walker_along([(4600, 500), (4600, 5300)])
  expect refusal_of(job) == `walk "stairs to kitchen", walker 1: every heel lands on a wall`
}

test "a slip that makes a route shorter than a step is refused" {
  var job = living_room()
  job.walks[0].walkers[0] = walker_along([(3000, 500), (3000, 530)])
  expect refusal_of(job)
    == `walk "stairs to kitchen", walker 1: the route is shorter than one step of 750 mm`
}

test "a seat needs floor under it, and a limit" {
  expect check_after((edit job) => job.seats[0].y_mm = 3001) == `seat "sofa" is outside the floor`
  expect check_after((edit job) => job.seats[0].x_mm = 2500) == `seat "sofa" is in opening 1`
  expect check_after((edit job) => job.limits = Limits {}) == `seat "sofa" has no comfort limit`
  expect check_after((edit job) => swap(edit job.limits, edit job.seats[0].limits)) == "accepted"
}

test "a seat may be a millimetre from any opening, but not on its edge" {
  hatch = Opening { x_mm: 3000, y_mm: 2200, length_mm: 500, width_mm: 400 }
  for (x_mm, y_mm, is_on_edge) in [
    (3000, 2200, true),
    (3500, 2600, true),
    (2999, 2200, false),
    (3000, 2199, false),
    (3501, 2600, false),
    (3500, 2601, false),
  ] {
    found = check_after((edit job) => {
      job.floor.openings.push(hatch)
      job.seats.push(Seat { name: "desk", x_mm, y_mm })
    })

    expect found == if is_on_edge { `seat "desk" is in opening 2` } else { "accepted" }
  }
}

test "a floor that can't be built is refused" {
  expect check_after((edit job) => job.floor.joists.max_spacing_mm = 50)
    == "the joists at y = 0 and 50 mm would overlap"
}

test "names can't repeat" {
  expect check_after((edit job) => job.seats += job.seats) == `two seats are named "sofa"`
  expect check_after((edit job) => job.walks += job.walks) == `two walks are named "along"`
  expect check_with_improvement(Improvement {
    name: "as designed",
    cost_eur: 1,
    topping: screed_layer(),
  }) == `two options are named "as designed"`
}

test "names can't look the same, by a space at one end or another way to type an umlaut" {
  (first, second) = each(("screed", "screed "), ("Küche", "Ku\u{308}che"))
  found = check_after((edit job) => {
    job.improvements = [
      Improvement { name: first, cost_eur: 1, joist_depth_mm: 240 },
      Improvement { name: second, cost_eur: 1, topping: screed_layer() },
    ]
  })

  expect found == "two options are named \"{second}\""
}

// Coarse steps often put a seat or a heel on a wall.
type HalfMetres = Int where 0 <= it <= 6
type Stride = Int where 1 <= it <= 3

// The walker goes along the joists, and then across them.
test "a job is accepted just if its seat can move and its walker steps onto the floor" (
  seat: (HalfMetres, HalfMetres),
  from: (HalfMetres, HalfMetres),
  to: (HalfMetres, HalfMetres),
  stride: Stride,
  sides: Sides,
) {
  var path: List<(Int, Int)> = [from], at: (Int, Int) = from
  while at != to {
    if at.0 != to.0 { at.0 += (to.0 - at.0).sign() } else { at.1 += (to.1 - at.1).sign() }
    path.push(at)
  }

  var moving = List<(Int, Int)>()
  for x in [1, 3, 4, 5] {
    for y in 0..=6 {
      if sides is :free or 0 < y < 6 { moving.push((x, y)) }
    }
  }

  walker = walker_along([from, (to.0, from.1), to].map(((x, y)) => (500 * x, 500 * y)))
  var job = Job { ..small_job(), floor: Floor { ..room(), spans_mm: [1000, 2000, 1000], sides } }
  job.seats.push(Seat { name: "desk", x_mm: 500 * seat.0, y_mm: 500 * seat.1 })
  job.walks[0].walkers.push(Walker { ..walker, step_mm: 500 * stride })
  if moving.has(seat)
      and path.size > stride
      and path.chunks(stride).any(step => moving.has(step[0])) {
    expect job.check() succeeds
  } else {
    expect job.check() fails Refusal { .. }
  }
}
