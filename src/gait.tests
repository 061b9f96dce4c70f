fn prints_along(corners: [(Int, Int)]) -> List<(F64, F64, F64, F64)> {
  route = corners.map(((x_mm, y_mm)) => Point { x_mm, y_mm })
  Walker { mass_kg: 75, route }.footprints()
    .map(print => (print.heel.x_mm, print.heel.y_mm, print.toe.x_mm, print.toe.y_mm))
}

test "feet follow the route around a corner, and stop at its end" {
  expect prints_along([(0, 0), (800, 0), (800, 0), (800, 750)])
    == [(0.0, 0.0, 180.0, 0.0), (750.0, 0.0, 800.0, 130.0), (800.0, 700.0, 800.0, 750.0)]
}

test "steps are measured along a slanting route" {
  expect prints_along([(600, 800), (0, 0)])
    == [(600.0, 800.0, 492.0, 656.0), (150.0, 200.0, 42.0, 56.0)]
}

// The size of a footfall's Fourier transform, in body weights times seconds.
fn impulse_at(pace: Pace, hz: F64) -> F64 {
  footfall = Footfall(pace)
  dt = 0.0005
  var real = 0.0, imaginary = 0.0
  for i in 0..4000 {
    time = F64(i) * dt
    force = footfall.heel(time) + footfall.toe(time)
    real += force * (2.0 * pi * hz * time).cos() * dt
    imaginary += force * (2.0 * pi * hz * time).sin() * dt
  }

  real.hypot(imaginary)
}

test "on average, the floor carries the walker's weight" {
  pace = each(1.0, 1.5, 2.0, 2.4, 2.8)
  expect (impulse_at(pace, 0) * pace).is_near(1, 0.001)
}

// The design values are Young's, as used in the Concrete Centre's footfall guide.
test "the first four harmonics are near the design values for walking" {
  pace = each(1.6, 1.8, 2.0, 2.2)
  design = [
    (0.41 * (pace - 0.95), 0.07),
    (0.069 + 0.0056 * 2.0 * pace, 0.31),
    (0.033 + 0.0064 * 3.0 * pace, 0.2),
    (0.013 + 0.0065 * 4.0 * pace, 0.3),
  ]

  for i, (factor, tolerance) in design {
    expect (2.0 * pace * impulse_at(pace, F64(i + 1) * pace) / factor).is_near(1, tolerance)
  }
}

// The design value is Willford's, from the same guide, for a walker of 746 N.
test "a stiff floor gets about the design impulse" {
  pace = each(1.6, 2.0, 2.4)
  hz = each(10.0, 15.0, 25.0, 40.0, 60.0)
  expect (746.0 * impulse_at(pace, hz) / (54.0 * pace.pow(1.43) / hz.pow(1.3))).is_near(1, 0.2)
}

test "the heel lands before the toe, and the toe leaves last" {
  footfall = Footfall(2)
  expect footfall.heel(0) == 0.0 and footfall.toe(footfall.duration_s() + 0.001) == 0.0
  expect footfall.heel(0.25) > 0.9 and footfall.toe(0.25) == 0.0
  expect footfall.heel(0.55) < 0.01 and footfall.toe(0.55) > 0.8
}

type Metres = Int where 0 <= it <= 4
type Corners = List<(Metres, Metres)> where it.size <= 5
type Stride = Int where 100 <= it <= 1200

fn gap(from: Spot, to: Spot) -> F64 { (to.x_mm - from.x_mm).hypot(to.y_mm - from.y_mm) }

// Routes are checked against the openings, so a foot that left its route could land in one.
test "every heel and toe lands on the route, with a step for each stride of its length" (
  start: (Metres, Metres),
  end: (Metres, Metres),
  corners: Corners,
  step_mm: Stride,
) {
  route = ([start] + corners + [end]).map(((x, y)) => Point { x_mm: 1000 * x, y_mm: 1000 * y })
  legs = List.filled_by(route.size - 1, i => (Spot.at(route[i]), Spot.at(route[i + 1])))
  prints = Walker { mass_kg: 75, route, step_mm }.footprints()
  for spot in prints.flat_map(print => [print.heel, print.toe]) {
    // Going by way of a spot is no detour only if it's on the line.
    expect legs.any(((from, to)) => gap(from, spot) + gap(spot, to) <= gap(from, to) + 1e-9)
  }

  length = legs.sum(((from, to)) => gap(from, to))
  expect F64((prints.size - 1) * step_mm) <= length + 1e-6
  expect F64(prints.size * step_mm) >= length - 1e-6
}
