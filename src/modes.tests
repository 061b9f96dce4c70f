import ./samples { room }

test "a higher cutoff retains more modes, and leaves the lower ones as they were" {
  (few, many) = (Modes.of(room(), 30).frequencies_hz(), Modes.of(room(), 50).frequencies_hz())
  expect few.size == many.count(hz => hz < 30.0) and many.size > few.size
  expect many.is_sorted() and many.all(hz => hz < 50.0)
  for i, hz in few { expect hz.is_near(many[i], 0.01) }
}

test "a floor that is stiffer than the cutoff retains modes up to twice its first" {
  all_hz = Modes.of(room(), 50).frequencies_hz()
  expect Modes.of(room(), each(1.0, 15.0)).frequencies_hz().size
    == all_hz.count(hz => hz < 2.0 * all_hz[0])
}

test "a floor with no joist between its side walls is refused" {
  expect Modes.of(Floor { ..room(), width_mm: 600 }, 80) fails Refusal {
    reason: "every joist rests on a wall, so there is nothing to vibrate",
  }
}

test "the highest mode needs ten steps in each cycle" {
  expect check_time_step(1.25, [9, 80]) succeeds
  expect check_time_step(1.251, [9, 80]) fails Refusal {
    reason: "a time step of 1.251 ms is too coarse for the retained mode at 80.000 Hz, so set time_step_ms to 1.250 or less",
  }
}

test "so does the heel strike" {
  expect check_time_step(2.5, [9]) succeeds
  expect check_time_step(3, [9]) fails Refusal {
    reason: "a time step of 3.000 ms is too coarse for a heel strike, so set time_step_ms to 2.500 or less",
  }
}
