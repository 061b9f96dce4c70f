test "the highest mode needs ten steps in each cycle" {
  expect check_time_step(1.25, [9, 80]) succeeds
  expect check_time_step(1.251, [9, 80]) fails Refusal {
    reason: "a time step of 1.251 ms is too coarse for the retained mode at 80.000 Hz, so set time_step_ms to 1.250 or less",
  }
}

test "the heel strike needs ten steps in each cycle" {
  expect check_time_step(2.5, [9]) succeeds
  expect check_time_step(3, [9]) fails Refusal {
    reason: "a time step of 3.000 ms is too coarse for a heel strike, so set time_step_ms to 2.500 or less",
  }
}
