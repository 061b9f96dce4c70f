test "a width that divides exactly gets no extra joist" {
  expect spread(2500, [], 625) == [0, 625, 1250, 1875, 2500]
}

test "a width one millimetre over a whole number of bays takes another joist" {
  expect spread(2501, [], 625) == [0, 500, 1000, 1500, 2000, 2501]
}

test "fixed lines may repeat, come in any order and lie on an edge" {
  expect spread(2000, [1500, 0, 300, 1500, 2000], 625) == [0, 300, 900, 1500, 2000]
}

type Small = Int where 1 <= it <= 3000

test "fixed lines are kept, and the bays between them are even and as few as can be" (
  first: Small,
  second: Small,
  max_gap: Small,
) {
  lines = spread(first + second, [first], max_gap)
  split = lines.find(first) else panic("the fixed line is missing")
  for (part, distance) in [(gaps(lines[..=split]), first), (gaps(lines[split..]), second)] {
    expect part.sum() == distance
    expect (part.size - 1) * max_gap < distance
    expect part.all(gap => gap <= max_gap and part.all(other => gap - other <= 1))
  }
}
