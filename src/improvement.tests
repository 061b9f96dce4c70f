import ./samples { Sketches, room, screed_layer, sketched_floor, struts }

test "an improvement replaces just the parts that it gives" {
  before = Floor { ..room(), bracing: struts(), topping: room().decking }
  improvement = Improvement {
    name: "a",
    cost_eur: 1,
    joist_depth_mm: 240,
    joist_spacing_mm: 500,
    topping: screed_layer(),
    damping_percent: 3,
  }

  var after = Floor { ..before, topping: screed_layer(), damping_percent: 3 }
  after.joists.depth_mm = 240
  after.joists.max_spacing_mm = 500
  expect improvement.applied_to(before) == after
}

test "an improvement's bracing takes the place of the floor's" {
  bracing = Bracing { ..struts(), rows_x_mm: [1000, 3000] }
  improvement = Improvement { name: "a", cost_eur: 1, bracing }
  expect improvement.applied_to(Floor { ..room(), bracing: struts() })
    == Floor { ..room(), bracing }
}

type Spacing = Int where 100 <= it <= 700

test "the spacing that's modelled leaves every joist where the listed one puts it" (
  sketches: Sketches,
  has_well: Bool,
  spacing: Spacing,
) {
  var drawn = copy sketches
  if has_well and not drawn.is_empty() { drawn[0].xs = (0, 8) }
  floor = sketched_floor(drawn)
  expect spaced_at(floor, spacing_to_model(floor, spacing)).joists_with_timber()
    == spaced_at(floor, spacing).joists_with_timber()
}
