import ./samples { room, screed_layer, struts }

test "an improvement replaces just the parts that it gives" {
  before = Floor { ..room(), bracing: struts(), topping: room().decking }
  improvement = Improvement {
    name: "a",
    cost_eur: 1,
    joist_depth_mm: 240,
    joist_spacing_mm: 500,
    topping: screed_layer(),
    damping_percent: 3,
  }

  var after = Floor { ..before, topping: screed_layer(), damping_percent: 3 }
  after.joists.depth_mm = 240
  after.joists.max_spacing_mm = 500
  expect improvement.applied_to(before) == after
}

test "an improvement's bracing takes the place of the floor's" {
  bracing = Bracing { ..struts(), rows_x_mm: [1000, 3000] }
  improvement = Improvement { name: "a", cost_eur: 1, bracing }
  expect improvement.applied_to(Floor { ..room(), bracing: struts() })
    == Floor { ..room(), bracing }
}
