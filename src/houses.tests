// Jobs and improvements on the example's timbers, for the tests that compare whole reports.

import ./comfort { Limits }
import ./floor { Bracing, Floor, Joists, Layer, Opening }
import ./gait { Walker }
import ./improvement { Euros, Improvement }
import ./job { Job, Seat, Walk }
import ./samples { example_floor, room, struts, walker_along }

pub fn joists_260() -> Improvement {
  Improvement { name: "260 mm joists", cost_eur: 340, joist_depth_mm: 260 }
}

pub fn cross_bracing() -> Improvement {
  bracing = Bracing { ..struts(), rows_x_mm: [1500, 3100] }
  Improvement { name: "cross bracing", cost_eur: 280, bracing }
}

pub fn screed_60() -> Improvement {
  topping = Layer { thickness_mm: 60, density_kg_m3: 2100, e_n_mm2: 25000, g_n_mm2: 10000 }
  Improvement { name: "60 mm screed", cost_eur: 780, damping_percent: 3, topping }
}

pub fn joists_260_and_screed() -> Improvement {
  Improvement {
    ..screed_60(),
    name: "260 mm joists and screed",
    cost_eur: 1120,
    joist_depth_mm: 260,
  }
}

pub fn centres(joist_spacing_mm: Int, cost_eur: Euros) -> Improvement {
  Improvement { name: "{joist_spacing_mm} mm centres", cost_eur, joist_spacing_mm }
}

pub fn across(mass_kg: F64, corners: [(Int, Int)]) -> Walk {
  Walk { name: "across", walkers: [Walker { ..walker_along(corners), mass_kg }] }
}

// The floor, seats and walks of examples/living-room.json.
pub fn living_room() -> Job {
  stairs = Opening { x_mm: 0, y_mm: 0, length_mm: 2800, width_mm: 1000, plies: 2 }
  first = Walker { ..walker_along([(300, 3300), (4400, 3300)]), mass_kg: 85 }
  second = Walker {
    ..walker_along([(300, 1600), (3300, 1600), (4400, 2700)]),
    mass_kg: 60,
    step_mm: 650,
    delay_steps: 2.5,
  }

  Job {
    floor: Floor { ..example_floor([4600], 5600), openings: [stairs] },
    seats: [
      Seat { name: "Sofa", x_mm: 2300, y_mm: 4200 },
      Seat { name: "Dining table", x_mm: 2400, y_mm: 2600 },
      Seat { name: "Teacups", x_mm: 3900, y_mm: 3400 },
    ],
    walks: [
      Walk { name: "stairs to kitchen", walkers: [walker_along([(3000, 500), (3000, 5300)])] },
      Walk { name: "two to the balcony", walkers: [first, second] },
    ],
    paces_hz: [1.6, 1.8, 2.0, 2.2],
    limits: Limits { rms_velocity_mm_s: 14 },
  }
}

// All of examples/living-room.json.
pub fn example_job() -> Job {
  var job = Job {
    ..living_room(),
    paces_hz: [1.6, 1.7, 1.8, 1.9, 2.0, 2.1, 2.2],
    limits: Limits { rms_velocity_mm_s: 6, peak_acceleration_m_s2: 1.5 },
    improvements: [joists_260(), cross_bracing(), screed_60(), joists_260_and_screed()],
  }

  job.seats[2].limits.peak_acceleration_m_s2 = 0.8
  job
}

// A span of 4.2 m, with a screed on joists of 100 by 240 mm.
pub fn screeded_room(width_mm: Int) -> Job {
  floor = Floor {
    spans_mm: [4200],
    width_mm,
    sides: :supported,
    damping_percent: 3,
    joists: Joists { ..room().joists, width_mm: 100, depth_mm: 240 },
    decking: room().decking,
    topping: screed_60().topping,
  }

  Job {
    floor,
    seats: [Seat { name: "Sofa", x_mm: 2100, y_mm: 3500 }],
    walks: [across(75, [(2800, 500), (2800, 4500)])],
    paces_hz: [1.8, 2.0, 2.2],
    limits: Limits { kb_max: 6 },
  }
}

// A landing of 1.2 m, which the stairs part from the rest of the span.
pub fn stair_hall() -> Job {
  stairs = Opening { x_mm: 1200, y_mm: 0, length_mm: 2000, width_mm: 2000, plies: 2 }
  Job {
    floor: Floor { ..example_floor([6000], 2000), openings: [stairs] },
    seats: [Seat { name: "Landing", x_mm: 900, y_mm: 1000 }],
    walks: [Walk { name: "w", walkers: [walker_along([(900, 250), (900, 1750)])] }],
    paces_hz: [1.8, 2.0, 2.2],
    limits: Limits { kb_max: 1 },
    improvements: [joists_260(), joists_260_and_screed()],
  }
}
