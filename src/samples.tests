// Values that the tests of several modules start from.

import ./comfort { Limits }
import ./floor { Bracing, Floor, Joists, Layer, Opening, Spans }
import ./gait { Walker }
import ./improvement { Euros, Improvement }
import ./job { Job, Seat, Walk }
import ./plan { Point }

// A room of 4 m by 3 m, with six joists of 80 by 200 mm under 22 mm boards.
pub fn room() -> Floor {
  Floor {
    spans_mm: [4000],
    width_mm: 3000,
    sides: :supported,
    damping_percent: 2,
    joists: Joists {
      width_mm: 80,
      depth_mm: 200,
      max_spacing_mm: 625,
      e_n_mm2: 11000,
      g_n_mm2: 690,
      density_kg_m3: 420,
    },
    decking: Layer { thickness_mm: 22, density_kg_m3: 600, e_n_mm2: 4900 },
    extra_mass_kg_m2: 40,
  }
}

// The example's timbers and layers, with no opening.
pub fn example_floor(spans_mm: Spans, width_mm: Int) -> Floor {
  Floor {
    ..room(),
    spans_mm,
    width_mm,
    joists: Joists { ..room().joists, width_mm: 100, depth_mm: 220 },
    decking: Layer { ..room().decking, g_n_mm2: 1080 },
    topping: Layer { thickness_mm: 25, density_kg_m3: 1150, e_n_mm2: 3800 },
    extra_mass_kg_m2: 30,
  }
}

pub fn stairs() -> Opening {
  Opening { x_mm: 500, y_mm: 400, length_mm: 2000, width_mm: 1000 }
}

pub fn struts() -> Bracing {
  Bracing {
    rows_x_mm: [2000],
    width_mm: 40,
    depth_mm: 60,
    e_n_mm2: 11000,
    density_kg_m3: 420,
    slip_n_mm: 3000,
  }
}

pub fn screed_layer() -> Layer {
  Layer { thickness_mm: 50, density_kg_m3: 2000, e_n_mm2: 25000 }
}

pub fn walker_along(corners: [(Int, Int)]) -> Walker {
  Walker { mass_kg: 75, route: corners.map(((x_mm, y_mm)) => Point { x_mm, y_mm }) }
}

// Two footfalls, a millimetre apart.
pub fn treading_at(x_mm: Int, y_mm: Int) -> Walker {
  Walker { ..walker_along([(x_mm, y_mm), (x_mm + 1, y_mm)]), step_mm: 1 }
}

pub fn joists_of_depth(name: Str, cost_eur: Euros, joist_depth_mm: Int) -> Improvement {
  Improvement { name, cost_eur, joist_depth_mm }
}

// One person walks the length of the room, past one seat.
pub fn small_job() -> Job {
  Job {
    floor: room(),
    seats: [Seat { name: "sofa", x_mm: 2800, y_mm: 1300 }],
    walks: [Walk { name: "along", walkers: [walker_along([(500, 1800), (3500, 1800)])] }],
    paces_hz: [2.0],
    limits: Limits { rms_velocity_mm_s: 4 },
    modes_up_to_hz: 30,
    time_step_ms: 2,
  }
}

// Coarse steps make openings often end on a wall, fill a span or share a trimmer.
type HalfMetres = Int where 0 <= it <= 8
type Fifths = Int where 0 <= it <= 8
type FewPlies = Int where 1 <= it <= 5
pub data Sketch { xs: (HalfMetres, HalfMetres), ys: (Fifths, Fifths), plies: FewPlies }
pub type Sketches = List<Sketch> where it.size <= 4

pub const sketched_spans = [(0, 1500), (1500, 2500), (2500, 4500)]

// A floor of those three spans, with each sketched opening that is clear of the earlier ones.
pub fn sketched_floor(sketches: Sketches) -> Floor {
  var floor = Floor { ..room(), spans_mm: [1500, 1000, 2000], width_mm: 1800, sides: :free }
  for Sketch { xs, ys, plies } in sketches {
    opening = Opening {
      x_mm: 500 * min(xs.0, xs.1),
      y_mm: 200 * min(ys.0, ys.1),
      length_mm: 500 * ((xs.0 - xs.1).abs() + 1),
      width_mm: 200 * ((ys.0 - ys.1).abs() + 1),
      plies,
    }

    if not floor.openings.any(other => other.area().meets(opening.area())) {
      floor.openings.push(opening)
    }
  }

  floor
}

// How many plies a framer would lay at `y`, between two walls.
pub fn plies_as_built(floor: Floor, from: Int, to: Int, y: Int) -> Int {
  served = floor.openings.filter(opening => {
    area = opening.area()
    min(area.x_to, to) - max(area.x_from, from) > 0 and [area.y_from, area.y_to].has(y)
  })

  served.map(opening => Int(opening.plies)).max() else 1
}
