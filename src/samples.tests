// Values that the tests of several modules start from.

import ./floor { Bracing, Floor, Joists, Layer, Opening }

// A room of 4 m by 3 m, with six joists of 80 by 200 mm under 22 mm boards.
pub fn room() -> Floor {
  Floor {
    spans_mm: [4000],
    width_mm: 3000,
    sides: :supported,
    damping_percent: 2,
    joists: Joists {
      width_mm: 80,
      depth_mm: 200,
      max_spacing_mm: 625,
      e_n_mm2: 11000,
      g_n_mm2: 690,
      density_kg_m3: 420,
    },
    decking: Layer { thickness_mm: 22, density_kg_m3: 600, e_n_mm2: 4900 },
    extra_mass_kg_m2: 40,
  }
}

pub fn stairs() -> Opening {
  Opening { x_mm: 500, y_mm: 400, length_mm: 2000, width_mm: 1000 }
}

pub fn struts() -> Bracing {
  Bracing {
    rows_x_mm: [2000],
    width_mm: 40,
    depth_mm: 60,
    e_n_mm2: 11000,
    density_kg_m3: 420,
    slip_n_mm: 3000,
  }
}
