{
  "floor": {
    "spans_mm": [4600],
    "width_mm": 5600,
    "sides": "supported",
    "damping_percent": 2,
    "joists": {
      "width_mm": 100, "depth_mm": 220, "max_spacing_mm": 625,
      "e_n_mm2": 11000, "g_n_mm2": 690, "density_kg_m3": 420
    },
    "decking": { "thickness_mm": 22, "density_kg_m3": 600, "e_n_mm2": 4900, "g_n_mm2": 1080 },
    "topping": { "thickness_mm": 25, "density_kg_m3": 1150, "e_n_mm2": 3800 },
    "extra_mass_kg_m2": 30,
    "openings": [{ "x_mm": 0, "y_mm": 0, "length_mm": 2800, "width_mm": 1000, "plies": 2 }]
  },
  "seats": [
    { "name": "Sofa", "x_mm": 2300, "y_mm": 4200 },
    { "name": "Dining table", "x_mm": 2400, "y_mm": 2600 },
    { "name": "Teacups", "x_mm": 3900, "y_mm": 3400, "limits": { "peak_acceleration_m_s2": 0.8 } }
  ],
  "walks": [
    {
      "name": "stairs to kitchen",
      "walkers": [
        { "mass_kg": 75, "route": [{ "x_mm": 3000, "y_mm": 500 }, { "x_mm": 3000, "y_mm": 5300 }] }
      ]
    },
    {
      "name": "two to the balcony",
      "walkers": [
        { "mass_kg": 85, "route": [{ "x_mm": 300, "y_mm": 3300 }, { "x_mm": 4400, "y_mm": 3300 }] },
        {
          "mass_kg": 60, "step_mm": 650, "delay_steps": 2.5,
          "route": [{ "x_mm": 300, "y_mm": 1600 }, { "x_mm": 3300, "y_mm": 1600 }, { "x_mm": 4400, "y_mm": 2700 }]
        }
      ]
    }
  ],
  "paces_hz": [1.6, 1.7, 1.8, 1.9, 2.0, 2.1, 2.2],
  "limits": { "rms_velocity_mm_s": 6, "peak_acceleration_m_s2": 1.5 },
  "improvements": [
    { "name": "260 mm joists", "cost_eur": 340, "joist_depth_mm": 260 },
    {
      "name": "cross bracing", "cost_eur": 280,
      "bracing": {
        "rows_x_mm": [1500, 3100], "width_mm": 40, "depth_mm": 60,
        "e_n_mm2": 11000, "density_kg_m3": 420, "slip_n_mm": 3000
      }
    },
    {
      "name": "60 mm screed", "cost_eur": 780, "damping_percent": 3,
      "topping": { "thickness_mm": 60, "density_kg_m3": 2100, "e_n_mm2": 25000, "g_n_mm2": 10000 }
    },
    {
      "name": "260 mm joists and screed", "cost_eur": 1120, "joist_depth_mm": 260, "damping_percent": 3,
      "topping": { "thickness_mm": 60, "density_kg_m3": 2100, "e_n_mm2": 25000, "g_n_mm2": 10000 }
    }
  ]
}
