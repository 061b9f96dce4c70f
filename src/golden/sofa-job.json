{
  "floor": {
    "spans_mm": [4200], "width_mm": 2400, "sides": "supported", "damping_percent": 2,
    "joists": { "width_mm": 100, "depth_mm": 220, "max_spacing_mm": 625,
                "e_n_mm2": 11000, "g_n_mm2": 690, "density_kg_m3": 420 },
    "decking": { "thickness_mm": 22, "density_kg_m3": 600, "e_n_mm2": 4900, "g_n_mm2": 1080 },
    "topping": { "thickness_mm": 25, "density_kg_m3": 1150, "e_n_mm2": 3800 },
    "extra_mass_kg_m2": 30,
    "openings": []
  },
  "seats": [{ "name": "Sofa", "x_mm": 2100, "y_mm": 1300 }],
  "walks": [{ "name": "along", "walkers": [
    { "mass_kg": 78, "route": [{ "x_mm": 400, "y_mm": 1000 }, { "x_mm": 3800, "y_mm": 1000 }] }
  ] }],
  "paces_hz": [1.8, 2.2],
  "limits": { "kb_max": 4 },
  "improvements": [{ "name": "260 mm joists", "cost_eur": 340, "joist_depth_mm": 260 }],
  "floor_limits": { "min_first_mode_hz": 8, "max_sag_1kn_mm": 0.5 },
  "modes_up_to_hz": 40
}
