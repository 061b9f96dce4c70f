{
  "recommended": null,
  "options": [
    {
      "name": "as designed",
      "cost_eur": 0.00,
      "passes": false,
      "percent_of_limit": 606,
      "governed_by": "walking",
      "joists_y_mm": [
        0,
        600,
        1200,
        1800,
        2400
      ],
      "widest_spacing_mm": 600,
      "modes_hz": [
        13.330,
        18.657,
        28.174
      ],
      "floor_checks": {
        "limits": {
          "min_first_mode_hz": 8.000,
          "max_sag_1kn_mm": 0.500
        },
        "first_mode_hz": 13.329,
        "sag_1kn_mm": 0.833,
        "sag_at": {
          "x_mm": 2100,
          "y_mm": 1200
        }
      },
      "worst": {
        "seat": "Sofa",
        "walk": "along",
        "pace_hz": 2.2,
        "motion": {
          "peak_acceleration_m_s2": 4.324,
          "rms_velocity_mm_s": 22.894,
          "peak_deflection_mm": 1.209,
          "kb_max": 24.222
        },
        "percent_of_limit": 606
      },
      "seats": [
        {
          "limits": {
            "kb_max": 4.000
          },
          "peaks": {
            "peak_acceleration_m_s2": 4.324,
            "rms_velocity_mm_s": 22.894,
            "peak_deflection_mm": 1.209,
            "kb_max": 24.222
          },
          "worst": {
            "seat": "Sofa",
            "walk": "along",
            "pace_hz": 2.2,
            "motion": {
              "peak_acceleration_m_s2": 4.324,
              "rms_velocity_mm_s": 22.894,
              "peak_deflection_mm": 1.209,
              "kb_max": 24.222
            },
            "percent_of_limit": 606
          }
        }
      ],
      "worst_by_pace": [
        {
          "seat": "Sofa",
          "walk": "along",
          "pace_hz": 1.8,
          "motion": {
            "peak_acceleration_m_s2": 1.981,
            "rms_velocity_mm_s": 8.337,
            "peak_deflection_mm": 0.834,
            "kb_max": 9.168
          },
          "percent_of_limit": 230
        },
        {
          "seat": "Sofa",
          "walk": "along",
          "pace_hz": 2.2,
          "motion": {
            "peak_acceleration_m_s2": 4.324,
            "rms_velocity_mm_s": 22.894,
            "peak_deflection_mm": 1.209,
            "kb_max": 24.222
          },
          "percent_of_limit": 606
        }
      ],
      "untested_resonant_paces_hz": [
        1.9
      ]
    },
    {
      "name": "260 mm joists",
      "cost_eur": 340.00,
      "passes": false,
      "percent_of_limit": 268,
      "governed_by": "walking",
      "joists_y_mm": [
        0,
        600,
        1200,
        1800,
        2400
      ],
      "widest_spacing_mm": 600,
      "modes_hz": [
        16.408,
        21.061,
        29.581
      ],
      "floor_checks": {
        "limits": {
          "min_first_mode_hz": 8.000,
          "max_sag_1kn_mm": 0.500
        },
        "first_mode_hz": 16.407,
        "sag_1kn_mm": 0.567,
        "sag_at": {
          "x_mm": 2100,
          "y_mm": 1200
        }
      },
      "worst": {
        "seat": "Sofa",
        "walk": "along",
        "pace_hz": 1.8,
        "motion": {
          "peak_acceleration_m_s2": 2.155,
          "rms_velocity_mm_s": 9.593,
          "peak_deflection_mm": 0.636,
          "kb_max": 10.711
        },
        "percent_of_limit": 268
      },
      "seats": [
        {
          "limits": {
            "kb_max": 4.000
          },
          "peaks": {
            "peak_acceleration_m_s2": 2.155,
            "rms_velocity_mm_s": 9.593,
            "peak_deflection_mm": 0.636,
            "kb_max": 10.711
          },
          "worst": {
            "seat": "Sofa",
            "walk": "along",
            "pace_hz": 1.8,
            "motion": {
              "peak_acceleration_m_s2": 2.155,
              "rms_velocity_mm_s": 9.593,
              "peak_deflection_mm": 0.636,
              "kb_max": 10.711
            },
            "percent_of_limit": 268
          }
        }
      ],
      "worst_by_pace": [
        {
          "seat": "Sofa",
          "walk": "along",
          "pace_hz": 1.8,
          "motion": {
            "peak_acceleration_m_s2": 2.155,
            "rms_velocity_mm_s": 9.593,
            "peak_deflection_mm": 0.636,
            "kb_max": 10.711
          },
          "percent_of_limit": 268
        },
        {
          "seat": "Sofa",
          "walk": "along",
          "pace_hz": 2.2,
          "motion": {
            "peak_acceleration_m_s2": 2.064,
            "rms_velocity_mm_s": 8.087,
            "peak_deflection_mm": 0.597,
            "kb_max": 9.133
          },
          "percent_of_limit": 229
        }
      ],
      "untested_resonant_paces_hz": [
        2.05
      ]
    }
  ]
}
