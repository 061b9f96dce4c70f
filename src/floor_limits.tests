fn checks(min_first_mode_hz: Limit?, max_sag_1kn_mm: Limit?) -> FloorChecks {
  FloorChecks {
    limits: FloorLimits { min_first_mode_hz, max_sag_1kn_mm },
    first_mode_hz: 9,
    sag_1kn_mm: 0.4,
    sag_at: Point { x_mm: 2000, y_mm: 600 },
  }
}

fn passes(hz: Limit?, mm: Limit?) -> Bool { checks(hz, mm).pass() }

test passes {
  9, 0.4      => true
  9, none     => true
  none, 0.4   => true
  9.001, 5    => false
  9.001, none => false
  1, 0.399    => false
  none, 0.399 => false
}
