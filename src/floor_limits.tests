fn checks(min_first_mode_hz: Limit?, max_sag_1kn_mm: Limit?) -> FloorChecks {
  FloorChecks {
    limits: FloorLimits { min_first_mode_hz, max_sag_1kn_mm },
    first_mode_hz: 9,
    sag_1kn_mm: 0.4,
    sag_at: Point { x_mm: 2000, y_mm: 600 },
  }
}

fn passes(hz: Limit?, mm: Limit?) -> Bool { checks(hz, mm).pass() }

test passes {
  9, 0.4      => true
  9, none     => true
  none, 0.4   => true
  9.001, 5    => false
  9.001, none => false
  1, 0.399    => false
  none, 0.399 => false
}

fn governing_of(walking: Share, hz: Limit?, mm: Limit?) -> (Int, Criterion) {
  found = governing(walking, checks(hz, mm))
  (found.share, found.criterion)
}

test governing_of {
  0, 8, none        => (888_889, :first_mode)
  0, none, 0.3      => (1_333_334, :sag)
  500_000, 4.5, 0.8 => (500_000, :walking)
  499_999, 4.5, 0.8 => (500_000, :first_mode)
  499_999, 4.4, 0.8 => (500_000, :sag)
  500_000, 4.4, 0.8 => (500_000, :walking)
  0, 0.001, 3590    => (112, :first_mode)  // 111.1 and 111.4 millionths tie
}
