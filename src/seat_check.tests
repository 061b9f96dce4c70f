import ./answers { choice, refusal_of, report_on }
import ./beams { beam_bending, beam_hz, beam_job }
import ./comfort { Limits }
import ./floor { Opening, Sides, Spans }
import ./gait { Spot }
import ./houses { across, living_room, stair_hall }
import ./job { Seat, Walk }
import ./response
import ./samples {
  example_floor, joists_of_depth, room, small_job, stairs, treading_at, walker_along,
}
import ./study

test "a piece of floor ends at the nearest wall or opening each way, in any order" {
  hatches = [3000, 3600, 4500].map(x_mm => Opening { ..stairs(), x_mm, length_mm: 200 })
  openings = each([stairs()] + hatches, hatches.reversed() + [stairs()])
  floor = Floor { ..room(), spans_mm: [4000, 2000], openings }
  expect [100, 2600, 3300, 3900, 4100, 5000].map(x_mm => floor.piece_around(Point {
    x_mm,
    y_mm: 401,
  })) == [(0, 500), (2500, 3000), (3200, 3600), (3800, 4000), (4000, 4500), (4700, 6000)]

  // A trimmer runs on past its opening.
  expect floor.piece_around(Point { x_mm: 2600, y_mm: each(399, 400, 1400) }) == (0, 4000)
}

test "the default cutoff is enough all over an ordinary floor, even beside its walls" {
  spans_mm: Spans = each([4000], [4000, 3000, 4000])
  floor = Floor { ..room(), spans_mm, sides: each(Sides.all), openings: [stairs()] }
  modes = Modes.of(floor, 80)
  for x_mm in [1, 200, 2600, 3999, 4001, 5500, 6999, 7001, 9000, 10_999] {
    for y_mm in [0, 1, 200, 1500, 2999, 3000] {
      if x_mm > floor.length_mm() { continue }
      if floor.sides is :supported and y_mm is 0 | 3000 { continue }  // no seat may be on a wall
      expect are_enough_at(modes, Point { x_mm, y_mm }, floor)
    }
  }
}

test "a seat is judged by its own span's modes" {
  floor = Floor { ..room(), spans_mm: [4000, 1500, 4000], width_mm: 1200 }
  (cutoff_hz, expected) = each((80.0, [true, false, true]), (250.0, [true, true, true]))
  modes = Modes.of(floor, cutoff_hz)
  expect [3999, 4001, 5501].map(x_mm => are_enough_at(modes, Point { x_mm, y_mm: 600 }, floor))
    == expected
}

// The cut joists hang from a long header, and are far softer than those that reach both walls.
test "a stiff part of a span is judged by its own modes, and not by those of a soft part" {
  opening = Opening { x_mm: 150, y_mm: 1200, length_mm: 650, width_mm: 2400 }
  floor = Floor { ..room(), spans_mm: [1300], width_mm: 3600, sides: :free, openings: [opening] }
  modes = Modes.of(floor, 80)
  expect are_enough_at(modes, Point { x_mm: 900, y_mm: 2400 }, floor)
  expect not are_enough_at(modes, Point { x_mm: 700, y_mm: 100 }, floor)
}

// Someone walks the length of a hallway of 2.2 m, whose joists run on over a room of 6 m.
fn hallway_job() -> Job {
  Job {
    floor: Floor { ..room(), spans_mm: [2200, 6000] },
    seats: [
      Seat { name: "sofa", x_mm: 5000, y_mm: 1200 },
      Seat { name: "bench", x_mm: 1100, y_mm: 1200 },
    ],
    walks: [Walk { name: "hallway", walkers: [walker_along([(1100, 450), (1100, 2700)])] }],
    paces_hz: [2.0],
    limits: Limits { peak_acceleration_m_s2: 1 },
    improvements: [joists_of_depth("deeper", 500, 300)],
  }
}

test "joists that only lift a span's modes over the cutoff aren't sold as a cure" {
  expect choice(Job { ..hallway_job(), modes_up_to_hz: 160 }) == "nothing"
  expect choice(hallway_job()) fails Refusal {
    reason: `option "deeper": the retained modes miss how the floor moves under seat "bench", so raise modes_up_to_hz`,
  }
}

test "a seat on a span of 380 mm, beside one of 4,600, is refused" {
  job = Job {
    ..living_room(),
    floor: example_floor([4600, 380], 5600),
    seats: [Seat { name: "Ledge", x_mm: 4790, y_mm: 2800 }],
    walks: [across(75, [(4790, 550), (4790, 5300)])],
  }

  expect refusal_of(job)
    == `option "as designed": the retained modes miss how the floor moves under seat "Ledge", so raise modes_up_to_hz`
}

type Decimetres = Int where 12 <= it <= 60
type Hertz = Int where 1 <= it <= 300

// Slow treading on a well-damped beam bends it as a standing load would. By the three-moment
// equation, a load P in the middle of span a, beside span b, sinks it by
// P a³ (1/48 - 3a / 256 (a + b)) / EI.
test "a seat that is given figures sinks about as the beam tables say, whatever is beside it" (
  own: Decimetres,
  other: Decimetres,
  is_first: Bool,
  cutoff: Hertz,
) {
  x_mm = 50 * own + if is_first { 0 } else { 100 * other }
  var job = Job {
    ..beam_job(),
    seats: [Seat { name: "sofa", x_mm, y_mm: 300 }],
    walks: [Walk { name: "a step", walkers: [treading_at(x_mm, 300)] }],
    paces_hz: [1.0],
    modes_up_to_hz: F64(cutoff),
    time_step_ms: 0.25,
  }

  job.floor.spans_mm = if is_first { [100 * own, 100 * other] } else { [100 * other, 100 * own] }
  job.floor.damping_percent = 50

  (a, b) = (F64(own) / 10.0, F64(other) / 10.0)
  studied = study.run(job) catch refusal {
    // Only the shorter span may be refused, and only under twice the mode that it has by itself.
    expect refusal.reason.ends_with("raise modes_up_to_hz")
    expect own < other and F64(cutoff) < 2.0 * beam_hz(a)
    return
  }

  expected_mm =
    1000.0 * 75.0 * 9.81 * a.powi(3) * (1.0 / 48.0 - 3.0 * a / (256.0 * (a + b))) / beam_bending
  found_mm = F64(studied.outcomes[0].motions[0][0][0].peak_deflection_mm.units) / 1000.0
  expect (found_mm / expected_mm).is_near(1, 0.25)
}

type ShortSpan = Int where 2 <= it <= 1200

test "however short a seat's span is, it gets no figures from modes that are all below its own" (
  own_mm: ShortSpan,
  other: Decimetres,
  is_first: Bool,
  cutoff: Hertz,
) {
  var job = Job { ..beam_job(), modes_up_to_hz: F64(cutoff) }
  job.floor.spans_mm = if is_first { [own_mm, 200 * other] } else { [200 * other, own_mm] }
  job.seats[0].x_mm = own_mm / 2 + if is_first { 0 } else { 200 * other }
  modes = Modes.of(job.floor, job.modes_up_to_hz)
  check_seats(job, job.floor, modes) catch refusal {
    expect refusal.reason.ends_with("raise modes_up_to_hz")
    expect F64(cutoff) < 2.0 * beam_hz(F64(own_mm) / 1000.0)
    return
  }

  expect modes.frequencies_hz().any(hz => hz >= beam_hz(F64(own_mm) / 1000.0))
}

test "joists that only lift a landing's modes over the cutoff aren't recommended" {
  expect refusal_of(stair_hall())
    == `option "260 mm joists": the retained modes miss how the floor moves under seat "Landing", so raise modes_up_to_hz`
  expect report_on(Job { ..stair_hall(), modes_up_to_hz: 100 }) == """
    as designed: fails
    5 joists, at most 500 mm apart. 5 modes retained, up to 77.0 Hz.
    Seat     Peak m/s²  RMS mm/s  Peak mm         KB max  Of limit  Worst pace  Worst walk
    Landing      2.381     1.022    0.057  1.859 > 1.000      186%      2.2 Hz  w

    260 mm joists: fails
    5 joists, at most 500 mm apart. 5 modes retained, up to 94.8 Hz.
    Seat     Peak m/s²  RMS mm/s  Peak mm         KB max  Of limit  Worst pace  Worst walk
    Landing      1.812     0.581    0.034  1.090 > 1.000      109%      2.2 Hz  w

    260 mm joists and screed: passes
    5 joists, at most 500 mm apart. 4 modes retained, up to 88.7 Hz.
    Seat     Peak m/s²  RMS mm/s  Peak mm         KB max  Of limit  Worst pace  Worst walk
    Landing      1.231     0.459    0.030  0.883 ≤ 1.000       89%      2.2 Hz  w

    The worst seat's share of its limit, at each pace
    Pace, Hz                   1.8   2.0   2.2
    as designed               140%  163%  186%
    260 mm joists              82%   96%  109%
    260 mm joists and screed   67%   78%   89%

    Option                    Cost, €  First mode  Of limit  Troublesome pace  Worst seat  Result
    as designed                  0.00     29.2 Hz      186%            2.2 Hz  Landing     fails
    260 mm joists              340.00     36.1 Hz      109%            2.2 Hz  Landing     fails
    260 mm joists and screed  1120.00     35.6 Hz       89%            2.2 Hz  Landing     passes

    The cheapest improvement that passes is "260 mm joists and screed", for 1120.00 €.
    """
}

test "a seat between a trimmer and a cut joist is judged by the landing, and not the whole trimmer" {
  stairs = Opening { x_mm: 300, y_mm: 1000, length_mm: 2400, width_mm: 1200, plies: 2 }
  job = Job {
    floor: Floor { ..example_floor([4600], 4000), openings: [stairs] },
    seats: [Seat { name: "Landing", x_mm: 150, y_mm: 1400 }],
    walks: [across(75, [(150, 300), (150, 3700)])],
    paces_hz: [2.0],
    limits: Limits { kb_max: 2 },
  }

  expect refusal_of(job)
    == `option "as designed": the retained modes miss how the floor moves under seat "Landing", so raise modes_up_to_hz`
}

type Landing = Int where 2 <= it <= 16
type Across = Int where 1 <= it <= 9

// The retained modes leave out the rest of the motion, so they can't be asked for all of it.
test "a seat on a landing that is given figures gets half the KB of a far higher cutoff, or more" (
  landing: Landing,
  across: Across,
  is_first: Bool,
  sides: Sides,
) {
  (x_mm, y_mm) = (if is_first { 50 * landing } else { 5000 - 50 * landing }, 200 * across)
  well = Opening {
    x_mm: if is_first { 100 * landing } else { 4000 - 100 * landing },
    y_mm: 0,
    length_mm: 1000,
    width_mm: 2000,
    plies: 2,
  }

  job = Job {
    ..small_job(),
    floor: Floor { ..room(), spans_mm: [5000], width_mm: 2000, sides, openings: [well] },
    seats: [Seat { name: "bench", x_mm, y_mm }],
    walks: [Walk { name: "a step", walkers: [treading_at(x_mm, y_mm)] }],
    modes_up_to_hz: 80,
    time_step_ms: 1,
  }

  studied = study.run(job) catch refusal {
    expect refusal.reason.ends_with("raise modes_up_to_hz")
    return
  }

  seat = Spot.at(job.seats[0].point())
  fuller = response.simulate_walk(Modes.of(job.floor, 250), job.walks[0].walkers, 2, [seat], 0.001)
  found = studied.outcomes[0].motions[0][0][0].kb_max
  expect F64(2 * found.units) >= 1000.0 * fuller[0].kb
}
