import ./answers { report_on }
import ./houses { living_room }
import ./job { Walk }
import ./plan { Point }
import ./samples { Sketches, sketched_floor, small_job }
import ./study { Option }

fn motion(acceleration: Amount, velocity: Amount) -> Motion {
  Motion {
    peak_acceleration_m_s2: acceleration,
    rms_velocity_mm_s: velocity,
    peak_deflection_mm: 0.1,
    kb_max: 2,
  }
}

fn summarized(job: Job, motions: Motions) -> OptionSummary {
  option = Option { name: "a", cost_eur: 0, floor: job.floor }
  summarize_option(job, Outcome { option, modes_hz: [9], motions, passes: false })
}

// The sofa's limit is 4 mm/s, and the desk's is 2.
fn sample() -> OptionSummary {
  var job = Job { ..small_job(), paces_hz: [1.8, 2.0] }
  job.seats.push(Seat { name: "desk", x_mm: 1, y_mm: 1, limits: Limits { rms_velocity_mm_s: 2 } })
  job.walks.push(Walk { ..job.walks[0], name: "back" })
  motions: study.Motions = [
    [[motion(0.9, 1), motion(0.1, 1)], [motion(0.1, 5), motion(0.1, 1)]],
    [[motion(0.1, 5.001), motion(0.1, 1)], [motion(0.1, 1), motion(0.2, 3)]],
  ]

  summarized(job, motions)
}

fn brief(reading: Reading) -> Text {
  "{reading.seat} {reading.walk} {reading.pace_hz} {reading.percent_of_limit}"
}

test "the troublesome pace is the one furthest over a limit, and not the one with most motion" {
  expect brief(sample().worst) == "desk back 2 150"
}

test "each seat has its own worst reading, and the largest of each measure" {
  seats = sample().seats
  expect seats.map(seat => brief(seat.worst)) == ["sofa along 2 126", "desk back 2 150"]
  expect seats.map(seat => seat.peaks) == [motion(0.9, 5.001), motion(0.2, 3)]
}

test "each pace has its own worst reading" {
  expect sample().worst_by_pace.map(brief) == ["sofa back 1.8 125", "desk back 2 150"]
}

expect sample().joists_y_mm.size == 6 and sample().widest_spacing_mm == 600

type Spacing = Int where 100 <= it <= 700
type Few = Int where 0 <= it <= 2

// A plain version, which saws across the floor every half metre and looks for timber and for deck.
test "the joists that are reported are those with timber, and the widest bay has floor on it" (
  sketches: Sketches,
  wells: Few,
  spacing: Spacing,
) {
  var drawn = copy sketches
  for i in 0..min(wells, drawn.size) { drawn[i].xs = (0, 8) }
  var floor = Floor { ..sketched_floor(drawn), width_mm: 2000 }
  floor.joists.max_spacing_mm = spacing

  var joists = List<Int>(), widest = 0
  for x_mm in 250..4500 by 500 {
    ends = floor.setting_out_lines().filter(y_mm => is_floor(floor, Point { x_mm, y_mm }))
    for i, y in ends {
      joists.push_unique(y)
      if i > 0 and is_floor(floor, Point { x_mm, y_mm: y - 1 }) {
        widest = max(widest, y - ends[i - 1])
      }
    }
  }

  found = summarized(Job { ..small_job(), floor }, [[[motion(1, 1)]]])
  expect found.joists_y_mm == joists.sorted() and found.widest_spacing_mm == widest
}

fn is_floor(floor: Floor, point: Point) -> Bool {
  not floor.openings.any(opening => {
    0 < point.x_mm - opening.x_mm < opening.length_mm
      and 0 < point.y_mm - opening.y_mm < opening.width_mm
  })
}

test "a resonance between the tested paces is pointed out" {
  expect untested_resonances([5.7, 7.6, 8.4, 30], [2.2, 1.8, 2.0]) == [1.9, 2.1]
  expect untested_resonances([7.6], [1.8, 1.91, 2.0]) == []  // close enough to a tested pace
  expect untested_resonances([7.6], [2.0, 2.2]) == []        // slower than anyone was asked to walk
}

// One seat with a limit of 4 mm/s, and its velocity at each of three paces.
fn worst_among(velocities: [Amount]) -> (Text, Text) {
  job = Job { ..small_job(), paces_hz: [2.2, 1.8, 2.0] }
  motions: Motions = velocities.map(velocity => [[motion(0.1, velocity)]])
  found = summarized(job, motions)
  (brief(found.worst), brief(found.seats[0].worst))
}

test "paces that show the same percentage are told apart by their figures" {
  expect worst_among([5.001, 5.04, 5.039]) == ("sofa along 1.8 126", "sofa along 1.8 126")
  expect worst_among([5.001, 5.002, 5.003]) == ("sofa along 2 126", "sofa along 2 126")
}

test "of two paces that are just as bad, the first listed is the troublesome one" {
  expect worst_among([1, 5, 5]).0 == "sofa along 1.8 125"
  expect worst_among([5, 5, 1]).0 == "sofa along 2.2 125"
}

test "a seat's largest velocity, deflection and KB needn't come from its worst reading" {
  job = Job {
    ..small_job(),
    paces_hz: [1.8, 2.0, 2.2],
    limits: Limits { peak_acceleration_m_s2: 1 },
  }

  deep = Motion { ..motion(0.1, 1), peak_deflection_mm: 0.7, kb_max: 9 }
  motions: Motions = [[[motion(0.1, 8)]], [[motion(0.9, 1)]], [[deep]]]
  seat = summarized(job, motions).seats[0]
  expect brief(seat.worst) == "sofa along 2 90"
  expect seat.peaks == Motion { ..motion(0.9, 8), peak_deflection_mm: 0.7, kb_max: 9 }
}

expect sample().share == 1_500_000

test "each of the first eight harmonics is pointed out, slowest pace first, if it's over 1% from those tested" {
  expect untested_resonances([2.1, 4, 5.7, 7.2, 9.9], [1.6, 2.2])
    == [1.65, 1.8, 1.9, 1.98, 2.0, 2.1]
  expect untested_resonances([16, 18.1], [1.9, 2.1]) == [2.0]  // the eighth, and not the ninth
  expect untested_resonances([8], [1.8, 1.97, 2.03]) == [2.0]
}

// At 2.12 Hz, whose fifth harmonic meets the first mode, it fails at 104%.
test "a floor that passes is warned of the pace that would fail it" {
  job = living_room()
  expect report_on(Job { ..job, paces_hz: [2.12] }).ends_with("at 104% of a limit.")
  expect report_on(job) == """
    as designed: passes
    11 joists, at most 575 mm apart. 16 modes retained, up to 62.0 Hz.
    Seat          Peak m/s²         RMS mm/s  Peak mm  KB max  Of limit  Worst pace  Worst walk
    Sofa              2.043  11.933 ≤ 14.000    0.935  13.281       86%      2.2 Hz  stairs to kitchen
    Dining table      2.121  11.432 ≤ 14.000    0.965  12.157       82%      2.2 Hz  two to the balcony
    Teacups           2.584   6.379 ≤ 14.000    0.640   6.387       46%      2.2 Hz  two to the balcony
    Not tested: a pace of 1.65 Hz or 1.68 Hz or 1.76 Hz or 1.92 Hz or 2.05 Hz or 2.12 Hz would resonate with this floor, and may be worse.

    The worst seat's share of its limit, at each pace
    Pace, Hz     1.6  1.8  2.0  2.2
    as designed  41%  80%  63%  86%

    Option       Cost, €  First mode  Of limit  Troublesome pace  Worst seat  Result
    as designed     0.00     10.6 Hz       86%            2.2 Hz  Sofa        passes

    The floor passes as designed, and needs no improvement.
    """
}

type Hundredths = Int where 100 <= it <= 280
type Harmonic = Int where 1 <= it <= 12
type Resonances = List<(Hundredths, Harmonic)> where it.size <= 6
type Twentieths = Int where 20 <= it <= 56
type Tested = List<Twentieths> where 2 <= it.size <= 5

// A plain version in whole numbers, which asks of each pace whether one of its harmonics is a mode.
// A mode that lies just halfway between two hundredths of a pace may be rounded to either.
test "the warning has just the untested paces at which one of eight harmonics meets any mode" (
  resonances: Resonances,
  twentieths: Tested,
) {
  modes = resonances.map(((pace, harmonic)) => pace * harmonic)
  tested = twentieths.map(pace => 5 * pace)
  warned = untested_resonances(
    modes.map(mode => comfort.Thousandths.units(10 * mode)),
    tested.map(pace => F64(pace) / 100.0),
  )

  for pace in 1..=400 {
    is_untested = tested.any(other => other < pace)
      and tested.any(other => other > pace)
      and tested.all(other => 100 * (other - pace).abs() > pace)
    is_warned = warned.has(F64(pace) / 100.0)
    var is_near_a_mode = false
    for mode in modes {
      for harmonic in 1..=8 {
        miss = 2 * (mode - pace * harmonic).abs()
        if miss <= harmonic { is_near_a_mode = true }
        if miss < harmonic { expect is_warned == is_untested }
      }
    }

    expect is_near_a_mode or not is_warned
  }
}
