// Boils a study down to what is reported: each seat's worst motion, and the troublesome pace.

import json { Json }
import ./comfort { Amount, Limits, Motion, Share, percent }
import ./floor { Floor }
import ./floor_limits { Criterion, FloorChecks, governing }
import ./gait { Pace }
import ./improvement { Euros }
import ./job { Job, Seat }
import ./study { Motions, Outcome, Study, covers }

// One seat, on one walk, at one pace.
pub data Reading is Json {
  seat: Text,
  walk: Text,
  pace_hz: Pace,
  motion: Motion,
  percent_of_limit: Int,
}

// `peaks` has the largest of each measure, which needn't all come from the worst reading.
pub data SeatSummary is Json { limits: Limits, peaks: Motion, worst: Reading }

pub data OptionSummary {
  name: Text,
  cost_eur: Euros,
  passes: Bool,
  share: Share = 0,  // the largest that the floor or any seat takes up
  percent_of_limit: Int,
  governed_by: Criterion,
  joists_y_mm: List<Int>,
  widest_spacing_mm: Int,
  modes_hz: List<Amount>,
  floor_checks: FloorChecks? = none,
  worst: Reading,
  seats: List<SeatSummary>,
  worst_by_pace: List<Reading>,
  untested_resonant_paces_hz: List<F64>,
}

// Options are compared by their share, but only its percentage is shown.
pub OptionSummary is Json { skip share }

pub data Summary { recommended: Text?, options: List<OptionSummary> }
pub Summary is Json { writes_null = true }

// Readings are ranked by their share, which is finer than the percentage that they show.
type Ranked { reading: Reading, share: Share }

spec fn share_at(job: Job, motions: Motions, p: Int, w: Int, s: Int) -> Int {
  comfort.largest_share(motions[p][w][s], job.limits_at(job.seats[s]))
}

// Says that this is the reading of some pace, walk and seat, and that `share` is its share of a
// limit.
spec fn is_genuine(job: Job, motions: Motions, reading: Reading, share: Int) -> Bool {
  any p, pace in job.paces_hz {
    any w, walk in job.walks {
      any s, seat in job.seats {
        identical(reading.pace_hz, pace)
          and reading.walk == walk.name
          and reading.seat == seat.name
          and reading.motion == motions[p][w][s]
          and share == share_at(job, motions, p, w, s)
          and (reading.percent_of_limit - 1) * 10_000 < share <= reading.percent_of_limit * 10_000
      }
    }
  }
}

spec fn has_share(readings: [Ranked], share: Int) -> Bool {
  any ranked in readings { ranked.share == share }
}

fn readings_of(job: Job, outcome: Outcome) -> List<Ranked> {
  proved require covers(job, outcome.motions)
  claim every ranked in result {
    is_genuine(job, outcome.motions, ranked.reading, ranked.share)
  }

  claim every p in 0..job.paces_hz.size, w in 0..job.walks.size, s in 0..job.seats.size {
    has_share(result, share_at(job, outcome.motions, p, w, s))
  }

  var readings = List<Ranked>()
  for p, pace_hz in job.paces_hz {
    for w, walk in job.walks {
      for s, seat in job.seats {
        motion = outcome.motions[p][w][s]
        share = comfort.largest_share(motion, job.limits_at(seat))
        reading = Reading {
          seat: seat.name,
          walk: walk.name,
          pace_hz,
          motion,
          percent_of_limit: percent(share),
        }

        readings.push(Ranked { reading, share })
      }
    }
  }

  readings
}

// A tie goes to the earliest pace, then walk, then seat.
fn worst_of(readings: [Ranked]) -> Reading {
  claim any worst in readings {
    identical(result, worst.reading) and every other in readings { other.share <= worst.share }
  }

  worst = readings.min_by(ranked => -ranked.share) else panic("a job has a pace, a walk and a seat")
  worst.reading
}

fn summarize_seat(job: Job, seat: Seat, readings: [Ranked]) -> SeatSummary {
  here = readings.filter(ranked => ranked.reading.seat == seat.name)
  worst = worst_of(here)
  var peaks = worst.motion
  for ranked in here { peaks = peaks.envelope(ranked.reading.motion) }
  SeatSummary { limits: job.limits_at(seat), peaks, worst }
}

const warned_harmonics = 8
const close_enough = 0.01

// Returns the paces, between the slowest and the quickest that were tested, at which a harmonic of
// the footsteps matches a mode and no tested pace comes close. The floor may do worse at those.
fn untested_resonances(modes_hz: [Amount], tested: [Pace]) -> List<F64> {
  var paces = List<F64>()
  for hz in modes_hz {
    for harmonic in 1..=warned_harmonics {
      pace = (F64(hz.units) / 1000.0 / F64(harmonic)).round_to(2)
      is_between = tested.any(other => other < pace) and tested.any(other => other > pace)
      is_tested = tested.any(other => other.is_near(pace, close_enough * pace))
      if is_between and not is_tested { paces.push_unique(pace) }
    }
  }

  paces.sorted_by(pace => pace)
}

// Says that no seat, on any walk at any pace, takes up more of a limit than in this reading.
pub spec fn is_worst(job: Job, motions: Motions, reading: Reading) -> Bool {
  any share: Share {
    is_genuine(job, motions, reading, share)
      and every p in 0..job.paces_hz.size, w in 0..job.walks.size, s in 0..job.seats.size {
        share_at(job, motions, p, w, s) <= share
      }
  }
}

pub spec fn describes(job: Job, outcome: Outcome, summary: OptionSummary) -> Bool {
  summary.name == outcome.option.name
    and summary.cost_eur == outcome.option.cost_eur
    and summary.passes == outcome.passes
    and summary.modes_hz == outcome.modes_hz
    and summary.floor_checks == outcome.floor_checks
    and is_worst(job, outcome.motions, summary.worst)
    and has_joists_of(outcome.option.floor, summary)
}

// The joists that are reported are the floor's own, have timber, reach across it, and keep to its
// maximum spacing.
spec fn has_joists_of(floor: Floor, summary: OptionSummary) -> Bool {
  ys = summary.joists_y_mm
  lines = floor.joists_with_timber()
  ys.size == lines.size
    and (every i, y in lines { ys[i] == y })
    and (every y in ys { floor.has_timber_at(y) })
    and ys.size >= 2
    and ys[0] == 0
    and ys[ys.size - 1] == floor.width_mm
    and summary.widest_spacing_mm <= floor.joists.max_spacing_mm
    and every i in 1..ys.size {
      ys[i - 1] < ys[i]
        and (ys[i] - ys[i - 1] <= summary.widest_spacing_mm or floor.is_open_after(ys[i - 1]))
    }
}

fn walking_share(seats: [SeatSummary]) -> Share {
  seats.map(seat => comfort.largest_share(seat.worst.motion, seat.limits)).max()
    else panic("a job has a seat")
}

fn summarize_option(job: Job, outcome: Outcome) -> OptionSummary {
  proved require covers(job, outcome.motions)
  claim describes(job, outcome, result)

  readings = readings_of(job, outcome)
  joists = outcome.option.floor.joists_with_timber()
  seats = job.seats.map(seat => summarize_seat(job, seat, readings))
  largest = governing(walking_share(seats), outcome.floor_checks)
  OptionSummary {
    name: outcome.option.name,
    cost_eur: outcome.option.cost_eur,
    passes: outcome.passes,
    share: largest.share,
    percent_of_limit: percent(largest.share),
    governed_by: largest.criterion,
    joists_y_mm: joists.map(y => Int(y)),
    widest_spacing_mm: outcome.option.floor.widest_bay_mm(),
    modes_hz: outcome.modes_hz,
    floor_checks: outcome.floor_checks,
    worst: worst_of(readings),
    seats,
    worst_by_pace: job.paces_hz.map(
      pace => worst_of(readings.filter(ranked => ranked.reading.pace_hz == pace))
    ),
    untested_resonant_paces_hz: untested_resonances(outcome.modes_hz, job.paces_hz),
  }
}

// Says that a summary has the study's options, verdicts and choice.
pub spec fn Summary.tells(self, job: Job, study: Study) -> Bool {
  @options.size == study.outcomes.size
    and (every i, outcome in study.outcomes { describes(job, outcome, @options[i]) })
    and match study.best {
      some(best) => best < study.outcomes.size and @recommended == study.outcomes[best].option.name
      none => @recommended is none
    }
}

// The buyer's view, which needs nothing but the summary: whatever bears the recommended name
// passes, and nothing cheaper does.
pub spec fn Summary.is_good_advice(self) -> Bool {
  match @recommended {
    some(name) => (any option in @options { option.name == name }) and every bought in @options {
      if bought.name == name {
        bought.passes and every other in @options {
          if other.passes { bought.cost_eur <= other.cost_eur }
        }
      }
    }
    none => every option in @options { not option.passes }
  }
}

// Nothing is said to pass beside a first mode or a sag that is shown to miss its limit.
pub spec fn Summary.passes_no_failed_floor(self) -> Bool {
  every option in @options {
    if option.passes and option.floor_checks is some(checks) { checks.meet(checks.limits) }
  }
}

// The framer's view: no option's joists are shown further apart than the design allows, unless
// there's no floor between them.
pub spec fn Summary.keeps_to_spacing_of(self, design: Floor) -> Bool {
  every option in @options {
    every i in 1..option.joists_y_mm.size {
      option.joists_y_mm[i] - option.joists_y_mm[i - 1] <= design.joists.max_spacing_mm
        or design.is_open_after(option.joists_y_mm[i - 1])
    }
  }
}

pub fn Summary.of(job: Job, study: Study) -> Summary {
  proved require every outcome in study.outcomes { covers(job, outcome.motions) }
  claim result.tells(job, study)

  Summary {
    recommended: study.best.map(best => study.outcomes[best].option.name),
    options: study.outcomes.map(outcome => summarize_option(job, outcome)),
  }
}
