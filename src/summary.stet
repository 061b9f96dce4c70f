// Boils a study down to what is reported: each seat's worst motion, and the troublesome pace.

import json { Json }
import ./comfort { Amount, Limits, Motion, Usage, percent }
import ./gait { Pace }
import ./job { Euros, Job, Seat }
import ./layout
import ./study { Outcome, Study }

// One seat, on one walk, at one pace.
pub data Reading is Json {
  seat: Text,
  walk: Text,
  pace_hz: Pace,
  motion: Motion,
  percent_of_limit: Int,
}

// `peaks` has the largest of each measure, which needn't all come from the worst reading.
pub data SeatSummary is Json { limits: Limits, peaks: Motion, worst: Reading }

pub data OptionSummary is Json {
  name: Text,
  cost_eur: Euros,
  passes: Bool,
  joists_y_mm: List<Int>,
  widest_spacing_mm: Int,
  modes_hz: List<Amount>,
  worst: Reading,
  seats: List<SeatSummary>,
  worst_by_pace: List<Reading>,
}

pub data Summary { recommended: Text?, options: List<OptionSummary> }
pub Summary is Json { writes_null = true }

// Readings are ranked by their usage, which is finer than the percentage that they show.
type Ranked { reading: Reading, usage: Usage }

fn readings_of(job: Job, outcome: Outcome) -> List<Ranked> {
  var readings = List<Ranked>()
  for p, pace_hz in job.paces_hz {
    for w, walk in job.walks {
      for s, seat in job.seats {
        motion = outcome.motions[p][w][s]
        usage = comfort.usage(motion, job.limits_at(seat))
        reading = Reading {
          seat: seat.name,
          walk: walk.name,
          pace_hz,
          motion,
          percent_of_limit: percent(usage),
        }

        readings.push(Ranked { reading, usage })
      }
    }
  }

  readings
}

// A tie goes to the earliest pace, then walk, then seat.
fn worst_of(readings: [Ranked]) -> Reading {
  worst = readings.min_by(ranked => -ranked.usage) else panic("a job has a pace, a walk and a seat")
  worst.reading
}

fn summarize_seat(job: Job, seat: Seat, readings: [Ranked]) -> SeatSummary {
  here = readings.filter(ranked => ranked.reading.seat == seat.name)
  worst = worst_of(here)
  var peaks = worst.motion
  for ranked in here { peaks = peaks.envelope(ranked.reading.motion) }
  SeatSummary { limits: job.limits_at(seat), peaks, worst }
}

fn summarize_option(job: Job, outcome: Outcome) -> OptionSummary {
  readings = readings_of(job, outcome)
  joists = outcome.option.floor.joist_lines()
  OptionSummary {
    name: outcome.option.name,
    cost_eur: outcome.option.cost_eur,
    passes: outcome.passes,
    joists_y_mm: joists.map(y => Int(y)),
    widest_spacing_mm: layout.gaps(joists).max() else panic("a floor has two joists"),
    modes_hz: outcome.modes_hz,
    worst: worst_of(readings),
    seats: job.seats.map(seat => summarize_seat(job, seat, readings)),
    worst_by_pace: job.paces_hz.map(
      pace => worst_of(readings.filter(ranked => ranked.reading.pace_hz == pace))
    ),
  }
}

pub fn Summary.of(job: Job, study: Study) -> Summary {
  Summary {
    recommended: study.best.map(best => study.outcomes[best].option.name),
    options: study.outcomes.map(outcome => summarize_option(job, outcome)),
  }
}
