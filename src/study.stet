// Tries the floor and each improvement on every walk at every pace, and picks the cheapest that
// passes.

import parallel
import ./comfort { Amount, Figure, Motion, full_share, suits }
import ./floor { Floor }
import ./floor_limits { FloorChecks, FloorLimits }
import ./gait { Pace, Spot }
import ./improvement { Euros }
import ./job { Job, Walk, unimproved_name }
import ./mode_count { check_mode_count }
import ./modes { Modes }
import ./refusal { Refusal }
import ./response
import ./sag
import ./seat_check { check_seats, reach_every_seat }
import ./time_step { check_time_step, resolves }

// The floor as designed, or with one improvement.
pub data Option { name: Text, cost_eur: Euros, floor: Floor }

fn Option.blamed_for(self, refusal: Refusal) -> Refusal {
  Refusal { reason: "option \"{@name}\": {refusal.reason}" }
}

// The first option is the design itself, for nothing. Each of the others is the design with just
// one improvement, under that improvement's name and price.
pub spec fn is_listed_at(job: Job, index: Int, option: Option) -> Bool {
  if index == 0 {
    return option.name == unimproved_name
      and option.cost_eur == 0
      and identical(option.floor, job.floor)
  }

  listed = job.improvements.get(index - 1) else return false
  option.name == listed.name
    and option.cost_eur == listed.cost_eur
    and identical(option.floor, listed.applied_to(job.floor))
    and listed.turns(job.floor, option.floor)
}

fn options_of(job: Job) -> List<Option> {
  claim result.size == job.improvements.size + 1
  claim every i, option in result { is_listed_at(job, i, option) }

  improved = job.improvements.map(improvement => {
    Option {
      name: improvement.name,
      cost_eur: improvement.cost_eur,
      floor: improvement.applied_to(job.floor),
    }
  })

  [Option { name: unimproved_name, cost_eur: 0, floor: job.floor }] + improved
}

// Indexed by pace, walk and seat, each in the job's order.
pub type Motions = List<List<List<Motion>>>

pub data Outcome {
  option: Option,
  modes_hz: List<Amount>,
  motions: Motions,
  floor_checks: FloorChecks? = none,
  passes: Bool,
}

pub spec fn covers(job: Job, motions: Motions) -> Bool {
  motions.size == job.paces_hz.size and every at_pace in motions {
    at_pace.size == job.walks.size and every on_walk in at_pace { on_walk.size == job.seats.size }
  }
}

pub spec fn is_always_comfortable(job: Job, motions: Motions) -> Bool {
  every at_pace in motions {
    every on_walk in at_pace { suits_every_seat(job, on_walk) }
  }
}

spec fn suits_every_seat(job: Job, on_walk: [Motion]) -> Bool {
  on_walk.size == job.seats.size
    and every i, seat in job.seats { suits(on_walk[i], seat.limits, job.limits) }
}

// Says that `figure` is `value`, rounded up to three decimals.
spec fn shows(figure: Figure, value: F64) -> Bool { F64(figure.units) == (value * 1000.0).ceil() }

fn out_of_range() -> Refusal {
  Refusal { reason: "the results are out of all range, so check the units" }
}

// Refuses the job if the value is beyond a Figure's range.
fn figure_rounded_up(value: F64) -> Figure {
  claim if succeeds { shows(result, value) }

  comfort.rounded_up(value) else fail out_of_range()
}

// Refuses the job if the value is beyond an Amount's range, which is narrower.
fn amount_rounded_up(value: F64) -> Amount {
  claim if succeeds { shows(result, value) }

  Amount.of(figure_rounded_up(value)) else fail out_of_range()
}

// Says that these are the figures of this walk and pace at the job's seats, simulated at the job's
// time step.
spec fn is_measured(job: Job, modes: Modes, walk: Walk, pace: Pace, on_walk: [Motion]) -> Bool {
  opaque
  spots = job.seats.map(seat => Spot { x_mm: F64(seat.x_mm), y_mm: F64(seat.y_mm) })
  seconds = F64(job.time_step_ms.units) / 1_000_000.0
  simulated = response.simulate_walk(modes, walk.walkers, pace, spots, seconds)
  on_walk.size == simulated.size and every i, peaks in simulated {
    shows(on_walk[i].peak_acceleration_m_s2, peaks.acceleration)
      and shows(on_walk[i].rms_velocity_mm_s, 1000.0 * peaks.rms_velocity)
      and shows(on_walk[i].peak_deflection_mm, 1000.0 * peaks.deflection)
      and shows(on_walk[i].kb_max, peaks.kb)
  }
}

fn measure(job: Job, modes: Modes, walk: Walk, pace: Pace) -> List<Motion> {
  claim if succeeds { result.size == job.seats.size }
  claim if succeeds { is_measured(job, modes, walk, pace, result) }

  seats = job.seats.map(seat => Spot.at(seat.point()))
  step_s = F64(job.time_step_ms.units) / 1e6
  response.simulate_walk(modes, walk.walkers, pace, seats, step_s).map(peaks => {
    Motion {
      peak_acceleration_m_s2: amount_rounded_up(peaks.acceleration),
      rms_velocity_mm_s: amount_rounded_up(1000.0 * peaks.rms_velocity),
      peak_deflection_mm: amount_rounded_up(1000.0 * peaks.deflection),
      kb_max: figure_rounded_up(peaks.kb),
    }
  })
}

spec fn are_walks_measured(job: Job, modes: Modes, pace: Pace, at_pace: [List<Motion>]) -> Bool {
  at_pace.size == job.walks.size and every w, on_walk in at_pace {
    on_walk.size == job.seats.size and is_measured(job, modes, job.walks[w], pace, on_walk)
  }
}

fn measure_walks(job: Job, modes: Modes, pace: Pace) -> List<List<Motion>> {
  claim if succeeds { are_walks_measured(job, modes, pace, result) }

  job.walks.map(walk => measure(job, modes, walk, pace))
}

spec fn are_all_measured(job: Job, modes: Modes, motions: Motions) -> Bool {
  motions.size == job.paces_hz.size
    and every p, at_pace in motions { are_walks_measured(job, modes, job.paces_hz[p], at_pace) }
}

fn measure_all(job: Job, modes: Modes) -> Motions {
  claim if succeeds { are_all_measured(job, modes, result) }

  parallel.map(job.paces_hz, pace => measure_walks(job, modes, pace))
}

fn meets_limits(job: Job, on_walk: [Motion]) -> Bool {
  require on_walk.size == job.seats.size
  claim result == suits_every_seat(job, on_walk)

  for i, seat in job.seats {
    if comfort.largest_share(on_walk[i], job.limits_at(seat)) > full_share { return false }
  }

  true
}

// Says that there are checks just if the job has floor limits, and that they have those limits, the
// first mode rounded down and the largest sag.
spec fn is_floor_measured(
  job: Job,
  floor: Floor,
  modes: Modes,
  floor_checks: FloorChecks?,
) -> Bool {
  opaque
  checks = floor_checks else return job.floor_limits == FloorLimits {}
  checks.limits == job.floor_limits
    and checks.limits != FloorLimits {}
    and modes.frequencies_hz().first() is some(hz)
    and F64(checks.first_mode_hz.units) == (hz * 1000.0).floor()
    and sag.is_largest(floor, modes, checks.sag_1kn_mm, checks.sag_at)
}

// Returns none if the job has no floor limits.
fn measure_floor(job: Job, floor: Floor, modes: Modes) -> FloorChecks? {
  claim if succeeds { is_floor_measured(job, floor, modes, result) }

  limits = job.floor_limits
  if limits == FloorLimits {} { return none }

  first_mode_hz = comfort.rounded_down(modes.frequencies_hz()[0]) else fail out_of_range()
  if first_mode_hz == 0 and limits.min_first_mode_hz is not none { fail out_of_range() }
  largest = sag.largest(floor, modes) else fail out_of_range()
  FloorChecks { limits, first_mode_hz, sag_1kn_mm: largest.mm, sag_at: largest.at }
}

spec fn meets_floor_limits(job: Job, outcome: Outcome) -> Bool {
  job.floor_limits == FloorLimits {}
    or (outcome.floor_checks is some(checks) and checks.meet(job.floor_limits))
}

pub spec fn is_sound(job: Job, outcome: Outcome) -> Bool {
  covers(job, outcome.motions)
    and outcome.passes
      == (is_always_comfortable(job, outcome.motions) and meets_floor_limits(job, outcome))
    and every hz in outcome.modes_hz { resolves(job.time_step_ms, hz) }
}

// Says that an outcome lists just the modes that its floor has at the job's cutoff, and that each
// of its motions and floor checks was measured on those.
pub spec fn is_simulated(job: Job, outcome: Outcome) -> Bool {
  opaque
  Modes.of(outcome.option.floor, job.modes_up_to_hz) returns modes
    and is_modelled(job, outcome.option.floor, modes, outcome.modes_hz)
    and are_all_measured(job, modes, outcome.motions)
    and is_floor_measured(job, outcome.option.floor, modes, outcome.floor_checks)
}

// An option whose modes have been found, and that nobody has walked on yet.
type Model { option: Option, modes: Modes, modes_hz: List<Amount> }
  claim @modes_hz.size <= 500

// Says that `modes_hz` lists these modes, and that they are enough for every seat.
spec fn is_modelled(job: Job, floor: Floor, modes: Modes, modes_hz: [Amount]) -> Bool {
  modes_hz.size == modes.frequencies_hz().size
    and (every i, hz in modes.frequencies_hz() { shows(modes_hz[i], hz) })
    and reach_every_seat(job, floor, modes)
}

spec fn Model.is_for(self, job: Job) -> Bool {
  opaque
  Modes.of(@option.floor, job.modes_up_to_hz) returns modes
    and identical(modes, @modes)
    and is_modelled(job, @option.floor, @modes, @modes_hz)
}

fn model_of(job: Job, option: Option) -> Model {
  claim if succeeds { result.is_for(job) and identical(result.option, option) }

  modes = Modes.of(option.floor, job.modes_up_to_hz)
  check_seats(job, option.floor, modes)
  Model { option, modes_hz: modes.frequencies_hz().map(hz => amount_rounded_up(hz)), modes }
}

// Every option's modes are counted before any are found, so that a refusal doesn't wait for those.
fn check_mode_counts(job: Job) {
  _ = parallel.map(options_of(job), option => {
    check_mode_count(option.floor, job.modes_up_to_hz) catch refusal {
      fail option.blamed_for(refusal)
    }
  })
}

fn models_of(job: Job) -> List<Model> {
  claim if succeeds {
    result.size == job.improvements.size + 1
      and every i, model in result { model.is_for(job) and is_listed_at(job, i, model.option) }
  }

  parallel.map(options_of(job), option => {
    model = model_of(job, option) catch refusal { fail option.blamed_for(refusal) }
    prove model.is_for(job)
    model
  })
}

// All the options are checked together, so that the step which a refusal asks for suits each.
fn check_step_for_all(job: Job, models: [Model]) {
  claim if succeeds {
    every model in models {
      every hz in model.modes_hz { resolves(job.time_step_ms, hz) }
    }
  }

  check_time_step(job.time_step_ms, models.flat_map(model => model.modes_hz)) catch refusal {
    quickest = models.max_by(model => model.modes_hz.max() else panic("a floor has a mode"))
      else panic("there's always the floor as designed")
    fail quickest.option.blamed_for(refusal)
  }
}

fn assess(job: Job, model: Model) -> Outcome {
  proved require model.is_for(job)
  proved require every hz in model.modes_hz { resolves(job.time_step_ms, hz) }
  claim if succeeds {
    is_sound(job, result) and identical(result.option, model.option)
  }

  claim if succeeds { is_simulated(job, result) and result.modes_hz.size <= 500 }

  motions = measure_all(job, model.modes)
  floor_checks = measure_floor(job, model.option.floor, model.modes)
  passes = motions.all(at_pace => at_pace.all(on_walk => meets_limits(job, on_walk)))
    and (floor_checks?.pass() else true)
  Outcome { option: model.option, modes_hz: model.modes_hz, motions, floor_checks, passes }
}

pub spec fn is_cheapest_pass(outcomes: [Outcome], choice: Size?) -> Bool {
  match choice {
    some(best) => best < outcomes.size and outcomes[best].passes and every other in outcomes {
      if other.passes { outcomes[best].option.cost_eur <= other.option.cost_eur }
    }
    none => every outcome in outcomes { not outcome.passes }
  }
}

// A tie goes to the one that is listed first.
fn cheapest_pass(outcomes: [Outcome]) -> Size? {
  claim is_cheapest_pass(outcomes, result)
  claim if result is some(best) {
    every earlier in outcomes[..best] {
      if earlier.passes { earlier.option.cost_eur > outcomes[best].option.cost_eur }
    }
  }

  var best: Size? = none
  for i, outcome in outcomes {
    if not outcome.passes { continue }
    if best is some(rival) and outcomes[rival].option.cost_eur <= outcome.option.cost_eur {
      continue
    }

    best = i
  }

  best
}

spec fn is_within_size_limits(outcome: Outcome) -> Bool {
  floor = outcome.option.floor
  (every span in floor.spans_mm { span <= 15_000 })
    and floor.spans_mm.sum() * floor.width_mm <= 1000 * 1000 * 1000
    and outcome.modes_hz.size <= 500
}

// The first outcome is that of the floor as designed, and `best` is the index of the one to build.
pub data Study { outcomes: List<Outcome>, best: Size? }

pub fn run(job: Job) -> Study {
  claim if succeeds { job.routes_avoid_openings() }
  claim if succeeds { job.tries_the_floor() }
  claim if succeeds {
    every seat in job.seats { job.has_limit_at(seat) }
  }

  claim if succeeds { result.outcomes.size == job.improvements.size + 1 }
  claim if succeeds {
    every i, outcome in result.outcomes { is_listed_at(job, i, outcome.option) }
  }

  claim if succeeds { job.has_distinct_options() }
  claim if succeeds {
    every outcome in result.outcomes { is_sound(job, outcome) and is_simulated(job, outcome) }
  }

  claim if succeeds {
    every outcome in result.outcomes { is_within_size_limits(outcome) }
  }

  claim if succeeds {
    every outcome in result.outcomes {
      outcome.option.floor.has_no_bay_over(job.floor.joists.max_spacing_mm)
    }
  }

  claim if succeeds { is_cheapest_pass(result.outcomes, result.best) }

  job.check()
  check_mode_counts(job)
  models = models_of(job)
  check_step_for_all(job, models)
  outcomes = parallel.map(models, model => {
    outcome = assess(job, model) catch refusal { fail model.option.blamed_for(refusal) }
    prove identical(outcome.option, model.option)
    outcome
  })

  // Each outcome keeps the place of its option in the list.
  prove every i, outcome in outcomes { identical(outcome.option, models[i].option) }
  Study { outcomes, best: cheapest_pass(outcomes) }
}
