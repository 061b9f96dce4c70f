// Helpers that check or run a job, and return its answer as text.

import ./improvement { Improvement }
import ./job { Job }
import ./report
import ./samples { small_job, stairs }
import ./study
import ./summary { Summary }

pub fn report_on(job: Job) -> Text { report.text(Summary.of(job, study.run(job))) }

// Returns the name of the option that's recommended, or "nothing".
pub fn choice(job: Job) -> Text {
  studied = study.run(job)
  if studied.best is some(best) { studied.outcomes[best].option.name } else { "nothing" }
}

// Returns why a job is refused, or "accepted".
pub fn refusal_of(job: Job) -> Text {
  _ = study.run(job) catch refusal { return refusal.reason }
  "accepted"
}

// Returns why a job with stairs is refused after this change, or "accepted".
pub fn check_after(change: fn(edit Job)) -> Text {
  var job = small_job()
  job.floor.openings = [stairs()]
  change(edit job)
  job.check() catch refusal { return refusal.reason }
  "accepted"
}

// The improvement is tried alone, and after a sound one.
pub fn check_with_improvement(improvement: Improvement) -> Text {
  good = Improvement { name: "good", cost_eur: 1, joist_depth_mm: 240 }
  check_after((edit job) => job.improvements = each([improvement], [good, improvement]))
}
