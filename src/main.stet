// footsteps [--json] JOB
//
// Exits with 0 if the floor or an improvement passes, 1 if nothing does, and 2 if the job is
// refused.

import cli
import io
import json
import scan
import system
import ./job { Job }
import ./refusal { Refusal }
import ./report
import ./study
import ./summary { Summary }

// Walks people across a timber floor, and finds the cheapest improvement that keeps its seats calm.
data Options {
  job: cli.FileOrDash,  // a JSON file, or - for standard input
  json: Bool,           // print JSON in place of the report
}

Options is cli.Cli { job as "JOB" }

fn parse_job(source: [u8]) -> Job {
  json.decode_strict<Job>(source, accepts_non_finite: false) catch e {
    var reason: Text = "{e.reason}"

    // The message for an unknown name has its line already.
    if e.offset is some(at) and not reason.starts_with("line ") {
      reason = "line {scan.position(source.utf8_lossy(), at).line}: {reason}"
    }

    fail Refusal { reason: if e.path.is_empty() { reason } else { "{e.path}: {reason}" } }
  }
}

fn summarize(file: cli.FileOrDash) -> Summary {
  claim if succeeds { result.is_good_advice() }
  claim if succeeds { result.passes_no_failed_floor() }
  claim if succeeds {
    any parse_job(_) returned parsed { result.keeps_to_spacing_of(parsed.floor) }
  }

  claim if succeeds {
    any parse_job(_) returned parsed {
      any study.run(job) returned studied { identical(job, parsed) and result.tells(job, studied) }
    }
  }

  job = parse_job(io.reader_or_stdin(file.path()).read_all())
  studied = study.run(job)

  // Every option has the design's openings, so the same gaps between its joists are bays.
  prove every outcome in studied.outcomes {
    every y: Int {
      outcome.option.floor.is_open_after(y) == job.floor.is_open_after(y)
    }
  }

  Summary.of(job, studied)
}

fn main() -> u8 {
  claim cli.read<Options> called and summarize.calls.size <= 1
  claim every summarize(_) returned found {
    result == if found.recommended is none { 1 } else { 0 }
  }

  claim every summarize(_) failed _ { result == 2 and io.printed() == "" }
  claim every cli.read<Options> returned options {
    summarize.calls.size == 1 and every summarize(_) returned found {
      if options.json {
        io.printed() == "{json.pretty(json.encode(found))}\n"
      } else {
        io.printed() == "{report.text(found)}\n"
      }
    }
  }

  options = cli.read<Options>("footsteps") catch e { return cli.report(e) }
  found = summarize(options.job) catch e {
    return match e {
      Refusal(refusal) => io.report(2, "footsteps: {system.unquoted_line(refusal.reason)}")
      io.Error(error) => io.report(2, "footsteps: {error}")
    }
  }

  Console.print(if options.json { json.pretty(json.encode(found)) } else { report.text(found) })
  if found.recommended is none { 1 } else { 0 }
}
