// These tests run the real main on a simulated machine.
import server/scenarios { CommandResult, run_command }

const sample_job = """
  \{"floor": \{"spans_mm": [4000], "width_mm": 1800, "sides": "supported", "damping_percent": 2,
    "joists": \{"width_mm": 80, "depth_mm": 200, "max_spacing_mm": 625,
      "e_n_mm2": 11000, "g_n_mm2": 690, "density_kg_m3": 420},
    "decking": \{"thickness_mm": 22, "density_kg_m3": 600, "e_n_mm2": 4900},
    "openings": [\{"x_mm": 0, "y_mm": 0, "length_mm": 1000, "width_mm": 600}]},
  "seats": [\{"name": "Küche", "x_mm": 2000, "y_mm": 1200}],
  "walks": [\{"name": "in", "walkers": [\{"mass_kg": 75,
    "route": [\{"x_mm": 1500, "y_mm": 900}, \{"x_mm": 2500, "y_mm": 900}]}]}],
  "paces_hz": [1.8, 2.2],
  "limits": \{"peak_deflection_mm": 0.7},
  "improvements": [\{"name": "deeper", "cost_eur": 120.50, "joist_depth_mm": 260}],
  "modes_up_to_hz": 30, "time_step_ms": 2}
  """

fn with_tool(scene: fn()) {
  files: [(Str, [u8])] = [("job.json", sample_job)]
  scenarios.run(main, autostart: false, files: files, scene)
}

// Runs the sample job with one piece of its text replaced.
fn run_changed(from: Str, to: Str) -> CommandResult {
  expect sample_job.contains(from)
  run_command("-", input: sample_job.replace(from, to))
}

fn refused(reason: Str) -> CommandResult {
  CommandResult { exit_code: 2, stderr: "footsteps: {reason}\n" }
}

test "the result is written as JSON" with scenarios {
  with_tool(() => {
    ran = run_command("job.json --json")
    expect ran.exit_code == 0 and ran.stderr == ""
    found = json.decode_strict<Summary>(ran.stdout)
    expect found.recommended == "deeper"
    expect found.options.map(option => option.passes) == [false, true]
    expect found.options[1].cost_eur == 120.5
  })
}

const sofa_job: [u8] = embed "golden/sofa-job.json"
const sofa_result: [u8] = embed "golden/sofa-result.json"

test "the JSON of a job with floor limits keeps every name and figure" with scenarios {
  with_tool(() => {
    expect run_command("- --json", input: sofa_job.utf8_lossy())
      == CommandResult { exit_code: 1, stdout: sofa_result.utf8_lossy() }
  })
}

test "the JSON has each option's verdict and the cheapest pass, and so does the exit code"
    with scenarios {
  deepest = `{"name": "deepest", "cost_eur": 200, "joist_depth_mm": 270},`
  weak = `{"name": "weak", "cost_eur": 5, "joist_depth_mm": 201},`
  three = sample_job.replace(`"improvements": [`, `"improvements": [` + deepest + weak)
  with_tool(() => {
    (limit, exit_code, recommended, verdicts) = each(
      ("0.7", 0, `"deeper"`, [false, true, false, true]),
      ("7", 0, `"as designed"`, [true, true, true, true]),
      ("0.01", 1, "null", [false, false, false, false]),
    )

    ran = run_command("- --json", input: three.replace("0.7", limit))
    expect ran.exit_code == exit_code and ran.stdout.contains("\"recommended\": {recommended},")
    options = json.decode_strict<Summary>(ran.stdout).options
    expect options.map(option => "{option.name} {option.cost_eur}")
      == ["as designed 0.00", "deepest 200.00", "weak 5.00", "deeper 120.50"]
    expect options.map(option => option.passes) == verdicts
  })
}

fn last_line(ran: CommandResult) -> (Int, Text) {
  (Int(ran.exit_code), ran.stdout.lines().last() else "")
}

test "the report ends with what to build, and exits with 1 if nothing passes" with scenarios {
  with_tool(() => {
    expect last_line(run_command("job.json"))
      == (0, `The cheapest improvement that passes is "deeper", for 120.50 €.`)
    expect last_line(run_changed("0.7", "7"))
      == (0, "The floor passes as designed, and needs no improvement.")
    (exit_code, line) = last_line(run_changed("0.7", "0.01"))
    expect exit_code == 1 and line.starts_with(`Nothing passes. The closest is "deeper", at `)
  })
}

test "the report warns of a resonant pace that wasn't tested" with scenarios {
  with_tool(() => {
    expect not run_command("job.json").stdout.contains("Not tested")

    // The longer floor's first mode, at 10.7 Hz, is five and four times paces that are now in
    // range.
    longer = sample_job.replace("[4000]", "[7000]").replace("2.2]", "2.8]")
    expect run_command("-", input: longer).stdout
      .contains("Not tested: a pace of 2.14 Hz or 2.68 Hz would")
  })
}

test "a name can't send control codes to the terminal" with scenarios {
  with_tool(() => {
    ran = run_changed(each("deeper", "Küche"), `a\u001b[2J`)
    expect ran.exit_code == 0 and not ran.stdout.bytes.has(27)
  })
}

test "a route across the stairs, and a coarse time step, are refused" with scenarios {
  with_tool(() => {
    expect run_changed(`"x_mm": 1500, "y_mm": 900`, `"x_mm": 100, "y_mm": 100`)
      == refused(`walk "in", walker 1: the route crosses or touches opening 1 after point 1`)
    expect run_changed(`"time_step_ms": 2`, `"time_step_ms": 20`) == refused(
      `option "deeper": a time step of 20.000 ms is too coarse for the retained mode at 40.191 Hz, so set time_step_ms to 2.488 or less`
    )
  })
}

test "a step that nobody could take is refused" with scenarios {
  with_tool(() => {
    expect run_changed(`2500, "y_mm": 900}]`, `3000, "y_mm": 900}], "step_mm": 1500`).stderr == ""
    expect run_changed(`"mass_kg": 75`, `"mass_kg": 75, "step_mm": ` + each("7500", "1501"))
      == refused("walks[0].walkers[0].step_mm: line 7: must be a walking step, of at most 1,500 mm")
  })
}

test "a span that is too long is refused, and then an area that is too large" with scenarios {
  size = `[4000], "width_mm": 1800`
  too_long = refused("floor.spans_mm[1]: line 1: a span can't be over 15,000 mm")
  with_tool(() => {
    expect run_changed("[4000]", "[15000]").stderr == ""
    expect run_changed("[4000]", "[4000, " + each("15001", "46000", "4600000") + "]") == too_long
    expect run_changed(size, `[4000, 46000], "width_mm": 56000`) == too_long
    expect run_changed(size, `[15000, 15000, 10000], "width_mm": 25001`)
      == refused("the floor is 40000 by 25001 mm, and its area can't be over 1,000 m²")
  })
}

test "a mistake in the file is refused, with its place" with scenarios {
  with_tool(() => {
    expect run_changed("[1.8, 2.2]", "[]") == refused("paces_hz: line 9: needs at least one pace")
    expect run_changed("2.2]", "132]")
      == refused("paces_hz[1]: line 9: must be a walking pace, from 1 to 2.8 steps a second")
    expect run_changed("[4000]", "[4.2]")
      == refused("floor.spans_mm[0]: line 1: must be a whole number")
    expect run_changed("peak_deflection", "peak_defection") == refused(
      "limits.peak_defection_mm: line 10: peak_defection_mm isn't allowed here. Did you mean peak_deflection_mm?"
    )
    expect run_command("-", input: "") == refused("line 1: must be JSON, but is empty")
    expect run_command("none.json") == refused(`"none.json": no such file or folder`)
    expect run_command("").exit_code == 2
  })
}

// With nobody to walk or nowhere to sit, any floor would pass.
test "a job with an empty list, or a price below zero, is refused" with scenarios {
  walker = `{"mass_kg": 75,`
    + "\n  "
    + `"route": [{"x_mm": 1500, "y_mm": 900}, {"x_mm": 2500, "y_mm": 900}]}`
  with_tool(() => {
    expect run_changed(`{"name": "Küche", "x_mm": 2000, "y_mm": 1200}`, "")
      == refused("seats: line 6: needs at least one seat")
    expect run_changed(`{"name": "in", "walkers": [` + walker + "]}", "")
      == refused("walks: line 7: needs at least one walk")
    expect run_changed(walker, "") == refused("walks[0]: line 7: needs at least one walker")
    expect run_changed("120.50", "-1")
      == refused("improvements[0].cost_eur: line 11: can't be negative")
  })
}

test "a limit or a time step isn't rounded to something that wasn't asked for" with scenarios {
  with_tool(() => {
    expect run_changed("0.7", "0.6996")
      == refused("limits.peak_deflection_mm: line 10: must have at most 3 digits after the point")
    expect run_changed(`"time_step_ms": 2`, `"time_step_ms": 0.0005`)
      == refused("time_step_ms: line 12: must have at most 3 digits after the point")
  })
}

fn with_floor_limits(limits: Str) -> Text {
  sample_job.replace(`"paces_hz"`, "\"floor_limits\": \{{limits}}, \"paces_hz\"")
}

test "floor limits take the same numbers as other limits" with scenarios {
  with_tool(() => {
    name = each("min_first_mode_hz", "max_sag_1kn_mm")
    number = each("0", "-1", "0.2505", "1000000000.001")
    usual = run_changed("0.7", number).stderr
    expect run_command("-", input: with_floor_limits("\"{name}\": {number}")) == CommandResult {
      exit_code: 2,
      stderr: usual.replace("limits.peak_deflection_mm: line 10", "floor_limits.{name}: line 9"),
    }
  })
}

test "empty floor limits count as none, and others don't stand in for a seat's" with scenarios {
  with_tool(() => {
    args = each("-", "- --json")
    expect run_command(args, input: with_floor_limits("")) == run_command(args, input: sample_job)
    job = with_floor_limits(`"min_first_mode_hz": 8`).replace(`"peak_deflection_mm": 0.7`, "")
    expect run_command(args, input: job) == refused(`seat "Küche" has no comfort limit`)
  })
}

fn first_option(job: Str) -> json.Tree {
  json.parse(run_command("- --json", input: job).stdout).at("options").item(0).tree()
}

test "the JSON has KB and what governs, and the floor's checks only if it has limits"
    with scenarios {
  with_tool(() => {
    plain = first_option(sample_job)
    expect not plain.root().json().contains("floor_checks")
    expect plain.at("governed_by").text() == "walking"
    expect plain.at("percent_of_limit").int() == plain.at("worst").at("percent_of_limit").int()
    expect plain.at("worst").at("motion").at("kb_max").float() > 0.0

    limited = first_option(with_floor_limits(`"min_first_mode_hz": 100`))
    expect limited.at("governed_by").text() == "first mode"
    expect limited.at("floor_checks").json()
      == `{"limits":{"min_first_mode_hz":100.000},"first_mode_hz":22.759,"sag_1kn_mm":1.240,"sag_at":{"x_mm":2000,"y_mm":1200}}`
    expect limited.at("percent_of_limit").int() == 440
    for name in ["worst", "seats", "worst_by_pace", "modes_hz"] {
      expect limited.at(name).equals(plain.at(name))
    }
  })
}

test "what a job leaves out is as the README says" {
  job = parse_job(sample_job.replace(`,` + "\n" + `"modes_up_to_hz": 30, "time_step_ms": 2`, ""))
  walker = job.walks[0].walkers[0]
  expect job.modes_up_to_hz == 80.0 and job.time_step_ms == 0.5
  expect walker.step_mm == 750 and walker.delay_steps == 0.0
  expect job.floor.openings[0].plies == 1 and job.floor.decking.g_n_mm2 == 0.0
  expect job.floor.extra_mass_kg_m2 == 0.0
}

test "a null topping in an improvement leaves the floor's own" {
  topping = `"topping": {"thickness_mm": 25, "density_kg_m3": 1150, "e_n_mm2": 3800}, "openings"`
  job = parse_job(
    sample_job.replace(`"openings"`, topping).replace("260}", `260, "topping": null}`)
  )
  expect job.improvements[0].applied_to(job.floor).topping?.thickness_mm == 25
}

fn run_spaced_at(spacing: Str) -> CommandResult {
  job = sample_job.replace(`"joist_depth_mm": 260`, `"joist_spacing_mm": ` + spacing)
  run_command("- --json", input: job)
}

test "the JSON has each option's own joists" with scenarios {
  with_tool(() => {
    options = json.decode_strict<Summary>(run_spaced_at("400").stdout).options
    expect options.map(option => option.joists_y_mm)
      == [[0, 600, 1200, 1800], [0, 300, 600, 1000, 1400, 1800]]
    expect options.map(option => option.widest_spacing_mm) == [600, 400]
  })
}

test "a spacing is read like any other length" with scenarios {
  with_tool(() => {
    expect run_spaced_at("0")
      == refused("improvements[0].joist_spacing_mm: line 11: must be at least 1 mm")
    number = each("-1", "412.5", "1000001")
    usual = run_changed("260", number).stderr
    expect run_spaced_at(number)
      == CommandResult { exit_code: 2, stderr: usual.replace("joist_depth_mm", "joist_spacing_mm") }
  })
}
