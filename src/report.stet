// Writes a summary for people to read.

import printf
import unicode { Align }
import ./comfort { Amount, Figure, Limit }
import ./job
import ./summary { OptionSummary, Reading, SeatSummary, Summary }

// The first column is a name and the rest are figures, apart from any at the end that are words.
fn table_of(rows: [List<Text>], figures: Size) -> Text {
  unicode.format_table(rows, [Align.left] + List.filled(figures, Align.right))
}

fn percent_text(reading: Reading) -> Text { "{reading.percent_of_limit}%" }

fn hz_text(hz: Amount) -> Text { "{(F64(hz.units) / 1000.0).to_fixed(1)} Hz" }

fn pace_text(reading: Reading) -> Text {
  pace = reading.pace_hz
  if pace == pace.round() { pace.to_fixed(1) } else { "{pace}" }
}

fn verdict(option: OptionSummary) -> Str {
  claim (result == "passes") == option.passes

  if option.passes { "passes" } else { "fails" }
}

fn against(amount: Figure, limit: Limit?) -> Text {
  claim if limit is some(most) {
    if amount > most { result == "{amount} > {most}" } else { result == "{amount} ≤ {most}" }
  }

  most = limit else return "{amount}"
  "{amount} {if amount <= most { "≤" } else { ">" }} {most}"
}

fn against_minimum(amount: Amount, limit: Limit?) -> Text {
  claim if limit is some(least) {
    if amount < least { result == "{amount} < {least}" } else { result == "{amount} ≥ {least}" }
  }

  least = limit else return "{amount}"
  "{amount} {if amount >= least { "≥" } else { "<" }} {least}"
}

fn floor_line(option: OptionSummary) -> Text {
  checks = option.floor_checks else return ""
  hz = against_minimum(checks.first_mode_hz, checks.limits.min_first_mode_hz)
  mm = against(checks.sag_1kn_mm, checks.limits.max_sag_1kn_mm)
  at = checks.sag_at
  "First mode: {hz} Hz. Sag under 1 kN: {mm} mm, at x = {at.x_mm}, y = {at.y_mm} mm.\n"
}

fn seat_row(seat: SeatSummary) -> List<Text> {
  [
    seat.worst.seat,
    against(seat.peaks.peak_acceleration_m_s2, seat.limits.peak_acceleration_m_s2),
    against(seat.peaks.rms_velocity_mm_s, seat.limits.rms_velocity_mm_s),
    against(seat.peaks.peak_deflection_mm, seat.limits.peak_deflection_mm),
    against(seat.peaks.kb_max, seat.limits.kb_max),
    percent_text(seat.worst),
    "{pace_text(seat.worst)} Hz",
    seat.worst.walk,
  ]
}

fn resonance_warning(option: OptionSummary) -> Text {
  paces = option.untested_resonant_paces_hz.map(pace => "{pace.to_fixed(2)} Hz")
  if paces.is_empty() { return "" }
  "Not tested: a pace of {paces.join(" or ")} would resonate with this floor, and may be worse.\n"
}

fn details(option: OptionSummary) -> Text {
  claim result.starts_with("{printf.replace_control_chars(option.name)}: {verdict(option)}\n")

  heading: List<Text> = [
    "Seat", "Peak m/s²", "RMS mm/s", "Peak mm", "KB max", "Of limit", "Worst pace", "Worst walk",
  ]
  modes = option.modes_hz
  """
    {printf.replace_control_chars(option.name)}: {verdict(option)}
    {option.joists_y_mm.size} joists, at most {option.widest_spacing_mm} mm apart. {modes.size.with_noun("mode", "modes")} retained, up to {hz_text(modes[modes.size - 1])}.
    {floor_line(option)}{table_of([heading] + option.seats.map(seat_row), 6)}{resonance_warning(option)}
    """
}

fn pace_table(options: [OptionSummary]) -> Text {
  var heading: List<Text> = ["Pace, Hz"]
  heading += options[0].worst_by_pace.map(pace_text)
  rows = options.map(option => [option.name] + option.worst_by_pace.map(percent_text))
  "The worst seat's share of its limit, at each pace\n"
    + table_of([heading] + rows, heading.size - 1)
}

fn comparison(options: [OptionSummary]) -> Text {
  var rows: List<List<Text>> = [
    [
      "Option", "Cost, €", "First mode", "Of limit", "Troublesome pace", "Worst seat",
      "Governed by", "Result",
    ],
  ]
  for option in options {
    rows.push([
      option.name,
      "{option.cost_eur}",
      hz_text(option.modes_hz[0]),
      "{option.percent_of_limit}%",
      "{pace_text(option.worst)} Hz",
      option.worst.seat,
      option.governed_by.title,
      verdict(option),
    ])
  }

  // Without floor limits, walking always governs, so that column is left out.
  if options.all(option => option.floor_checks is none) {
    for edit row in rows { row.remove(row.size - 2) }
  }

  table_of(rows, 4)
}

fn conclusion(found: Summary) -> Text {
  claim match found.recommended {
    none => result.starts_with("Nothing passes.")
    some(name) => if name == job.unimproved_name {
      result == "The floor passes as designed, and needs no improvement."
    } else {
      any best in found.options {
        best.name == name
          and result == "The cheapest improvement that passes is \"{name}\", for {best.cost_eur} €."
      }
    }
  }

  if found.recommended is none {
    closest = found.options.min_by(option => option.share)
      else panic("there's always the floor as designed")
    return "Nothing passes. The closest is \"{closest.name}\", at {closest.percent_of_limit}% of a limit."
  }

  best = found.options.first_where(option => found.recommended == option.name)
    else panic("the recommended option is listed")
  if best.name == job.unimproved_name {
    return "The floor passes as designed, and needs no improvement."
  }

  "The cheapest improvement that passes is \"{best.name}\", for {best.cost_eur} €."
}

pub fn text(found: Summary) -> Text {
  claim result.ends_with(printf.replace_control_chars(conclusion(found)))

  var parts = found.options.map(details)
  parts.push(pace_table(found.options))
  parts.push(comparison(found.options))
  parts.push(printf.replace_control_chars(conclusion(found)))
  parts.join("\n")
}
