// The handover as plain text, to paste into a message.
import ./rules/coverage
import ./rules/debriefs { Debrief, Row }
import ./rules/loads { Load }
import ./rules/shift { Shift }
import ./words

pub fn write(shift: Shift, owed: [Debrief], now: Int, is_sample: Bool) -> Text {
  title = if is_sample {
    "Made-up sample night, not a real handover"
  } else {
    "Night Line handover"
  }

  gaps = coverage.gaps(shift, now)
  uncovered = words.exact_length(gaps.sum(gap => gap.length()))
  parts = [
    "{title}: {words.shift_hours(shift, now)}",
    section(
      "Nobody free ({uncovered})",
      gaps.map(gap => "{words.span(gap)} ({words.exact_length(gap.length())})"),
    ),
    section("Load", loads.of(shift, now).map(load => load_line(load))),
    section("Debriefs owed", debriefs.rows(owed).map(row => debrief_line(row))),
  ]
  parts.join("\n\n")
}

fn section(title: Str, lines: [Text]) -> Text {
  if lines.is_empty() { "{title}: none" } else { "{title}:\n- {lines.join("\n- ")}" }
}

fn load_line(load: Load) -> Text {
  calls = "{load.calls.with_noun("call", "calls")} ({load.hard_calls} hard)"
  debriefed = "{words.length(load.debrief_time)} in debriefs"
  "{load.name}: {load.points}, from {calls} in {words.length(load.call_time)}; {debriefed}"
}

fn debrief_line(row: Row) -> Text {
  reasons = row.reasons.map(debrief => {
    "{debrief.reason.label}, {words.clock(debrief.at)} on {words.date(debrief.at)}"
  })

  "{row.name}: {reasons.join("; ")}"
}
