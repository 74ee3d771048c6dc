// Works out what the timeline draws, and where.
import ./rules/counselor { Counselor, SpellKind }
import ./rules/openings { Opening }
import ./rules/period { Period, hour }
import ./rules/strain
import ./words

pub data Bar { tone: Literal, label: Text, period: Period }

pub fn bar_for(kind: SpellKind, period: Period) -> Bar {
  tone: Literal = match kind {
    :call(drain) => drain.name
    :absent(absence) => absence.name
  }

  Bar { tone, label: kind.label(), period }
}

pub fn recovery_bar(period: Period) -> Bar { Bar { tone: "recovery", label: "Recovery", period } }

pub fn opening_bar(opening: Opening) -> Bar {
  period = opening.period()
  match opening.purpose {
    :rest => Bar { tone: "planned", label: "Opening for a break", period }
    :debrief => Bar { tone: "planned_debrief", label: "Opening for a debrief", period }
  }
}

// Recovery comes first, so that a call which broke into it is drawn on top.
pub fn bars(counselor: Counselor, now: Int) -> List<Bar> {
  var found = counselor.recoveries.map(recovery_bar)
  for spell in counselor.spells { found.push(bar_for(spell.kind, spell.period)) }
  if counselor.ongoing is some(ongoing) {
    period = Period.until(ongoing.since, now)
    found.push(match ongoing.activity {
      :call => Bar { tone: "on_call", label: "On a call", period }
      :absent(absence) => bar_for(:absent(absence), period)
    })
  }

  found
}

// How far across the window a time is, as a percentage. A time outside it is put at the edge.
pub fn position(window: Period, time: Int) -> F64 {
  F64(time.clamp(window.from, window.to) - window.from) * 100.0 / F64(window.length())
}

// The whole hours to label. There are never many, even if a shift was left running for days.
pub fn hour_marks(window: Period) -> List<Int> {
  step = max(1, window.length().ceil_div(10 * hour)) * hour
  var marks = List<Int>(), mark = window.from + (-words.time_of_day(window.from)).floor_mod(hour)
  while mark < window.to {
    marks.push(mark)
    mark += step
  }

  marks
}

// The strain that fills a lane to its top.
pub const full_strain = 70

// The outline of the strain from calls, as a polygon's points. Strain jumps when a call ends, and
// then falls in a straight line, so the only corners are where a call ends or has faded away.
// A corner from before the window is put at its edge, with the strain that was left by then.
pub fn strain_outline(counselor: Counselor, window: Period, now: Int) -> Text {
  ends = (counselor.earlier_calls + counselor.calls()).map(call => call.period.to)
  corners = ends.flat_map(end => [end - 1, end, end + strain.fade_time]).filter(time => time < now)
  points = (corners.sorted() + [now]).map(time => {
    point(window, time, strain.from_calls(counselor, max(time, window.from)))
  })

  "{point(window, window.from, 0)} {points.join(" ")} {point(window, now, 0)}"
}

fn point(window: Period, time: Int, points: Int) -> Text {
  "{position(window, time).to_fixed(1)},{max(0, full_strain - points)}"
}
