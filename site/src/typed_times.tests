// The lead types times as a clock or the log showed them, and expects to get what really happened.
import messages { Intl, Zone }
import ./rules/entry { Entry }
import ./rules/nights { Pause, any_night }
import ./rules/counselor { Drain }

// Each night starts at 22:00, at time 0. Its clocks change four hours later, if they do.
data Clocks { change: Int }

Clocks is Intl {
  fn utc_offset_seconds(self, at: Moment, _zone: Zone) -> Int? {
    -2 * hour + if at.seconds() < 4 * hour { 0 } else { @change }
  }

  forward format,
    format_parts,
    translate,
    format_number,
    format_moment,
    format_relative_time,
    format_list,
    zone_name,
    first_weekday,
    decimal_mark,
    date_order,
    ranks,
    language_tag,
    language_prefix
}

with Intl = messages.English {}

const night = Period { from: 0, to: 8 * hour }

// The period that's stored when the lead types the times of `real`.
fn read_back(kind: SpellKind, real: Period, tapped: Period?, shift: Period) -> Period? {
  wrong = tapped.map(period => Spell { kind, period })
  counselor = Counselor { name: "Ann", spells: if wrong is some(spell) { [spell] } else { [] } }
  typed = Typed { kind, from: as_typed(real.from), to: as_typed(real.to) }
  period_for(typed, wrong, counselor, shift)
}

// Every period of under an hour that's on the night's five-minute marks.
fn short_periods() -> List<Period> {
  var found = List<Period>()
  for from in night.from..night.to by 5 * minute {
    for to in from..min(from + hour, night.to) by 5 * minute { found.push(Period { from, to }) }
  }

  found
}

test "a missed entry is stored as it happened, or an hour later if the clock showed the same then" {
  with Intl = Clocks { change: each(0, hour, -hour) } {
    for real in short_periods() {
      later = Period { from: real.from + hour, to: real.to + hour }
      looks_the_same = words.span(later) == words.span(real)
      expect read_back(:call(:light), real, none, night)
        == if looks_the_same { later } else { real }
    }
  }
}

test "taps that were up to 25 minutes out can be put right, whatever the clocks do" {
  with Intl = Clocks { change: each(0, hour, -hour) } {
    (start_slip, end_slip) = (each(-25, 0, 25) * minute, each(-25, 0, 25) * minute)
    for real in short_periods() {
      tapped = Period.until(real.from + start_slip, real.to + end_slip)
      expect read_back(:call(:light), real, tapped, night) == real
    }
  }
}

test "a call or a break can be put right, however late its end was tapped" {
  kind: SpellKind = each(:call(:heavy), :absent(:on_break))
  real = Period.until(each(10, 410, 430) * minute + 40, 430 * minute)
  with Intl = Clocks { change: 0 } {
    for late in 0..4 * day by 50 * minute {
      tapped = Period { ..real, to: real.to + late }
      for now in [tapped.to, tapped.to + 3 * hour] {
        expect read_back(kind, real, tapped, Period { from: 0, to: now }) == real
      }
    }
  }
}

test "time away may last for days, and keeps them when it's corrected" {
  real = Period { from: hour, to: each(20, 25, 40, 70) * hour }
  tapped = Period { from: real.from + each(0, 600), to: real.to + each(-600, 0, 600) }
  with Intl = Clocks { change: 0 } {
    expect read_back(:absent(:away), real, tapped, Period { from: 0, to: 4 * day }) == real
  }
}

type Calls = List<(Pause, Pause, Drain)> where it.size <= 4

test "the seconds that a typed call is given never go against the minutes in the log" (
  calls: Calls,
  later: Pause,
) {
  shift = any_night(calls.flat_map(((pause, length, drain)) => {
    [(pause, 0, Entry.start(:call)), (length, 0, Entry.end_call(drain))]
  }))

  (counselor, so_far) = (shift.team[0], shift.so_far(shift.changed_at + 8 * later))
  with Intl = Clocks { change: 0 } {
    for wrong in counselor.spells.map(spell => some(spell)) + [none] {
      for from in 0..=so_far.to by minute {
        to = max(from, wrong?.period.to else so_far.to)
        typed = Typed { kind: :call(:light), from: as_typed(from), to: as_typed(to) }
        period = period_for(typed, wrong, counselor, so_far) else panic("the times were in order")
        expect (as_typed(period.from), as_typed(period.to)) == (typed.from, typed.to)
        expect period.to <= so_far.to

        // A time that wasn't changed stays just as it was.
        if wrong is some(spell) {
          if typed.to == as_typed(spell.period.to) { expect period.to == spell.period.to }
          if typed.from == as_typed(spell.period.from) {
            expect period.from == spell.period.from
            continue
          }
        }

        // It's in recovery only if the log shows that, or it was over before the recovery was.
        for recovery in counselor.recoveries.filter(it => it.has(period.from)) {
          expect period.from / minute < recovery.to / minute or period.to < recovery.to
        }
      }
    }
  }
}
