// Works out which period the lead means by two times of day, which have no date and no seconds.
import time { TimeOfDay }
import ./rules/counselor { Counselor, Spell, SpellKind }
import ./rules/period { Period, hour, minute }
import ./words { day }

pub fn as_typed(moment: Int) -> TimeOfDay {
  TimeOfDay.from_ms_since_midnight(words.time_of_day(moment) / minute * minute * 1000)
}

// What the lead has entered.
pub data Typed { kind: SpellKind, from: TimeOfDay, to: TimeOfDay }

// `wrong` is the spell that's being corrected, whose times keep their seconds unless they were
// changed. The result is none if it would end before it starts.
pub fn period_for(typed: Typed, wrong: Spell?, counselor: Counselor, shift: Period) -> Period? {
  original = wrong?.period
  var start = moment_for(typed.from, original?.from, shift)

  // If something else ended during that minute, this is taken to begin just after it.
  if start != original?.from {
    ends = counselor.spells.filter(spell => spell != wrong).map(spell => spell.period.to)
    start = ([shift.from] + ends).filter(end => start < end < start + minute).max() else start
  }

  end = moment_for(typed.to, original?.to, Period.until(start, shift.to))
  if end.floor_div(minute) < start.floor_div(minute) { none } else { Period.until(start, end) }
}

// A night crosses midnight, and when the clocks go back it has one hour twice. So of the moments
// that have this time of day, choose one within the window, and nearest to the original.
fn moment_for(typed: TimeOfDay, original: Int?, window: Period) -> Int {
  if original is some(moment) and as_typed(moment) == typed { return moment }

  near = original else window.to
  same_day = near - words.time_of_day(near) + typed.ms_since_midnight() / 1000
  candidates = [-day, 0, day].flat_map(days => [-hour, 0, hour].map(slip => same_day + days + slip))
  best = candidates.filter(moment => as_typed(moment) == typed).min_by(moment => {
    is_outside = moment <= window.from - minute or moment > window.to
    (is_outside, (moment - near).abs())
  })

  best else same_day
}
