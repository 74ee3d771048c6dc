// Works out which period the lead means by two times of day, which have no date and no seconds.
import time { TimeOfDay }
import ./rules/counselor { Counselor, Spell, SpellKind }
import ./rules/period { Period, hour, minute }
import ./words { day }

pub fn as_typed(moment: Int) -> TimeOfDay {
  TimeOfDay.from_ms_since_midnight(words.time_of_day(moment) / minute * minute * 1000)
}

// What the lead has entered.
pub data Typed { kind: SpellKind, from: TimeOfDay, to: TimeOfDay }

// `wrong` is the spell that's being corrected, whose times keep their seconds unless they were
// changed. The result is none if it would end before it starts.
pub fn period_for(typed: Typed, wrong: Spell?, counselor: Counselor, shift: Period) -> Period? {
  original = wrong?.period
  period = try readings(typed, original, shift).min_by(it => rank(it, original, shift))
  if period.from == original?.from { return period }

  // If something else ended during that minute, this is taken to begin just after it. For a call
  // that includes recovery, or it would seem to have broken into the last few seconds.
  var before = counselor.spells.filter(spell => spell != wrong).map(spell => spell.period)
  if typed.kind is :call(_) { before += counselor.recoveries }
  ends = [shift.from] + before.map(it => it.to)

  // An end that wasn't changed stays where it is.
  latest = if period.to == original?.to { period.to } else { shift.to }
  start = ends.filter(end => period.from < end < period.from + minute and end <= latest).max()
  Period.until(start else period.from, period.to)
}

// There's more than one on the night that the clocks go back, which has an hour twice.
fn readings(typed: Typed, original: Period?, shift: Period) -> List<Period> {
  moments_for(typed.from, original?.from, shift).flat_map(start => {
    // Only time away can last a day or more.
    latest = if typed.kind == :absent(:away) { shift.to } else { start + day - minute }
    moments_for(typed.to, original?.to, Period.until(start, min(latest, shift.to)))
      .filter(end => end.floor_div(minute) >= start.floor_div(minute))
      .map(end => Period.until(start, end))
  })
}

// The likeliest reading is within the shift. Then it's the nearest to the original, or for a new
// entry, the shortest and then the latest.
fn rank(reading: Period, original: Period?, shift: Period) -> (Bool, Int, Int) {
  is_refused = is_outside(reading.from, shift) or is_outside(reading.to, shift)
  was = original else return (is_refused, reading.length(), -reading.from)
  (is_refused, (reading.from - was.from).abs(), (reading.to - was.to).abs())
}

// A night crosses midnight, so this chooses the day on which the time is within the window, and
// nearest to the original. It returns each moment of that day that has the time.
fn moments_for(typed: TimeOfDay, original: Int?, window: Period) -> List<Int> {
  if original is some(moment) and as_typed(moment) == typed { return [moment] }

  near = min(original else window.to, window.to)
  same_day = near - words.time_of_day(near) + typed.ms_since_midnight() / 1000
  candidates = [-day, 0, day]
    .flat_map(days => [-hour, 0, hour].map(slip => same_day + days + slip))
    .filter(moment => as_typed(moment) == typed)
  best = candidates.min_by(it => (is_outside(it, window), (it - near).abs())) else return []
  candidates.filter(moment => (moment - best).abs() <= hour)
}

// A typed time has no seconds, so the minute in which the window opens counts as within it.
fn is_outside(moment: Int, window: Period) -> Bool {
  moment <= window.from - minute or moment > window.to
}
