// Weighs what the night has taken out of each counselor.
import ./breaks
import ./counselor { Counselor, Spell }
import ./period { hour, minute }
import ./shift { Seat, Shift }

pub const fade_time = 3 * hour
pub const time_per_point = 5 * minute
pub const overdue_points = 15

pub fn points(spell: Spell) -> Int {
  drain = spell.drain() else return 0
  drain.points + spell.period.length() / time_per_point
}

// The whole shift's points, which don't fade.
pub fn load(counselor: Counselor) -> Int { counselor.spells.sum(points) }

// What's left of the calls that had ended by `time`, in this shift or an earlier one.
pub fn from_calls(counselor: Counselor, time: Int) -> Int {
  claim result
    == (weighed(counselor.earlier_calls, time) + weighed(counselor.spells, time)).ceil_div(10800)

  earlier = counselor.earlier_calls.sum(call => weight(call, time))
  (earlier + counselor.spells.sum(spell => weight(spell, time))).ceil_div(fade_time)
}

// A call's points times the seconds that they have left, so that they fade evenly to nothing.
fn weight(spell: Spell, time: Int) -> Int {
  claim result == exact_weight(spell, time)

  age = time - spell.period.to
  if 0 <= age < fade_time { points(spell) * (fade_time - age) } else { 0 }
}

// The same for proofs, whose sums mustn't be able to overflow.
spec fn exact_weight(spell: Spell, time: Int) -> Int {
  claim result >= 0

  :call(drain) = spell.kind else return 0
  age = time - spell.period.to
  if age < 0 or age >= 10800 { return 0 }
  (drain.points + (spell.period.to - spell.period.from) / 300) * (10800 - age)
}

pub spec fn weighed(spells: [Spell], time: Int) -> Int {
  claim result >= 0

  spells.sum(spell => exact_weight(spell, time))
}

pub fn of(shift: Shift, seat: Seat, now: Int) -> Int {
  tiredness = if breaks.is_overdue(shift, seat, now) { overdue_points } else { 0 }
  from_calls(shift.team[seat], now) + tiredness
}

pub type Level = low | raised | high

pub table level(strain: Int) -> Level {
  0..=19  => :low
  20..=44 => :raised
  else    => :high
}
