// Says when each counselor is due a break.
// The claims spell out their own numbers of seconds, so that they catch a slip in a constant.
import ./counselor { Counselor, Spell }
import ./openings { opening_length }
import ./period { hour, minute }
import ./shift { Seat, Shift, seats, team_size }

pub const work_limit = 2 * hour + 30 * minute
pub const shortest_break = 10 * minute

// Everyone starts together, so their first breaks fall due together. Planning this far ahead lets
// all four begin one in time.
pub const planning_horizon = 3 * opening_length

// When the next break is due. It's none for someone who's on a break or away.
pub fn due_at(shift: Shift, seat: Seat) -> Int? {
  spec spells = shift.team[seat].spells
  claim (result is none) == (shift.team[seat].ongoing?.activity is some(:absent(:on_break | :away)))
  claim if result is some(due) {
    every spell in spells { not is_rest(spell) or spell.period.to + 9000 <= due }
      and (due == (shift.team[seat].working_since else shift.started_at) + 9000
        or any spell in spells { is_rest(spell) and spell.period.to + 9000 == due })
  }

  counselor = shift.team[seat]
  if counselor.ongoing?.activity is some(:absent(:on_break | :away)) { return none }
  rested_at(shift, counselor) + work_limit
}

// When their count toward a break began, which may be in an earlier shift.
pub fn rested_at(shift: Shift, counselor: Counselor) -> Int {
  claim result == exact_rested_at(shift, counselor)

  latest = counselor.spells.filter(is_rest).map(spell => spell.period.to).max()
  latest else (counselor.working_since else shift.started_at)
}

// The same for proofs, in which it mustn't be able to overflow.
pub spec fn exact_rested_at(shift: Shift, counselor: Counselor) -> Int {
  ends = counselor.spells.filter(is_long_enough).map(spell => spell.period.to)
  ends.max() else (counselor.working_since else shift.started_at)
}

spec fn is_long_enough(spell: Spell) -> Bool {
  seconds = spell.period.to - spell.period.from
  (spell.kind == :absent(:on_break) and seconds >= 600)
    or (spell.kind == :absent(:away) and seconds >= 3600)
}

pub fn is_overdue(shift: Shift, seat: Seat, now: Int) -> Bool {
  due_at(shift, seat) is some(due) and due <= now
}

pub spec fn needs_break(shift: Shift, seat: Seat, now: Int) -> Bool {
  due_at(shift, seat) is some(due) and due <= now + 2700
}

pub fn due_soon(shift: Shift, now: Int) -> List<Seat> {
  claim every seat in 0..team_size { result.has(seat) == needs_break(shift, seat, now) }

  seats.filter(seat => is_overdue(shift, seat, now + planning_horizon))
}

pub fn is_rest(spell: Spell) -> Bool {
  claim result == is_long_enough(spell)

  match spell.kind {
    :absent(:on_break) => spell.period.length() >= shortest_break
    :absent(:away) => spell.period.length() >= hour
    :call(_) | :absent(:debrief) => false
  }
}
