// Says when each counselor is due a break, and finds openings that leave the line covered.
import ./counselor { Counselor, Spell }
import ./period { Period, hour, minute }
import ./shift { Seat, Shift, seats }

pub const work_limit = 2 * hour + 30 * minute
pub const break_length = 15 * minute
pub const shortest_break = 10 * minute

// Everyone starts together, so their first breaks fall due together. Planning this far ahead lets
// all four begin one in time.
pub const planning_horizon = 3 * break_length

// The plan has to guess when a call will end.
const usual_call = 20 * minute
const expected_overrun = 5 * minute

// When the next break is due. It's none for someone who's on a break or away.
pub fn due_at(shift: Shift, seat: Seat) -> Int? {
  counselor = shift.team[seat]
  if counselor.ongoing?.activity is some(:absent(_)) { return none }
  rested_at = counselor.spells.filter(is_rest).map(spell => spell.period.to).max()
  (rested_at else shift.started_at) + work_limit
}

pub fn is_overdue(shift: Shift, seat: Seat, now: Int) -> Bool {
  due_at(shift, seat) is some(due) and due <= now
}

pub fn due_soon(shift: Shift, now: Int) -> List<Seat> {
  seats.filter(seat => is_overdue(shift, seat, now + planning_horizon))
}

fn is_rest(spell: Spell) -> Bool {
  match spell.kind {
    :absent(:on_break) => spell.period.length() >= shortest_break
    :absent(:away) => spell.period.length() >= hour
    :call(_) => false
  }
}

// A guess at when they'll next be free. It's none for someone who's away.
fn expected_free(counselor: Counselor, now: Int) -> Int? {
  recovered = counselor.recovered_at(now)
  ongoing = counselor.ongoing else return recovered
  length = match ongoing.activity {
    :call => usual_call
    :absent(:on_break) => break_length
    :absent(:away) => return none
  }

  end = ongoing.since + length
  max(recovered, if end > now { end } else { now + expected_overrun })
}

pub data Opening { seat: Seat, start: Int, cover: Seat }

pub fn Opening.period(self) -> Period { Period { from: @start, to: @start + break_length } }

// An opening has someone else to cover it, who isn't recovering then. If it's offered for now, that
// person isn't on a call, on a break or away either.
spec fn is_safe(opening: Opening, shift: Shift, now: Int) -> Bool {
  cover = shift.team[opening.cover]
  opening.cover != opening.seat
    and opening.start >= now
    and not cover.is_protected(opening.start)
    and (opening.start > now or cover.ongoing is none)
}

// Openings for the breaks that are overdue or nearly due, one at a time. Whoever can go soonest is
// first, and then whoever has waited longest. Someone whom nobody can cover is left out.
pub fn plan(shift: Shift, now: Int) -> List<Opening> {
  claim every opening in result { is_safe(opening, shift, now) }
  claim every i in 1..result.size { result[i - 1].start + break_length <= result[i].start }

  var waiting = due_soon(shift, now)
  var openings = List<Opening>(), earliest = breaks_over_at(shift, now)
  loop {
    choices = waiting.filter_map(seat => first_opening(shift, seat, earliest, now))
    next = choices.min_by(it => (it.start, due_at(shift, it.seat) else now)) else return openings
    waiting.retain(seat => seat != next.seat)
    earliest = next.start + break_length
    openings.push(next)
  }
}

fn breaks_over_at(shift: Shift, now: Int) -> Int {
  resting = shift.team.filter(it => it.ongoing?.activity is some(:absent(:on_break)))
  max(now, resting.filter_map(it => expected_free(it, now)).max() else now)
}

fn first_opening(shift: Shift, seat: Seat, earliest: Int, now: Int) -> Opening? {
  claim if result is some(opening) { is_safe(opening, shift, now) and opening.start >= earliest }

  ready = max(earliest, try expected_free(shift.team[seat], now))
  choices = seats.filter(other => other != seat).filter_map(cover => {
    Opening { seat, cover, start: max(ready, try expected_free(shift.team[cover], now)) }
  })

  choices.min_by(opening => opening.start)
}
