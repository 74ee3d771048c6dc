// Finds openings that leave the line covered.
import ./breaks { break_length, due_at, due_soon, needs_break }
import ./counselor { Absence, Counselor }
import ./period { Period, minute }
import ./shift { Seat, Shift, seats, team_size }

// The plan has to guess when a call will end.
const usual_call = 20 * minute
const expected_overrun = 5 * minute

// A guess at when they'll next be free. It's none for someone who's away.
fn expected_free(counselor: Counselor, now: Int) -> Int? {
  recovered = counselor.recovered_at(now)
  ongoing = counselor.ongoing else return recovered
  length = match ongoing.activity {
    :call => usual_call
    :absent(:on_break | :debrief) => break_length
    :absent(:away) => return none
  }

  end = ongoing.since + length
  max(recovered, if end > now { end } else { now + expected_overrun })
}

pub data Opening { seat: Seat, start: Int, cover: Seat }

pub fn Opening.period(self) -> Period { Period { from: @start, to: @start + break_length } }

spec fn is_absent(counselor: Counselor, absence: Absence) -> Bool {
  counselor.ongoing is some(ongoing) and ongoing.activity == :absent(absence)
}

// They aren't away, or recovering at `start`. If that's now, they aren't on a call or a break
// either.
spec fn can_be_ready(counselor: Counselor, start: Int, now: Int) -> Bool {
  not is_absent(counselor, :away)
    and (start > now or counselor.ongoing is none)
    and every recovery in counselor.recoveries { recovery.to <= start }
}

// An opening has someone else to cover it, and suits both of them.
spec fn is_safe(opening: Opening, shift: Shift, now: Int) -> Bool {
  opening.cover != opening.seat
    and opening.start >= now
    and can_be_ready(shift.team[opening.seat], opening.start, now)
    and can_be_ready(shift.team[opening.cover], opening.start, now)
}

spec fn has_colleague(shift: Shift, seat: Seat) -> Bool {
  any other in 0..team_size { other != seat and not is_absent(shift.team[other], :away) }
}

spec fn could_go_now(shift: Shift, seat: Seat, now: Int) -> Bool {
  shift.team[seat].is_free(now)
    and any other in 0..team_size { other != seat and shift.team[other].is_free(now) }
}

// Openings for the breaks that are overdue or nearly due, one at a time. Whoever can go soonest is
// first, and then whoever has waited longest. Someone whom nobody can cover is left out.
pub fn plan(shift: Shift, now: Int) -> List<Opening> {
  claim every opening in result { is_safe(opening, shift, now) }
  claim every i in 1..result.size { result[i - 1].start + break_length <= result[i].start }

  // Everyone who needs a break has one opening, unless all of the others are away.
  claim every seat in 0..team_size {
    result.count(opening => opening.seat == seat)
      == if needs_break(shift, seat, now) and has_colleague(shift, seat) { 1 } else { 0 }
  }

  // Someone is sent at once if anyone could be, unless another is on a break. `Shift.now` is never
  // before `changed_at`.
  spec is_clear = every counselor in shift.team { not is_absent(counselor, :on_break) }
  spec is_anyone_ready = any seat in 0..team_size {
    needs_break(shift, seat, now) and could_go_now(shift, seat, now)
  }

  claim if now >= shift.changed_at {
    (result.first()?.start == now) == (is_clear and is_anyone_ready)
  }

  var waiting = due_soon(shift, now)
  var openings = List<Opening>(), earliest = breaks_over_at(shift, now)
  loop {
    invariant every seat in 0..team_size {
      if waiting.has(seat) { needs_break(shift, seat, now) }
    }

    invariant every seat in 0..team_size {
      openings.count(opening => opening.seat == seat)
        == if needs_break(shift, seat, now) and not waiting.has(seat) { 1 } else { 0 }
    }

    invariant every seat in 0..team_size {
      if needs_break(shift, seat, now) and not waiting.has(seat) { has_colleague(shift, seat) }
    }

    invariant if openings.is_empty() {
      earliest == breaks_over_at(shift, now) and waiting == due_soon(shift, now)
    } else if now >= shift.changed_at {
      (openings[0].start == now) == (is_clear and is_anyone_ready)
    }

    choices = waiting.filter_map(seat => first_opening(shift, seat, earliest, now))
    next = choices.min_by(it => (it.start, due_at(shift, it.seat) else now)) else return openings
    prove needs_break(shift, next.seat, now) and is_safe(next, shift, now)
    prove if next.start == now and now >= shift.changed_at { could_go_now(shift, next.seat, now) }
    waiting.retain(seat => seat != next.seat)
    earliest = next.start + break_length
    openings.push(next)
  }
}

fn breaks_over_at(shift: Shift, now: Int) -> Int {
  claim result >= now
  claim (result == now) == every counselor in shift.team { not is_absent(counselor, :on_break) }

  resting = shift.team.filter(it => it.ongoing?.activity is some(:absent(:on_break)))
  max(now, resting.filter_map(it => expected_free(it, now)).max() else now)
}

fn first_opening(shift: Shift, seat: Seat, earliest: Int, now: Int) -> Opening? {
  claim if result is some(opening) { is_safe(opening, shift, now) and opening.start >= earliest }
  claim if result is some(opening) { opening.seat == seat }
  claim (result is none) == (is_absent(shift.team[seat], :away) or not has_colleague(shift, seat))
  claim if earliest <= now and could_go_now(shift, seat, now) { result?.start == now }

  ready = max(earliest, try expected_free(shift.team[seat], now))
  choices = seats.filter(other => other != seat).filter_map(cover => {
    Opening { seat, cover, start: max(ready, try expected_free(shift.team[cover], now)) }
  })

  choices.min_by(opening => opening.start)
}
