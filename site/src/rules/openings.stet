// Finds openings for breaks and debriefs, in one queue, that leave the line covered.
import ./breaks { due_at, due_soon, is_overdue, needs_break }
import ./counselor { Absence, Counselor }
import ./debriefs { Debrief }
import ./period { Period, minute }
import ./shift { Seat, Shift, seats, team_size }
import ./spelling { is_same_name }

// The time that's set aside for each break and each debrief.
pub const opening_length = 15 * minute

// The plan has to guess when whatever is going on will end.
const usual_call = 20 * minute
const expected_overrun = 5 * minute

// A guess at when they'll be done with what they're doing. It's none for someone who's away.
fn expected_end(counselor: Counselor, now: Int) -> Int? {
  ongoing = counselor.ongoing else return now
  length = match ongoing.activity {
    :call => usual_call
    :absent(:on_break | :debrief) => opening_length
    :absent(:away) => return none
  }

  end = ongoing.since + length
  if end > now { end } else { now + expected_overrun }
}

// A guess at when they'll next be free, which is after their recovery too.
fn expected_free(counselor: Counselor, now: Int) -> Int? {
  max(counselor.recovered_at(now), try expected_end(counselor, now))
}

pub type Purpose = rest | debrief

pub data Opening { seat: Seat, purpose: Purpose, start: Int, cover: Seat }

pub fn Opening.period(self) -> Period { Period { from: @start, to: @start + opening_length } }

spec fn is_absent(counselor: Counselor, absence: Absence) -> Bool {
  counselor.ongoing is some(ongoing) and ongoing.activity == :absent(absence)
}

// They aren't away. If `start` is now, they aren't on a call or a break, or in a debrief, either.
spec fn can_be_there(counselor: Counselor, start: Int, now: Int) -> Bool {
  not is_absent(counselor, :away) and (start > now or counselor.ongoing is none)
}

// Nor are they recovering at `start`.
spec fn can_be_ready(counselor: Counselor, start: Int, now: Int) -> Bool {
  can_be_there(counselor, start, now)
    and every recovery in counselor.recoveries { recovery.to <= start }
}

// An opening has someone else to cover it, and suits both of them.
spec fn is_safe(opening: Opening, shift: Shift, now: Int) -> Bool {
  opening.cover != opening.seat
    and opening.start >= now
    and can_be_there(shift.team[opening.seat], opening.start, now)
    and (opening.purpose == :debrief or can_be_ready(shift.team[opening.seat], opening.start, now))
    and can_be_ready(shift.team[opening.cover], opening.start, now)
}

spec fn needs_debrief(shift: Shift, owed: [Debrief], seat: Seat) -> Bool {
  counselor = shift.team[seat]
  not is_absent(counselor, :debrief)
    and not is_absent(counselor, :away)
    and any debrief in owed { is_same_name(debrief.name, counselor.name) }
}

spec fn is_needed(shift: Shift, owed: [Debrief], seat: Seat, purpose: Purpose, now: Int) -> Bool {
  match purpose {
    :rest => needs_break(shift, seat, now)
    :debrief => needs_debrief(shift, owed, seat)
  }
}

spec fn has_colleague(shift: Shift, seat: Seat) -> Bool {
  any other in 0..team_size { other != seat and not is_absent(shift.team[other], :away) }
}

spec fn could_go_now(shift: Shift, seat: Seat, purpose: Purpose, now: Int) -> Bool {
  shift.team[seat].ongoing is none
    and (purpose == :debrief or shift.team[seat].is_free(now))
    and any other in 0..team_size { other != seat and shift.team[other].is_free(now) }
}

spec fn is_clear(shift: Shift) -> Bool {
  every counselor in shift.team {
    not is_absent(counselor, :on_break) and not is_absent(counselor, :debrief)
  }
}

// Openings for the debriefs that are owed, and the breaks that are overdue or nearly due, one at a
// time. Whoever can go soonest is first, and then the most pressing need. Someone whom nobody can
// cover is left out.
pub fn plan(shift: Shift, owed: [Debrief], now: Int) -> List<Opening> {
  claim every opening in result { is_safe(opening, shift, now) }
  claim every i in 1..result.size { result[i - 1].start + opening_length <= result[i].start }

  // Each need has one opening, unless all of the others are away.
  claim every seat in 0..team_size {
    every purpose: Purpose {
      result.count(opening => opening.seat == seat and opening.purpose == purpose)
        == if is_needed(shift, owed, seat, purpose, now) and has_colleague(shift, seat) {
          1
        } else {
          0
        }
    }
  }

  // Someone is sent at once if anyone could be, unless a break or a debrief is going on.
  // `Shift.now` is never before `changed_at`.
  spec is_anyone_ready = any seat in 0..team_size {
    any purpose: Purpose {
      is_needed(shift, owed, seat, purpose, now) and could_go_now(shift, seat, purpose, now)
    }
  }

  claim if now >= shift.changed_at {
    (result.first()?.start == now) == (is_clear(shift) and is_anyone_ready)
  }

  var waiting = needs(shift, owed, now)
  var openings = List<Opening>(), earliest = clear_at(shift, now)
  loop {
    invariant every need in waiting { is_needed(shift, owed, need.seat, need.purpose, now) }
    invariant every seat in 0..team_size {
      every purpose: Purpose {
        openings.count(opening => opening.seat == seat and opening.purpose == purpose)
          == if is_needed(shift, owed, seat, purpose, now)
              and not has_need(waiting, seat, purpose) {
                1
              } else {
                0
              }
      }
    }

    invariant if openings.is_empty() {
      earliest == clear_at(shift, now) and waiting == needs(shift, owed, now)
    } else if now >= shift.changed_at {
      (openings[0].start == now) == (is_clear(shift) and is_anyone_ready)
    }

    choices = waiting.filter_map(need => first_opening(shift, need, earliest, now))
    next = choices.min_by(opening => opening.start) else return openings
    prove is_needed(shift, owed, next.seat, next.purpose, now) and is_safe(next, shift, now)
    prove if next.start == now and now >= shift.changed_at {
      could_go_now(shift, next.seat, next.purpose, now)
    }

    waiting.retain(need => need.seat != next.seat or need.purpose != next.purpose)
    earliest = next.start + opening_length
    openings.push(next)
  }
}

// The most pressing is first.
type Urgency = support | overdue_break | other_debrief | other_break

// `since` is the time of the oldest reason, or when the break is due.
data Need { seat: Seat, purpose: Purpose, urgency: Urgency, since: Int }

spec fn has_need(found: [Need], seat: Seat, purpose: Purpose) -> Bool {
  any need in found { need.seat == seat and need.purpose == purpose }
}

// The most pressing is first, then whoever has waited longest, and then the order of the cards.
fn needs(shift: Shift, owed: [Debrief], now: Int) -> List<Need> {
  claim every seat in 0..team_size {
    every purpose: Purpose {
      has_need(result, seat, purpose) == is_needed(shift, owed, seat, purpose, now)
    }
  }

  found = seats.filter_map(seat => debrief_need(shift, owed, seat))
    + due_soon(shift, now).filter_map(seat => break_need(shift, seat, now))
  prove every seat in 0..team_size {
    has_need(found, seat, :debrief) == needs_debrief(shift, owed, seat)
  }

  prove every seat in 0..team_size {
    has_need(found, seat, :rest) == needs_break(shift, seat, now)
  }

  found.sorted_by(need => (Int(need.urgency), need.since, need.seat))
}

fn debrief_need(shift: Shift, owed: [Debrief], seat: Seat) -> Need? {
  claim (result is not none) == needs_debrief(shift, owed, seat)
  claim if result is some(need) { need.seat == seat and need.purpose == :debrief }

  if shift.team[seat].ongoing?.activity is some(:absent(:debrief | :away)) { return none }
  name = shift.team[seat].name
  reasons = debriefs.owed_to(owed, name)
  urgency: Urgency = if debriefs.is_waiting(reasons, name) { :support } else { :other_debrief }
  Need { seat, purpose: :debrief, urgency, since: try reasons.map(it => it.at).min() }
}

fn break_need(shift: Shift, seat: Seat, now: Int) -> Need? {
  urgency: Urgency = if is_overdue(shift, seat, now) { :overdue_break } else { :other_break }
  Need { seat, purpose: :rest, urgency, since: try due_at(shift, seat) }
}

// A guess at when the breaks and the debrief that are going on will be over. A break is taken to
// last through any recovery. A debrief, which often begins in recovery, isn't.
fn clear_at(shift: Shift, now: Int) -> Int {
  claim result >= now
  claim (result == now) == is_clear(shift)

  ends = shift.team.filter_map(counselor => match counselor.ongoing?.activity {
    some(:absent(:on_break)) => expected_free(counselor, now)
    some(:absent(:debrief)) => expected_end(counselor, now)
    else => none
  })

  max(now, ends.max() else now)
}

fn first_opening(shift: Shift, need: Need, earliest: Int, now: Int) -> Opening? {
  claim if result is some(opening) { is_safe(opening, shift, now) and opening.start >= earliest }
  claim if result is some(opening) {
    opening.seat == need.seat and opening.purpose == need.purpose
  }

  claim (result is none)
    == (is_absent(shift.team[need.seat], :away) or not has_colleague(shift, need.seat))
  claim if earliest <= now and could_go_now(shift, need.seat, need.purpose, now) {
    result?.start == now
  }

  (seat, purpose) = (need.seat, need.purpose)
  ready = match purpose {
    :rest => try expected_free(shift.team[seat], now)
    :debrief => try expected_end(shift.team[seat], now)
  }

  choices = seats.filter(other => other != seat).filter_map(cover => {
    start = max(max(earliest, ready), try expected_free(shift.team[cover], now))
    Opening { seat, purpose, start, cover }
  })

  choices.min_by(opening => opening.start)
}
