// What must never happen to a counselor, stated from their side. Each of these follows a tap all
// the way through the board, and spells out its own numbers, so that it doesn't share a rule's
// mistake.
import ../claims/log { new_shift_has_an_empty_log, shift_end_is_logged }
import ../claims/owing { entry_lists_just_its_debrief }
import ../claims/replay { after, after_all, after_undo, may_be_suggested }
import ./board { Board, Change }
import ./breaks
import ./carry
import ./counselor { Drain, Spell, protected_until_recovered }
import ./debriefs { Debrief, Reason }
import ./renaming
import ./shift { Names, Seat, Shift, team_size }
import ./spelling { is_same_name }
import ./status
import ./strain
import ./taps { absence_is_carried, last_shift_is_stored, recovery_is_carried, work_is_carried }

pub proof fn recovery_outlasts_the_shift(
  board: Board,
  last: Shift,
  old_seat: Seat,
  names: Names,
  seat: Seat,
  clock: Int,
  later: Int,
) {
  require board.shift == last and last.is_over
  require is_same_name(last.team[old_seat].name, names[seat])
  require last.changed_at <= clock <= later and last.team[old_seat].is_protected(later)
  claim not may_be_suggested(after(board, :start_shift(names), clock), seat, later)

  if after(board, :start_shift(names), clock).shift is some(next) {
    recovery_is_carried(board, names, clock, next, seat, later)
  }
}

// Ending a shift and at once starting another never lowers the strain, or puts off the break, of
// someone who stays on and wasn't on a break or away. That holds if the clock is behind, too.
pub proof fn night_not_forgotten(
  board: Board,
  last: Shift,
  old_seat: Seat,
  names: Names,
  seat: Seat,
  clock: Int,
  next: Shift,
) {
  require board.shift == last and board.takes(:end_shift, clock)
  require is_same_name(last.team[old_seat].name, names[seat])
    and (last.team[old_seat].ongoing is none or last.team[old_seat].is_in_debrief())
  require after(after(board, :end_shift, clock), :start_shift(names), clock).shift == next

  claim strain.of(next, seat, clock) >= strain.of(last, old_seat, last.now(clock))
  claim breaks.due_at(last, old_seat) is some(was_due)
    and breaks.due_at(next, seat) is some(due)
    and due - clock <= was_due - last.now(clock)

  spec ended = after(board, :end_shift, clock)
  shift_end_is_logged(board, last, clock, old_seat)
  new_shift_has_an_empty_log(ended, names, clock, seat)
  work_is_carried(ended, names, clock, next, seat)
  absence_is_carried(board, last, clock, names, clock, next, seat)
  prove next.team[seat].ongoing is none

  spec was = last.team[old_seat]
  spec now = last.now(clock)

  // Their calls weigh no less than they did.
  prove strain.weighed(next.team[seat].earlier_calls, clock)
    >= strain.weighed(was.earlier_calls, now) + strain.weighed(was.spells, now)

  // Their last rest is no more recent, so a break that was overdue still adds to their strain.
  prove breaks.exact_rested_at(next, next.team[seat]) - clock
    <= breaks.exact_rested_at(last, was) - now
}

// Ending a shift and at once starting another never makes someone who's away available, whatever
// the clock says.
pub proof fn not_brought_back(
  board: Board,
  last: Shift,
  old_seat: Seat,
  names: Names,
  seat: Seat,
  clock: Int,
  next: Shift,
  later: Int,
) {
  spec started = after(after(board, :end_shift, clock), :start_shift(names), clock)

  require board.shift == last and board.takes(:end_shift, clock) and started.shift == next
  require is_same_name(last.team[old_seat].name, names[seat])
  require last.team[old_seat].ongoing is some(ongoing) and ongoing.activity == :absent(:away)

  claim not next.team[seat].is_available(next.now(later)) and not started.order(later).has(seat)

  absence_is_carried(board, last, clock, names, clock, next, seat)
}

// A change of shift between two hard calls doesn't hide that they were within 90 minutes.
pub proof fn hard_call_not_forgotten(
  board: Board,
  last: Shift,
  old_seat: Seat,
  first: Spell,
  names: Names,
  seat: Seat,
  clock: Int,
  from: Int,
  to: Int,
  drain: Drain,
) {
  require board.shift == last and last.is_over and last.changed_at <= clock <= from <= to
  require is_same_name(last.team[old_seat].name, names[seat])
  require last.team[old_seat].spells.has(first) and first.kind is :call(:heavy | :harrowing)
  require drain is :heavy | :harrowing and from - first.period.to <= 5400

  spec answered = after(after(board, :start_shift(names), clock), :enter(seat, :start(:call)), from)
  spec reason = if drain == :heavy { Reason.hard_calls } else { Reason.harrowing_call }
  claim after(answered, :enter(seat, :end_call(drain)), to).debriefs.owed
    .has(Debrief { name: names[seat], reason, at: from })

  spec started = after(board, :start_shift(names), clock)
  new_shift_has_an_empty_log(board, names, clock, seat)
  if started.shift is some(next) and answered.shift is some(on_call) {
    work_is_carried(board, names, clock, next, seat)
    prove next.team[seat].earlier_calls.has(first)
    entry_lists_just_its_debrief(answered, on_call, seat, :end_call(drain), to, Debrief {
      name: names[seat],
      reason,
      at: from,
    })
  }
}

// Correcting a name changes nobody's entries or load. Nor does it change their recovery or strain,
// what they're doing or when their break is due, unless it gives them a name from the last shift.
pub proof fn still_the_same_person(
  board: Board,
  shift: Shift,
  change: Change,
  clock: Int,
  changed: Shift,
  seat: Seat,
  time: Int,
) {
  require change is :rename(_, _, _)
  require board.shift == shift and after(board, change, clock).shift == changed

  spec was = shift.team[seat]
  spec next = changed.team[seat]
  claim next.spells == was.spells and next.ongoing == was.ongoing
  claim strain.load(next) == strain.load(was)

  spec stays_on = change is :rename(whose, _, right)
    and whose == seat
    and any carried in shift.last_team { is_same_name(carried.name, right) }
  claim stays_on or next.recoveries == was.recoveries
  claim stays_on or status.of(changed, seat, time) == status.of(shift, seat, time)
  claim stays_on or strain.of(changed, seat, time) == strain.of(shift, seat, time)
  claim stays_on or breaks.due_at(changed, seat) == breaks.due_at(shift, seat)
}

// Whatever name is corrected, this shift's debriefs follow the card. No other debrief is touched,
// and none is added or made one with another.
pub proof fn debriefs_not_left_behind(
  board: Board,
  shift: Shift,
  seat: Seat,
  wrong: Text,
  right: Text,
  clock: Int,
) {
  spec change = Change.rename(seat, wrong, right)

  require board.shift == shift and board.takes(change, clock)

  spec was = board.debriefs.owed
  spec next = after(board, change, clock).debriefs.owed
  claim next.size == was.size
  claim every i, debrief in was {
    if (is_same_name(debrief.name, shift.team[seat].name) or is_same_name(debrief.name, right))
        and not board.is_from_earlier_shift(debrief) {
      next[i] == Debrief { ..debrief, name: right }
    } else {
      next[i] == debrief
    }
  }

  claim every i, debrief in was {
    every other in 0..team_size {
      if other != seat and is_same_name(debrief.name, shift.team[other].name) { next[i] == debrief }
    }
  }

  claim every i, a in was {
    every j, b in was { a == b or next[i] != next[j] }
  }
}

// Whatever is tapped in a shift, correcting a name never gives away a debrief that was already owed
// when that shift began. That holds whatever time the debrief bears.
pub proof fn earlier_debrief_not_given_away(
  board: Board,
  names: Names,
  clock: Int,
  meanwhile: [(Change, Int)],
  correction: Change,
  later: Int,
) {
  require board.takes(:start_shift(names), clock) and correction is :rename(_, _, _)
  require every tap in meanwhile { tap.0 is not :start_shift(_) }

  spec during = after_all(after(board, :start_shift(names), clock), meanwhile)
  claim every i, debrief in during.debriefs.owed {
    if board.debriefs.owed.has(debrief) {
      after(during, correction, later).debriefs.owed.get(i) == debrief
    }
  }

  spec started = after(board, :start_shift(names), clock)
  if started.shift is some(first) {
    prove every debrief in board.debriefs.owed { started.is_from_earlier_shift(debrief) }
    last_shift_is_remembered(started, first, meanwhile)
    prove every debrief in board.debriefs.owed { during.is_from_earlier_shift(debrief) }
  }
}

// Someone whose card has their name from the last shift is never suggested during the recovery that
// they had left, however the card came by that name, and whatever else has been tapped.
pub proof fn recovery_follows_the_name(
  board: Board,
  last: Shift,
  old_seat: Seat,
  names: Names,
  clock: Int,
  meanwhile: [(Change, Int)],
  shift: Shift,
  seat: Seat,
  later: Int,
) {
  spec during = after_all(after(board, :start_shift(names), clock), meanwhile)

  require board.shift == last and last.is_over and during.shift == shift
  require every tap in meanwhile { tap.0 is not :start_shift(_) }
  require is_same_name(last.team[old_seat].name, shift.team[seat].name)

  // This only supposes that matching their name doesn't run out of memory.
  require carry.find(shift.last_team, shift.team[seat].name) returns _

  // If the clock was put back, what they had left counts from the new shift's start.
  claim every recovery in last.team[old_seat].recoveries {
    if shift.now(later) - clock < recovery.to - max(clock, last.changed_at) {
      not during.order(later).has(seat)
    }
  }

  spec started = after(board, :start_shift(names), clock)
  if started.shift is some(first) and board.shift is some(ended) {
    last_shift_is_stored(board, names, clock, first)
    last_shift_is_remembered(started, first, meanwhile)
    name_has_its_recovery(shift, seat, ended, old_seat, clock, later)
  }
}

// This is apart from the board, whose own claims would only slow the search.
proof fn name_has_its_recovery(
  shift: Shift,
  seat: Seat,
  last: Shift,
  old_seat: Seat,
  clock: Int,
  later: Int,
) {
  require carry.are_all_carried(shift.last_team, last, clock)
  require is_same_name(last.team[old_seat].name, shift.team[seat].name)
  require carry.find(shift.last_team, shift.team[seat].name) returns _

  spec now = shift.now(later)
  claim every recovery in last.team[old_seat].recoveries {
    if now - clock < recovery.to - max(clock, last.changed_at) {
      shift.team[seat].is_protected(now)
    }
  }

  carry.found_is_theirs(shift.last_team, last, shift.team[seat].name, clock)
  protected_until_recovered(shift.team[seat], shift.changed_at, now)
}

proof fn last_shift_is_remembered(board: Board, shift: Shift, changes: [(Change, Int)]) {
  require board.shift == shift and every tap in changes { tap.0 is not :start_shift(_) }

  spec next = after_all(board, changes)
  claim next.postdated == board.postdated
  claim next.shift is some(changed)
    and changed.started_at == shift.started_at
    and changed.last_team == shift.last_team

  if changes.last() is some((change, clock)) {
    last_shift_is_remembered(board, shift, changes[..changes.size - 1])
  }
}

// Undoing a corrected name at once leaves the shift as it was, and each owed debrief under the name
// that it had. None is listed under both.
pub proof fn name_is_taken_back(board: Board, change: Change, clock: Int, debrief: Debrief) {
  require change is :rename(_, _, _) and board.takes(change, clock)

  spec undone = after_undo(after(board, change, clock), board, change)
  claim undone.shift == board.shift and undone.agenda == board.agenda
  claim undone.debriefs.owed.has(debrief) == board.debriefs.owed.has(debrief)

  spec renamed = after(board, change, clock).debriefs.owed
  spec listed = board.debriefs.listed()
  prove renamed.size == board.debriefs.owed.size
  prove every i, was in board.debriefs.owed {
    renamed[i] == renaming.listed_after(board, change, was) and listed.has(was)
  }

  prove every i, was in board.debriefs.owed {
    if renamed.has(was) { renamed[i] == was }
  }

  prove if renaming.owed_after_undo(renamed, board, change) returns kept {
    kept.size == renamed.size and every i, was in board.debriefs.owed { kept[i] == was }
  }
}
