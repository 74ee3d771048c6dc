// README.md's "Staying on". What's carried is spelled out at the end of rules/carry.stet.
import ../rules/board { Board, Change }
import ../rules/breaks
import ../rules/carry
import ../rules/counselor { Drain, Ongoing, Spell, protected_until_recovered }
import ../rules/debriefs { Debrief, Reason }
import ../rules/shift { Names, Seat, Shift, team_size }
import ../rules/spelling { is_same_name }
import ../rules/strain
import ./log { new_shift_has_an_empty_log, shift_end_is_logged }
import ./owing { entry_lists_just_its_debrief }
import ./replay { after, after_all, may_be_suggested }

// A new shift protects someone for just as long as the last had left for someone of their name.
pub proof fn recovery_is_carried(
  board: Board,
  names: Names,
  clock: Int,
  next: Shift,
  seat: Seat,
  time: Int,
) {
  require board.takes(:start_shift(names), clock)
  require after(board, :start_shift(names), clock).shift == next and time >= clock

  spec has_some_left = board.shift is some(last) and any earlier in last.team {
    is_same_name(earlier.name, names[seat]) and any recovery in earlier.recoveries {
      time - clock < recovery.to - max(clock, last.changed_at)
    }
  }

  claim next.team[seat].is_protected(time) == has_some_left

  if board.shift is some(last) {
    prove carry.has_arrived(next.team[seat], last, names[seat], clock)
  }

  protected_until_recovered(next.team[seat], clock, time)
}

// A new shift gives someone the recent calls, and the count toward a break, that the last had for
// someone of their name. Anyone else starts afresh.
pub proof fn work_is_carried(board: Board, names: Names, clock: Int, next: Shift, seat: Seat) {
  require board.takes(:start_shift(names), clock)
  require after(board, :start_shift(names), clock).shift == next

  spec calls = next.team[seat].earlier_calls
  spec since = next.team[seat].working_since
  spec stays_on = board.shift is some(last)
    and any earlier in last.team { is_same_name(earlier.name, names[seat]) }
  claim stays_on or (calls.is_empty() and since is none)
  claim if board.shift is some(last) {
    every earlier in last.team {
      if is_same_name(earlier.name, names[seat]) {
        carry.are_calls_carried(calls, last, earlier, clock)
          and carry.is_count_carried(since, last, earlier, clock)
      }
    }
  }
}

// A new shift keeps what each name in the last one brings, for a card that's corrected to it later.
pub proof fn each_name_is_carried(board: Board, names: Names, clock: Int, next: Shift) {
  require board.takes(:start_shift(names), clock)
  require after(board, :start_shift(names), clock).shift == next

  claim match board.shift {
    some(last) => carry.are_all_carried(next.last_team, last, clock)
    none => next.last_team.is_empty()
  }
}

// What a shift knows of the one before stays as it was, whatever is tapped until the next begins.
pub proof fn no_tap_changes_what_was_carried(board: Board, shift: Shift, changes: [(Change, Int)]) {
  require board.shift == shift and every tap in changes { tap.0 is not :start_shift(_) }

  spec next = after_all(board, changes)
  claim next.postdated == board.postdated
  claim next.shift is some(changed)
    and changed.started_at == shift.started_at
    and changed.last_team == shift.last_team

  if changes.last() is some((change, clock)) {
    no_tap_changes_what_was_carried(board, shift, changes[..changes.size - 1])
  }
}

// Starting a shift never lets someone be suggested during recovery that the last one gave them.
pub proof fn recovery_outlasts_the_shift(
  board: Board,
  last: Shift,
  old_seat: Seat,
  names: Names,
  seat: Seat,
  clock: Int,
  later: Int,
) {
  require board.shift == last and last.is_over
  require is_same_name(last.team[old_seat].name, names[seat])
  require last.changed_at <= clock <= later and last.team[old_seat].is_protected(later)
  claim not may_be_suggested(after(board, :start_shift(names), clock), seat, later)

  if after(board, :start_shift(names), clock).shift is some(next) {
    recovery_is_carried(board, names, clock, next, seat, later)
  }
}

// Someone whose card has their name from the last shift is never suggested during the recovery that
// they had left, however the card came by that name, and whatever else has been tapped.
pub proof fn recovery_follows_the_name(
  board: Board,
  last: Shift,
  old_seat: Seat,
  names: Names,
  clock: Int,
  meanwhile: [(Change, Int)],
  shift: Shift,
  seat: Seat,
  later: Int,
) {
  spec during = after_all(after(board, :start_shift(names), clock), meanwhile)

  require board.shift == last and last.is_over and during.shift == shift
  require every tap in meanwhile { tap.0 is not :start_shift(_) }
  require is_same_name(last.team[old_seat].name, shift.team[seat].name)

  // This only supposes that matching their name doesn't run out of memory.
  require carry.find(shift.last_team, shift.team[seat].name) returns _

  // If the clock was put back, what they had left counts from the new shift's start.
  claim every recovery in last.team[old_seat].recoveries {
    if shift.now(later) - clock < recovery.to - max(clock, last.changed_at) {
      not during.order(later).has(seat)
    }
  }

  spec started = after(board, :start_shift(names), clock)
  if started.shift is some(first) and board.shift is some(ended) {
    each_name_is_carried(board, names, clock, first)
    no_tap_changes_what_was_carried(started, first, meanwhile)
    name_has_its_recovery(shift, seat, ended, old_seat, clock, later)
  }
}

// A change of shift between two hard calls doesn't hide that they were within 90 minutes.
pub proof fn hard_call_not_forgotten(
  board: Board,
  last: Shift,
  old_seat: Seat,
  first: Spell,
  names: Names,
  seat: Seat,
  clock: Int,
  from: Int,
  to: Int,
  drain: Drain,
) {
  require board.shift == last and last.is_over and last.changed_at <= clock <= from <= to
  require is_same_name(last.team[old_seat].name, names[seat])
  require last.team[old_seat].spells.has(first) and first.kind is :call(:heavy | :harrowing)
  require drain is :heavy | :harrowing and from - first.period.to <= 5400

  spec answered = after(after(board, :start_shift(names), clock), :enter(seat, :start(:call)), from)
  spec reason = if drain == :heavy { Reason.hard_calls } else { Reason.harrowing_call }
  claim after(answered, :enter(seat, :end_call(drain)), to).debriefs.owed
    .has(Debrief { name: names[seat], reason, at: from })

  spec started = after(board, :start_shift(names), clock)
  new_shift_has_an_empty_log(board, names, clock, seat)
  if started.shift is some(next) and answered.shift is some(on_call) {
    work_is_carried(board, names, clock, next, seat)
    prove next.team[seat].earlier_calls.has(first)
    entry_lists_just_its_debrief(answered, on_call, seat, :end_call(drain), to, Debrief {
      name: names[seat],
      reason,
      at: from,
    })
  }
}

// Ending a shift and at once starting another never lowers the strain, or puts off the break, of
// someone who stays on and wasn't on a break or away. That holds if the clock is behind, too.
pub proof fn night_not_forgotten(
  board: Board,
  last: Shift,
  old_seat: Seat,
  names: Names,
  seat: Seat,
  clock: Int,
  next: Shift,
) {
  require board.shift == last and board.takes(:end_shift, clock)
  require is_same_name(last.team[old_seat].name, names[seat])
    and (last.team[old_seat].ongoing is none or last.team[old_seat].is_in_debrief())
  require after(after(board, :end_shift, clock), :start_shift(names), clock).shift == next

  claim strain.of(next, seat, clock) >= strain.of(last, old_seat, last.now(clock))
  claim breaks.due_at(last, old_seat) is some(was_due)
    and breaks.due_at(next, seat) is some(due)
    and due - clock <= was_due - last.now(clock)

  spec ended = after(board, :end_shift, clock)
  shift_end_is_logged(board, last, clock, old_seat)
  new_shift_has_an_empty_log(ended, names, clock, seat)
  work_is_carried(ended, names, clock, next, seat)
  absence_is_carried(board, last, clock, names, clock, next, seat)
  prove next.team[seat].ongoing is none

  spec was = last.team[old_seat]
  spec now = last.now(clock)

  // Their calls weigh no less than they did.
  prove strain.weighed(next.team[seat].earlier_calls, clock)
    >= strain.weighed(was.earlier_calls, now) + strain.weighed(was.spells, now)

  // Their last rest is no more recent, so a break that was overdue still adds to their strain.
  prove breaks.exact_rested_at(next, next.team[seat]) - clock
    <= breaks.exact_rested_at(last, was) - now
}

// Someone starts a shift away just if they were away when the last one ended, less than an hour
// before. Everyone else starts present.
pub proof fn absence_is_carried(
  board: Board,
  last: Shift,
  end: Int,
  names: Names,
  clock: Int,
  next: Shift,
  seat: Seat,
) {
  require board.shift == last and board.takes(:end_shift, end)
  require after(after(board, :end_shift, end), :start_shift(names), clock).shift == next

  spec was_away = any other in 0..team_size {
    is_same_name(last.team[other].name, names[seat])
      and last.team[other].ongoing?.activity is some(:absent(:away))
  }

  claim next.team[seat].ongoing
    == if was_away and clock - last.now(end) < 3600 {
      some(Ongoing { activity: :absent(:away), since: clock })
    } else {
      none
    }

  spec stopped = after(board, :end_shift, end)
  if stopped.shift is some(ended) {
    prove every other in 0..team_size {
      ended.team[other].name == last.team[other].name
        and (ended.team[other].was_away_until(ended.changed_at) and not ended.just_back.has(other))
          == last.team[other].is_away()
    } by {
      shift_end_is_logged(board, last, end, other)
    }

    shift_end_is_logged(board, last, end, seat)
    prove carry.has_arrived(next.team[seat], ended, names[seat], clock)
  }
}

// Ending a shift and at once starting another never makes someone who's away available, whatever
// the clock says.
pub proof fn not_brought_back(
  board: Board,
  last: Shift,
  old_seat: Seat,
  names: Names,
  seat: Seat,
  clock: Int,
  next: Shift,
  later: Int,
) {
  spec started = after(after(board, :end_shift, clock), :start_shift(names), clock)

  require board.shift == last and board.takes(:end_shift, clock) and started.shift == next
  require is_same_name(last.team[old_seat].name, names[seat])
  require last.team[old_seat].ongoing is some(ongoing) and ongoing.activity == :absent(:away)

  claim not next.team[seat].is_available(next.now(later)) and not started.order(later).has(seat)

  absence_is_carried(board, last, clock, names, clock, next, seat)
}

// The rest of this file only serves the claims above.

// This is apart from the board, whose own claims would only slow the search.
proof fn name_has_its_recovery(
  shift: Shift,
  seat: Seat,
  last: Shift,
  old_seat: Seat,
  clock: Int,
  later: Int,
) {
  require carry.are_all_carried(shift.last_team, last, clock)
  require is_same_name(last.team[old_seat].name, shift.team[seat].name)
  require carry.find(shift.last_team, shift.team[seat].name) returns _

  spec now = shift.now(later)
  claim every recovery in last.team[old_seat].recoveries {
    if now - clock < recovery.to - max(clock, last.changed_at) {
      shift.team[seat].is_protected(now)
    }
  }

  carry.found_is_theirs(shift.last_team, last, shift.team[seat].name, clock)
  protected_until_recovered(shift.team[seat], shift.changed_at, now)
}
