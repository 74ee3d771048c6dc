// README.md's "Names".
import ../rules/board { Board, Change }
import ../rules/breaks
import ../rules/carry
import ../rules/counselor { Counselor, protected_until_recovered }
import ../rules/debriefs { Debrief }
import ../rules/renaming
import ../rules/shift { Names, Seat, Shift, team_size }
import ../rules/spelling { is_same_name }
import ../rules/status
import ../rules/strain
import ./replay { after, after_all, after_undo }
import ./staying_on { no_tap_changes_what_was_carried }

// Correcting a name changes that, and nothing else in the shift, unless the last shift had the new
// name. Then they also get what that name brings, from now on.
pub proof fn correction_changes_just_that_card(
  board: Board,
  shift: Shift,
  seat: Seat,
  wrong: Text,
  right: Text,
  clock: Int,
  changed: Shift,
  time: Int,
) {
  require board.shift == shift and board.takes(:rename(seat, wrong, right), clock)
  require after(board, :rename(seat, wrong, right), clock).shift == changed

  spec now = shift.now(clock)
  spec was = shift.team[seat]
  spec next = changed.team[seat]
  claim next.name == right and next.ongoing == was.ongoing and next.spells == was.spells
  claim match carry.find(shift.last_team, right) {
    none => next == Counselor { ..was, name: right } and changed.changed_at == shift.changed_at
    some(carried) => next.earlier_calls == carried.calls
      and next.working_since == carried.working_since
      and next.is_protected(time) == (was.is_protected(time) or now <= time < carried.recovered_at)
      and changed.changed_at == now
  }

  claim changed.started_at == shift.started_at and not changed.is_over
  claim every other in 0..team_size { other == seat or changed.team[other] == shift.team[other] }

  protected_until_recovered(next, now, time)
}

// Correcting a name changes nobody's entries or load. Nor does it change their recovery or strain,
// what they're doing or when their break is due, unless it gives them a name from the last shift.
pub proof fn still_the_same_person(
  board: Board,
  shift: Shift,
  change: Change,
  clock: Int,
  changed: Shift,
  seat: Seat,
  time: Int,
) {
  require change is :rename(_, _, _)
  require board.shift == shift and after(board, change, clock).shift == changed

  spec was = shift.team[seat]
  spec next = changed.team[seat]
  claim next.spells == was.spells and next.ongoing == was.ongoing
  claim strain.load(next) == strain.load(was)

  spec stays_on = change is :rename(whose, _, right)
    and whose == seat
    and any carried in shift.last_team { is_same_name(carried.name, right) }
  claim stays_on or next.recoveries == was.recoveries
  claim stays_on or status.of(changed, seat, time) == status.of(shift, seat, time)
  claim stays_on or strain.of(changed, seat, time) == strain.of(shift, seat, time)
  claim stays_on or breaks.due_at(changed, seat) == breaks.due_at(shift, seat)
}

// Whatever name is corrected, this shift's debriefs follow the card. No other debrief is touched,
// and none is added or made one with another.
pub proof fn debriefs_not_left_behind(
  board: Board,
  shift: Shift,
  seat: Seat,
  wrong: Text,
  right: Text,
  clock: Int,
) {
  spec change = Change.rename(seat, wrong, right)

  require board.shift == shift and board.takes(change, clock)

  spec was = board.debriefs.owed
  spec next = after(board, change, clock).debriefs.owed
  claim next.size == was.size
  claim every i, debrief in was {
    if (is_same_name(debrief.name, shift.team[seat].name) or is_same_name(debrief.name, right))
        and not board.is_from_earlier_shift(debrief) {
      next[i] == Debrief { ..debrief, name: right }
    } else {
      next[i] == debrief
    }
  }

  claim every i, debrief in was {
    every other in 0..team_size {
      if other != seat and is_same_name(debrief.name, shift.team[other].name) { next[i] == debrief }
    }
  }

  claim every i, a in was {
    every j, b in was { a == b or next[i] != next[j] }
  }
}

// Whatever is tapped in a shift, correcting a name never gives away a debrief that was already owed
// when that shift began. That holds whatever time the debrief bears.
pub proof fn earlier_debrief_not_given_away(
  board: Board,
  names: Names,
  clock: Int,
  meanwhile: [(Change, Int)],
  correction: Change,
  later: Int,
) {
  require board.takes(:start_shift(names), clock) and correction is :rename(_, _, _)
  require every tap in meanwhile { tap.0 is not :start_shift(_) }

  spec during = after_all(after(board, :start_shift(names), clock), meanwhile)
  claim every i, debrief in during.debriefs.owed {
    if board.debriefs.owed.has(debrief) {
      after(during, correction, later).debriefs.owed.get(i) == debrief
    }
  }

  spec started = after(board, :start_shift(names), clock)
  if started.shift is some(first) {
    prove every debrief in board.debriefs.owed { started.is_from_earlier_shift(debrief) }
    no_tap_changes_what_was_carried(started, first, meanwhile)
    prove every debrief in board.debriefs.owed { during.is_from_earlier_shift(debrief) }
  }
}

// Undoing a corrected name at once leaves the shift as it was, and each owed debrief under the name
// that it had. None is listed under both.
pub proof fn name_is_taken_back(board: Board, change: Change, clock: Int, debrief: Debrief) {
  require change is :rename(_, _, _) and board.takes(change, clock)

  spec undone = after_undo(after(board, change, clock), board, change)
  claim undone.shift == board.shift and undone.agenda == board.agenda
  claim undone.debriefs.owed.has(debrief) == board.debriefs.owed.has(debrief)

  spec renamed = after(board, change, clock).debriefs.owed
  spec listed = board.debriefs.listed()
  prove renamed.size == board.debriefs.owed.size
  prove every i, was in board.debriefs.owed {
    renamed[i] == renaming.listed_after(board, change, was) and listed.has(was)
  }

  prove every i, was in board.debriefs.owed {
    if renamed.has(was) { renamed[i] == was }
  }

  prove if renaming.owed_after_undo(renamed, board, change) returns kept {
    kept.size == renamed.size and every i, was in board.debriefs.owed { kept[i] == was }
  }
}
