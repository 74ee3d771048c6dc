// README.md's "The three rules of the brief", as harms that must never happen. The rules themselves
// are claimed on the code that keeps them, in rules/board.stet and rules/coverage.stet.
import ../rules/board { Board, Change }
import ../rules/counselor { protected_until_recovered }
import ../rules/coverage
import ../rules/debriefs { Debrief }
import ../rules/renaming
import ../rules/shift { Seat, Shift, team_size }
import ../rules/turns
import ./replay { after, may_be_suggested }

// Nobody is suggested within 10 minutes of a heavy call, or 20 of a harrowing one.
pub proof fn not_sent_straight_back(
  board: Board,
  shift: Shift,
  seat: Seat,
  clock: Int,
  later: Int,
) {
  require board.shift == shift and not shift.is_over and shift.team[seat].is_on_call()
  claim if later < clock + 600 {
    not may_be_suggested(after(board, :enter(seat, :end_call(:heavy)), clock), seat, later)
  }

  claim if later < clock + 1200 {
    not may_be_suggested(after(board, :enter(seat, :end_call(:harrowing)), clock), seat, later)
  }
}

// No tap in a shift lets someone be suggested at a time that was already protected.
pub proof fn recovery_not_cut_short(
  board: Board,
  shift: Shift,
  seat: Seat,
  change: Change,
  clock: Int,
  later: Int,
) {
  require board.shift == shift and not shift.is_over and shift.team[seat].is_protected(later)
  claim not may_be_suggested(after(board, change, clock), seat, later)
}

// Someone in a debrief is never suggested, and is never counted or named as cover.
pub proof fn not_called_out_of_a_debrief(board: Board, shift: Shift, seat: Seat, clock: Int) {
  require board.shift == shift and shift.team[seat].is_in_debrief()

  spec now = shift.now(clock)
  claim not board.order(clock).has(seat) and not shift.team[seat].is_available(now)
  claim every opening in board.openings(clock) { opening.start > now }
}

// Only Finish and Mark done take a debrief off the list, so one that's cut short marks nothing.
pub proof fn not_done_unless_finished(board: Board, change: Change, clock: Int, debrief: Debrief) {
  require change is not :finish_debrief(_) and change != :mark_done(debrief)
  require board.debriefs.owed.has(debrief)

  spec listed = if board.takes(change, clock) {
    renaming.listed_after(board, change, debrief)
  } else {
    debrief
  }

  claim after(board, change, clock).debriefs.owed.has(listed)
}

// The banner says that nobody is free at just the seconds that the handover will call uncovered.
pub proof fn no_gap_hidden(shift: Shift, owed: [Debrief], clock: Int, later: Int) {
  require shift.now(clock) < later

  spec now = shift.now(clock)
  claim turns.order(shift, owed, now).is_empty()
    == coverage.gaps(shift, later).any(gap => gap.has(now))

  // The order goes by who's free, and the gaps by who's available, which come to the same thing.
  prove every seat in 0..team_size {
    turns.order(shift, owed, now).has(seat) == shift.team[seat].is_available(now)
  } by {
    protected_until_recovered(shift.team[seat], shift.changed_at, now)
  }
}
