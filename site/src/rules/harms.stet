// What must never happen to a counselor, stated from their side. Each of these follows a tap all
// the way through the board, and spells out its own numbers, so that it doesn't share a rule's
// mistake.
import ./board { Board, Change }
import ./debriefs { Debrief }
import ./shift { Seat, Shift }
import ./turns

fn after(take board: Board, change: Change, clock: Int) -> Board {
  board.apply(change, clock) catch _ {}
  board
}

fn may_be_suggested(board: Board, seat: Seat, now: Int) -> Bool {
  board.shift is some(shift) and turns.order(shift, board.debriefs.owed, now).has(seat)
}

pub proof fn not_sent_straight_back(
  board: Board,
  shift: Shift,
  seat: Seat,
  clock: Int,
  later: Int,
) {
  require board.shift == shift and not shift.is_over and shift.team[seat].is_on_call()
  claim if later < clock + 600 {
    not may_be_suggested(after(board, :enter(seat, :end_call(:heavy)), clock), seat, later)
  }

  claim if later < clock + 1200 {
    not may_be_suggested(after(board, :enter(seat, :end_call(:harrowing)), clock), seat, later)
  }
}

pub proof fn recovery_not_cut_short(
  board: Board,
  shift: Shift,
  seat: Seat,
  change: Change,
  clock: Int,
  later: Int,
) {
  require board.shift == shift and not shift.is_over and shift.team[seat].is_protected(later)
  claim not may_be_suggested(after(board, change, clock), seat, later)
}

pub proof fn not_overlooked(board: Board, shift: Shift, seat: Seat, clock: Int) {
  require board.shift == shift and not shift.is_over

  spec name = shift.team[seat].name
  claim after(board, :enter(seat, :ask_for_support), clock).debriefs.owed
    .has(Debrief { name, reason: :asked, at: shift.now(clock) })
  claim if shift.team[seat].ongoing is some(ongoing) and ongoing.activity == :call {
    after(board, :enter(seat, :end_call(:harrowing)), clock).debriefs.owed
      .has(Debrief { name, reason: :harrowing_call, at: ongoing.since })
  }
}
