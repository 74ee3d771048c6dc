// Plays taps on a board, for the claims in this folder. None of the folder is built into the page.
//
// Each other file has the claims for one subject of README.md, in the order of its rules. A claim
// follows a tap all the way through the board, and spells out its own numbers, so that it doesn't
// share a rule's mistake. Some say just what a tap does, and those beside them say what must never
// happen to a counselor.
import ../rules/board { Board, Change }
import ../rules/shift { Seat }
import ../rules/turns

// A change that's refused leaves the board as it was.
pub fn after(take board: Board, change: Change, clock: Int) -> Board {
  board.apply(change, clock) catch _ {}
  board
}

// Each change comes with the time on the clock.
pub fn after_all(take board: Board, changes: [(Change, Int)]) -> Board {
  (change, clock) = changes.last() else return board
  after(after_all(board, changes[..changes.size - 1]), change, clock)
}

pub fn after_undo(take board: Board, earlier: Board, undone: Change) -> Board {
  board.go_back_to(earlier, undone)
  board
}

pub fn may_be_suggested(board: Board, seat: Seat, now: Int) -> Bool {
  board.shift is some(shift) and turns.order(shift, board.debriefs.owed, now).has(seat)
}
