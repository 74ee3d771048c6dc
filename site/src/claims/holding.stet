// README.md's "Holding a debrief".
import ../rules/board { Board, Change }
import ../rules/breaks
import ../rules/debriefs { Debrief }
import ../rules/entry { Entry }
import ../rules/renaming
import ../rules/shift { Seat, Shift, team_size }
import ../rules/strain
import ./log { new_shift_has_an_empty_log }
import ./replay { after, after_all }

// A debrief isn't rest, or work. Neither its start nor its end moves a break or changes strain.
pub proof fn debrief_is_not_a_break(
  board: Board,
  shift: Shift,
  seat: Seat,
  entry: Entry,
  clock: Int,
  changed: Shift,
  time: Int,
) {
  require board.shift == shift and board.takes(:enter(seat, entry), clock)
  require after(board, :enter(seat, entry), clock).shift == changed
  require entry == :start(:absent(:debrief))
    or (entry == :come_back and shift.team[seat].is_in_debrief())

  claim breaks.due_at(changed, seat) == breaks.due_at(shift, seat)
  claim strain.of(changed, seat, time) == strain.of(shift, seat, time)
}

// Whatever is tapped during a debrief, finishing it marks done just what that person was owed when
// it began, under whatever name they now have.
pub proof fn only_what_was_owed_is_finished(
  board: Board,
  shift: Shift,
  seat: Seat,
  clock: Int,
  meanwhile: [(Change, Int)],
  later: Int,
  debrief: Debrief,
) {
  spec start = Change.enter(seat, :start(:absent(:debrief)))

  require board.shift == shift and board.takes(start, clock)
  require every tap in meanwhile { tap.0 is not :enter(_, :start(:absent(:debrief))) }

  spec during = after_all(after(board, start, clock), meanwhile)
  spec theirs = debriefs.owed_to(board.debriefs.owed, shift.team[seat].name)
  spec was_theirs = follow_all(theirs, after(board, start, clock), meanwhile).has(debrief)
  claim if during.takes(:finish_debrief(seat), later) {
    after(during, :finish_debrief(seat), later).debriefs.owed.has(debrief)
      == (during.debriefs.owed.has(debrief) and not was_theirs)
  }

  prove after(board, start, clock).agenda == theirs
  agenda_follows_all_taps(after(board, start, clock), meanwhile)
}

// The rest of this file only serves the claims above.

// The same debriefs after a tap, which may have corrected their name.
fn follow(theirs: [Debrief], board: Board, change: Change, clock: Int) -> List<Debrief> {
  var next = copy board
  next.apply(change, clock) catch _ { return theirs }
  theirs.map(debrief => renaming.listed_after(board, change, debrief))
}

fn follow_all(theirs: [Debrief], board: Board, changes: [(Change, Int)]) -> List<Debrief> {
  (change, clock) = changes.last() else return copy theirs
  earlier = changes[..changes.size - 1]
  follow(follow_all(theirs, board, earlier), after_all(copy board, earlier), change, clock)
}

proof fn agenda_follows_all_taps(board: Board, changes: [(Change, Int)]) {
  require every tap in changes { tap.0 is not :enter(_, :start(:absent(:debrief))) }
  claim if after_all(board, changes).shift is some(shift) and shift.is_debriefing() {
    after_all(board, changes).agenda == follow_all(board.agenda, board, changes)
  }

  if changes.last() is some((change, clock)) {
    agenda_follows_all_taps(board, changes[..changes.size - 1])
    agenda_follows_one_tap(after_all(board, changes[..changes.size - 1]), change, clock)
  }
}

proof fn agenda_follows_one_tap(board: Board, change: Change, clock: Int) {
  require change is not :enter(_, :start(:absent(:debrief)))

  spec next = after(board, change, clock)
  claim if next.shift is some(shift) and shift.is_debriefing() {
    board.shift is some(before)
      and before.is_debriefing()
      and next.agenda == follow(board.agenda, board, change, clock)
  }

  // Nobody starts a shift in a debrief.
  if change is :start_shift(names) and board.takes(change, clock) and next.shift is some(started) {
    prove every seat in 0..team_size { not started.team[seat].is_in_debrief() } by {
      new_shift_has_an_empty_log(board, names, clock, seat)
    }
  }
}
