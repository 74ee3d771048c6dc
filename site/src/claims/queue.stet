// README.md's "Breaks and openings". The plan itself is claimed in rules/openings.stet.
import ../rules/board { Board, Change }
import ../rules/counselor { Absence }
import ../rules/openings { Opening }
import ../rules/shift { Shift }
import ./replay { after, may_be_suggested }

// Taking the opening that's offered, for a break or a debrief, works, and leaves somebody to answer
// the phone.
pub proof fn line_not_left_empty(board: Board, shift: Shift, opening: Opening, clock: Int) {
  require board.shift == shift and not shift.is_over and opening.start == shift.now(clock)
  require board.openings(clock).has(opening)

  spec absence = if opening.purpose == :rest { Absence.on_break } else { Absence.debrief }
  spec send = Change.enter(opening.seat, :start(:absent(absence)))
  claim board.takes(send, clock)
  claim may_be_suggested(after(board, send, clock), opening.cover, opening.start)
}
