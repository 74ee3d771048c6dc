// Whose each debrief is when the name on a card is corrected, and when that's undone.
import ./board { Board, Change }
import ./debriefs { Debrief }
import ./spelling { is_same_name }

// This shift's debriefs follow the card, whichever of its two names they're under. One from an
// earlier shift stays under its name, since it may be owed to someone else.
fn follows_card(board: Board, debrief: Debrief, wrong: Str, right: Str) -> Bool {
  not board.is_from_earlier_shift(debrief)
    and (is_same_name(debrief.name, wrong) or is_same_name(debrief.name, right))
}

// A debrief as it's listed once `change` is made to `board`. Only a corrected name alters it.
pub fn listed_after(board: Board, change: Change, debrief: Debrief) -> Debrief {
  claim result.at == debrief.at and result.reason == debrief.reason

  :rename(_, wrong, right) = change else return debrief
  if follows_card(board, debrief, wrong, right) {
    Debrief { ..debrief, name: right }
  } else {
    debrief
  }
}

// Whether two debriefs would become one, as nothing but their names tells them apart.
pub fn would_merge(board: Board, change: Change) -> Bool {
  claim result == any a in board.debriefs.listed() {
    any b in board.debriefs.listed() {
      a != b and listed_after(board, change, a) == listed_after(board, change, b)
    }
  }

  listed = board.debriefs.listed()
  moved = listed.filter(debrief => listed_after(board, change, debrief) != debrief)
  moved.any(a => {
    listed.any(b => {
      a.at == b.at and a != b and listed_after(board, change, a) == listed_after(board, change, b)
    })
  })
}

// What's owed now, as it's listed once Undo has gone back to `earlier`, the board before `undone`.
pub fn owed_after_undo(owed: [Debrief], earlier: Board, undone: Change) -> List<Debrief> {
  // Each is still the same debrief, so making the change again would list it as it would now.
  claim result.size == owed.size
  claim every i, debrief in owed {
    result[i].at == debrief.at
      and result[i].reason == debrief.reason
      and if listed_after(earlier, undone, result[i]) returns redone {
        if listed_after(earlier, undone, debrief) returns kept { redone == kept }
      }
  }

  :rename(_, wrong, right) = undone else return copy owed
  listed = earlier.debriefs.listed()
  owed.map(debrief => {
    // It goes back to the name that it had. One that's been listed since goes back with the card.
    original =
      listed.first_where(it => it.at == debrief.at and listed_after(earlier, undone, it) == debrief)
    restored = original
      else if follows_card(earlier, debrief, wrong, right) {
        Debrief { ..debrief, name: wrong }
      } else {
        debrief
      }

    if restored == debrief { return debrief }

    // Another shift may have left its own under that name, for the same reason and second.
    is_taken = earlier.is_from_earlier_shift(restored) or owed.has(restored)
    if is_taken { debrief } else { restored }
  })
}
