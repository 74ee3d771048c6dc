// What Undo remembers about each change.
import ./rules/board { Board, Change }
import ./rules/entry { Entry }

pub data Step { before: Board, change: Change }

// Finishes the sentence "Undid …".
pub fn Step.describe(self) -> Text {
  match @change {
    :start_shift(_) => "the start of the shift"
    :end_shift => "the end of the shift"
    :enter(seat, entry) => {
      shift = @before.shift else panic("an entry was made with no shift")
      "{noun(entry)} for {shift.team[seat].name}"
    }
    :mark_done(debrief) => "marking {debrief.name}’s debrief done"
    :reopen(debrief) => "reopening {debrief.name}’s debrief"
  }
}

table noun(entry: Entry) -> Str {
  :start(:call)              => "the start of a call"
  :start(:absent(:on_break)) => "the start of a break"
  :start(:absent(:away))     => "the start of time away"
  :end_call(_)               => "the end of a call"
  :come_back                 => "the return to the phones"
  :give_recovery             => "the extra recovery"
  :ask_for_support           => "the support request"
  :correct(_, _)             => "the correction"
}
