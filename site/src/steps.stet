// What Undo remembers about each change.
import ./rules/board { Board, Change }
import ./rules/counselor { Counselor }
import ./rules/entry { Entry }
import ./rules/shift { Seat }

pub data Step { before: Board, change: Change }

// Finishes the sentence "Undid …".
pub fn Step.describe(self) -> Text {
  match @change {
    :start_shift(_) => "the start of the shift"
    :end_shift => "the end of the shift"
    :enter(seat, :come_back) if @counselor(seat).is_in_debrief() =>
      "cutting {@counselor(seat).name}’s debrief short"
    :enter(seat, entry) => "{noun(entry)} for {@counselor(seat).name}"
    :finish_debrief(seat) => "finishing {@counselor(seat).name}’s debrief"
    :mark_done(debrief) => "marking {debrief.name}’s debrief done"
    :reopen(debrief) => "reopening {debrief.name}’s debrief"
    :rename(_, wrong, right) => "correcting {wrong}’s name to {right}"
  }
}

fn Step.counselor(self, seat: Seat) -> read Counselor {
  shift = @before.shift else panic("an entry was made with no shift")
  shift.team[seat]
}

table noun(entry: Entry) -> Str {
  :start(:call)              => "the start of a call"
  :start(:absent(:on_break)) => "the start of a break"
  :start(:absent(:away))     => "the start of time away"
  :start(:absent(:debrief))  => "the start of a debrief"
  :end_call(_)               => "the end of a call"
  :come_back                 => "the return to the phones"
  :give_recovery             => "the extra recovery"
  :ask_for_support           => "the support request"
  :correct(_, _)             => "the correction"
}
