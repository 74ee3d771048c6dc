// Each reason that the board can have for refusing a change, in the words that the lead is shown.
import ./shift { longest_name }

pub table Refusal   | message: Str {
  no_shift          | "No shift is running."
  shift_running     | "A shift is already running."
  calls_in_progress | "End the calls in progress first."
  on_call           | "They’re on a call."
  not_on_call       | "They aren’t on a call."
  not_absent        | "They’re already back."
  debrief_running   | "Another debrief is running."
  not_ready         | "They have to be free or recovering."
  nothing_owed      | "They aren’t owed a debrief."
  not_in_debrief    | "They aren’t in a debrief."
  changed_meanwhile | "That entry has been changed since you opened it."
  outside_shift     | "Those times aren’t within the shift so far."
  overlap           | "That overlaps another call, break or debrief of theirs."
  no_name           | "A name can’t be empty."
  long_name         | "A name can have {longest_name} characters at most."
  same_name         | "Two names are the same. Add an initial to tell them apart."
  same_debrief      | "Both names have a debrief for the same reason and time. Add an initial to keep them apart."
  renamed_meanwhile | "That name has been changed since you opened it."
}
