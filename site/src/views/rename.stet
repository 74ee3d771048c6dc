// The dialog that corrects a counselor's name.
import unicode
import widgets/dialog
import ../desk
import ../rules/debriefs
import ../rules/shift { Seat, Shift, longest_name }

pub view Rename(shift: Shift, seat: Seat, on.close) {
  // This stays as the lead saw it, even if another tab corrects it meanwhile.
  var wrong = shift.team[seat].name
  var typed = shift.team[seat].name
  var problem: Text? = none

  live right = Text(unicode.trim(@typed))
  live brings_debrief =
    shift.seat_of(@right) is none and not debriefs.owed_to(desk.owed, @right).is_empty()
  live leaves_debrief = debriefs.owed_to(desk.current.debriefs.listed(), @wrong)
    .any(debrief => desk.current.is_from_earlier_shift(debrief))

  fn save() {
    if @right == @wrong { return on.close() }
    refusal = desk.attempt(:rename(seat, @wrong, @right)) else return on.close()
    @problem = refusal.message
  }

  <dialog.AlertDialog aria-label="Correct the name" on.close={on.close()}>
    <h2>"Correct the name"</h2>
    <form on.submit={save()}>
      <label>
        "Name"
        <input autocomplete="off" maxlength={longest_name} value={edit @typed}/>
      </label>
      <small class="muted">"This shift’s calls and debriefs stay with the card."</small>
      if @leaves_debrief {
        <p class="warning" role="status">
          "{@wrong}’s debriefs from earlier shifts stay under that name."
          if shift.team[seat].is_in_debrief() {
            " Finish will still mark done all that was owed when this debrief began."
          }
        </p>
      }
      if @brings_debrief {
        <p class="warning" role="status">
          "{@right} is owed a debrief from an earlier shift. With this name, it becomes theirs."
        </p>
      }
      if @problem is some(problem) { <p class="danger" role="alert">{problem}</p> }
      <footer>
        <button type="button" on.click={on.close()}>"Cancel"</button>
        <button class="primary">"Save"</button>
      </footer>
    </form>
  </dialog.AlertDialog>
}
