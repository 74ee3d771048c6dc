// The dialog that corrects or removes an entry, or adds one that was missed.
import time { TimeOfDay }
import widgets/dialog
import ../desk
import ../rules/counselor { Spell, SpellKind }
import ../rules/shift { Seat, Shift, seats }
import ../typed_times { Typed }

const kinds: List<SpellKind> = [
  :call(:light), :call(:steady), :call(:heavy), :call(:harrowing), :absent(:on_break),
  :absent(:away), :absent(:debrief),
]

// With no spell, it's a new entry.
pub data Target { seat: Seat = 0, spell: Spell? = none }

pub view Correction(shift: Shift, target: Target, on.close) {
  var seat: Seat = target.seat
  var kind = kinds.find_where(it => it == target.spell?.kind) else 0
  var from: TimeOfDay? = target.spell.map(spell => typed_times.as_typed(spell.period.from))
  var to: TimeOfDay? = target.spell.map(spell => typed_times.as_typed(spell.period.to))
  var problem: Text? = none

  fn replace_with(spell: Spell?) {
    refusal = desk.attempt(:enter(@seat, :correct(target.spell, spell))) else return on.close()
    @problem = refusal.message
  }

  fn save() {
    (some(start), some(end)) = (@from, @to) else {
      @problem = "Give the time that it started and the time that it ended."
      return
    }

    typed = Typed { kind: kinds[@kind], from: start, to: end }
    match typed_times.period_for(typed, target.spell, shift.team[@seat], shift.so_far(desk.now)) {
      some(period) => replace_with(Spell { kind: typed.kind, period })
      none => @problem = "It has to end after it starts."
    }
  }

  title = if target.spell is none { "Add a missed entry" } else { "Correct this entry" }

  <dialog.AlertDialog aria-label={title} on.close={on.close()}>
    <h2>{title}</h2>
    <form on.submit={save()}>
      <div class="pairs">
        <label>
          "Who"
          <select value={edit @seat} disabled={target.spell is not none}>
            for choice in seats {
              <option value="{choice}">{shift.team[choice].name}</option>
            }
          </select>
        </label>
        <label>
          "What it was"
          <select value={edit @kind}>
            for i, choice in kinds key i { <option value="{i}">{choice.label()}</option> }
          </select>
        </label>
        <label>"Started" <input type="time" value={edit @from}/></label>
        <label>"Ended" <input type="time" value={edit @to}/></label>
      </div>
      <small class="muted">
        "A correction never takes away recovery time, or marks a debrief done."
      </small>
      if @problem is some(problem) { <p class="danger" role="alert">{problem}</p> }
      <footer>
        if target.spell is not none {
          <button type="button" class="danger remove" on.click={replace_with(none)}>
            "Remove"
          </button>
        }
        <button type="button" on.click={on.close()}>"Cancel"</button>
        <button class="primary">"Save"</button>
      </footer>
    </form>
  </dialog.AlertDialog>
}
