// The form that starts a shift.
import unicode
import widgets/toasts
import ../desk
import ../rules/refusal { Refusal }
import ../rules/shift { Names, longest_name, seats, team_size }
import ../rules/spelling

const untouched: List<Text?> = [none, none, none, none]

// These aren't the view's own, since it's drawn afresh if another tab saves the very first shift.
var typed = untouched
var was_out_of_date = false

task clear_for_each_shift {
  restart on desk.current.is_running()

  (@typed, @was_out_of_date) = (untouched, false)
}

pub view Setup() {
  var has_tried = false

  live latest =
    desk.current.shift?.team.map(counselor => counselor.name) else List.filled(team_size, Text(""))
  live fields = seats.map(seat => @typed[seat] else @latest[seat])
  live names = @fields.map(name => Text(unicode.trim(name)))
  live problem = problem_with(@names)

  fn start() {
    // A tab that slept may not have heard of a later shift.
    seen = (desk.shift_start, copy @latest)
    desk.catch_up()
    if desk.current.is_running() {
      return toasts.show(Refusal.shift_running.message, kind: :warning)
    }

    @was_out_of_date = seen != (desk.shift_start, @latest)
    if @was_out_of_date { return }

    @has_tried = true
    if @problem is none and Names.of(@names) is some(team) { desk.apply(:start_shift(team)) }
  }

  <form class="panel" on.submit={start()}>
    <h2>"Who’s on tonight?"</h2>
    <div class="names">
      for seat in 0..team_size {
        <label>
          "Counselor {seat + 1}"
          <input
            autocomplete="off"
            maxlength={longest_name}
            value={@fields[seat]}
            on.input={@typed[seat] = value}
          />
        </label>
      }
    </div>
    if @was_out_of_date {
      <p class="danger" role="alert">
        "This form was out of date, so nothing was started."
        if desk.current.shift is not none { " The last shift had {@latest.join(", ")}." }
      </p>
    } else if @has_tried and @problem is some(problem) {
      <p class="danger" role="alert">{problem}</p>
    }
    if desk.current.shift is not none {
      <p class="warning">"This replaces the last shift’s handover, so copy or print that first."</p>
    }
    <button class="primary">"Start the shift"</button>
    <small class="muted">"If someone’s missing, list them anyway and mark them as away."</small>
  </form>
}

fn problem_with(names: [Text]) -> Text? {
  if names.any(name => spelling.is_blank(name)) { return "Give all four counselors a name." }
  if Names.of(names) is none { return Refusal.same_name.message }

  none
}
