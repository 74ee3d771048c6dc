// The form that starts a shift.
import unicode
import ../desk
import ../rules/entry { Refusal }
import ../rules/shift { Names, longest_name, team_size }
import ../rules/spelling

pub view Setup() {
  var typed =
    desk.current.shift?.team.map(counselor => counselor.name) else List.filled(team_size, Text(""))
  var has_tried = false

  live names = @typed.map(name => Text(unicode.trim(name)))
  live problem = problem_with(@names)

  fn start() {
    @has_tried = true
    if @problem is none and Names.of(@names) is some(team) { desk.apply(:start_shift(team)) }
  }

  <form class="panel" on.submit={start()}>
    <h2>"Who’s on tonight?"</h2>
    <div class="names">
      for seat in 0..team_size {
        <label>
          "Counselor {seat + 1}"
          <input autocomplete="off" maxlength={longest_name} value={edit @typed[seat]}/>
        </label>
      }
    </div>
    if @has_tried and @problem is some(problem) { <p class="danger" role="alert">{problem}</p> }
    if desk.current.shift is not none {
      <p class="warning">"This replaces the last shift’s handover, so copy or print that first."</p>
    }
    <button class="primary">"Start the shift"</button>
    <small class="muted">"If someone’s missing, list them anyway and mark them as away."</small>
  </form>
}

fn problem_with(names: [Text]) -> Text? {
  if names.any(name => spelling.is_blank(name)) { return "Give all four counselors a name." }
  if Names.of(names) is none { return Refusal.same_name.message }

  none
}
