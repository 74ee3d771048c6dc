// Each person's load, for the handover.
import icons { Icon }
import extra/data_table { column }
import ../rules/loads { Load }
import ../words

pub view LoadTable(rows: List<Load>) {
  live columns = [
    column("name", "Counselor", sortable: false),
    figure("calls", "Calls"),
    figure("hard_calls", "Hard"),
    figure("call_time", "On calls"),
    figure("recovery_time", "Recovery"),
    figure("break_time", "Breaks"),
    figure("debrief_time", "Debriefs"),
    figure("points", "Load"),
  ]
  live table = data_table.table(rows, load => load.name, @columns)
  live most = max(1, rows.map(load => load.points).max() else 0)

  <section class="panel loads">
    <h2><Icon name={icons.scale}/>"Each person’s load"</h2>
    <data_table.Table table={@table} label="Each person’s load">
      view cell(load, field) {
        match field {
          "name" => <strong>{load.name}</strong>
          "call_time" => "{words.length(load.call_time)}"
          "recovery_time" => "{words.length(load.recovery_time)}"
          "break_time" => "{words.length(load.break_time)}"
          "debrief_time" => "{words.length(load.debrief_time)}"
          "points" => {
            <span class="load">
              <span class="track"><span style.width="{load.points * 100 / @most}%"></span></span>
              <strong>"{load.points}"</strong>
            </span>
          }
          else => "{@table.cell_text(load, field)}"
        }
      }
    </data_table.Table>
    <small class="muted">
      "Load weighs each call by how draining and how long it was. A hard call is a heavy or harrowing one. Calls, breaks and debriefs count once they’ve ended."
    </small>
  </section>
}

fn figure(field: Str, label: Str) -> data_table.Column {
  column(field, label, sortable: false, numeric: true)
}
