// Every call, break, debrief and recovery of the shift.
import fields
import icons { Icon }
import markup
import extra/data_table { DataTable, column }
import ../chart { Bar }
import ../rules/shift { Seat, Shift, seats }
import ../words
import ./correction { Correction, Target }

// `spell` is a position among the counselor's spells, which a recovery doesn't have.
data Line {
  id: Text,
  seat: Seat,
  spell: Int?,
  name: Text,
  what: Text,
  tone: Text,
  from: Int,
  to: Int,
  length: Int,
}

pub Line is fields.Fields

pub view ShiftLog(shift: Shift) {
  var target: Target? = none

  live columns = [
    column("what", "What", filter: true),
    column("name", "Counselor", filter: true),
    column("from", "From", searchable: false),
    column("to", "To", searchable: false),
    column("length", "Length", numeric: true, searchable: false),
    data_table.actions_column("Correct"),
  ]
  live table = data_table.table(lines(shift), line => line.id, @columns, default_sort: "-from")

  fn correct(seat: Seat, index: Int) {
    @target = Target { seat, spell: shift.team[seat].spells[index] }
  }

  <header class="screen-title">
    <hgroup>
      <h2>"Shift log"</h2>
      <p class="muted">
        "Calls, breaks and debriefs appear here once they’ve ended. Correct any that were tapped late or wrongly."
      </p>
    </hgroup>
    <button on.click={@target = Target {}}><Icon name={icons.plus}/>"Add a missed entry"</button>
  </header>
  <div class="panel log">
    <DataTable table={@table} label="Shift log" empty="Nothing has been recorded yet.">
      view cell(line, field) {
        match field {
          "what" => {
            <span class="swatch" data-tone={markup.attribute_text(line.tone)}></span> {line.what}
          }
          "from" => "{words.clock(line.from)}"
          "to" => "{words.clock(line.to)}"
          "length" => "{words.length(line.length)}"
          "actions" => if line.spell is some(index) {
            <button
              class="ghost icon"
              aria-label="Correct: {line.what}, {line.name}, {words.clock(line.from)}"
              on.click={correct(line.seat, index)}
            >
              <Icon name={icons.pencil}/>
            </button>
          }
          else => "{@table.cell_text(line, field)}"
        }
      }
    </DataTable>
  </div>
  if @target is some(chosen) {
    <Correction shift={shift} target={chosen} on.close={@target = none}/>
  }
}

fn lines(shift: Shift) -> List<Line> {
  var found = List<Line>()
  for seat in seats {
    counselor = shift.team[seat]
    for i, spell in counselor.spells {
      found.push(line_for(shift, seat, i, chart.bar_for(spell.kind, spell.period)))
    }

    for recovery in counselor.recoveries {
      found.push(line_for(shift, seat, none, chart.recovery_bar(recovery)))
    }
  }

  found
}

fn line_for(shift: Shift, seat: Seat, spell: Int?, bar: Bar) -> Line {
  (from, to) = (bar.period.from, bar.period.to)
  (id, name) = ("{seat} {from} {spell else -1}", shift.team[seat].name)
  Line { id, seat, spell, name, what: bar.label, tone: bar.tone, from, to, length: to - from }
}
