// Every call, break and recovery of the shift.
import fields
import markup
import extra/data_table { DataTable, column }
import ../chart { Bar }
import ../rules/shift { Seat, Shift, seats }
import ../words

// `spell` is a position among the counselor's spells, which a recovery doesn't have.
data Line {
  id: Text,
  seat: Seat,
  spell: Int?,
  name: Text,
  what: Text,
  tone: Text,
  from: Int,
  to: Int,
  length: Int,
}

pub Line is fields.Fields

pub view ShiftLog(shift: Shift) {
  live columns = [
    column("what", "What", filter: true),
    column("name", "Counselor", filter: true),
    column("from", "From", searchable: false),
    column("to", "To", searchable: false),
    column("length", "Length", numeric: true, searchable: false),
  ]
  live table = data_table.table(lines(shift), line => line.id, @columns, default_sort: "-from")

  <header class="screen-title">
    <hgroup>
      <h2>"Shift log"</h2>
      <p class="muted">"Calls and breaks appear here once they’ve ended."</p>
    </hgroup>
  </header>
  <div class="panel log">
    <DataTable table={@table} label="Shift log" empty="Nothing has been recorded yet.">
      view cell(line, field) {
        match field {
          "what" => {
            <span class="swatch" data-tone={markup.attribute_text(line.tone)}></span> {line.what}
          }
          "from" => "{words.clock(line.from)}"
          "to" => "{words.clock(line.to)}"
          "length" => "{words.length(line.length)}"
          else => "{@table.cell_text(line, field)}"
        }
      }
    </DataTable>
  </div>
}

fn lines(shift: Shift) -> List<Line> {
  var found = List<Line>()
  for seat in seats {
    counselor = shift.team[seat]
    for i, spell in counselor.spells {
      found.push(line_for(shift, seat, i, chart.bar_for(spell.kind, spell.period)))
    }

    for recovery in counselor.recoveries {
      found.push(line_for(shift, seat, none, chart.recovery_bar(recovery)))
    }
  }

  found
}

fn line_for(shift: Shift, seat: Seat, spell: Int?, bar: Bar) -> Line {
  (from, to) = (bar.period.from, bar.period.to)
  (id, name) = ("{seat} {from} {spell else -1}", shift.team[seat].name)
  Line { id, seat, spell, name, what: bar.label, tone: bar.tone, from, to, length: to - from }
}
