// What the morning team needs to know.
import icons { Icon }
import ../desk
import ../rules/coverage
import ../rules/loads { Load }
import ../rules/period { Period }
import ../rules/shift { Shift }
import ../words
import ./debrief_list { DebriefList }
import ./handover_buttons { HandoverButtons }
import ./load_table { LoadTable }
import ./timeline { Timeline }

pub view Handover(shift: Shift) {
  live gaps = coverage.gaps(shift, desk.now)
  live rows = loads.of(shift, desk.now)

  <header class="screen-title">
    <hgroup>
      <h2>"Morning handover"</h2>
      <p class="muted">{words.shift_hours(shift, desk.now)}</p>
    </hgroup>
    <HandoverButtons shift={shift}/>
  </header>
  <Totals gaps={@gaps} rows={@rows}/>
  <div class="findings">
    <LoadTable rows={@rows}/>
    <GapList gaps={@gaps}/>
    <DebriefList/>
  </div>
  <Timeline shift={shift}/>
}

view Totals(gaps: List<Period>, rows: List<Load>) {
  <dl class="totals">
    <div class="panel"><dt>"Calls"</dt><dd>"{rows.sum(load => load.calls)}"</dd></div>
    <div class="panel"><dt>"Hard calls"</dt><dd>"{rows.sum(load => load.hard_calls)}"</dd></div>
    <div class="panel" class.alarm={not gaps.is_empty()}>
      <dt>"Uncovered time"</dt><dd>{words.exact_length(gaps.sum(gap => gap.length()))}</dd>
    </div>
    <div class="panel" class.caution={not desk.owed.is_empty()}>
      <dt>"Debriefs owed"</dt><dd>"{desk.owed.size}"</dd>
    </div>
  </dl>
}

view GapList(gaps: List<Period>) {
  <section class="panel gaps">
    <h2><Icon name={icons.phone_off}/>"Nobody free"</h2>
    if gaps.is_empty() {
      <p class="muted">"Someone was free the whole time."</p>
    } else {
      <ul class="items">
        for gap in gaps key gap.from {
          <li><div>{words.span(gap)}</div><strong>{words.exact_length(gap.length())}</strong></li>
        }
      </ul>
    }
  </section>
}
