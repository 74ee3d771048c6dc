// The night at a glance, with a lane for each counselor and one for the line itself.
import icons { Icon }
import ../chart { Bar }
import ../desk
import ../rules/counselor { Counselor, Drain }
import ../rules/coverage
import ../rules/openings { Opening }
import ../rules/period { Period, hour, minute }
import ../rules/shift { Shift, seats }
import ../words

const shortest_window = 2 * hour
const look_ahead = 45 * minute

pub view Timeline(shift: Shift, openings: List<Opening> = []) {
  live window = Period.until(shift.started_at, window_end(shift, openings, desk.now))

  <section class="panel" aria-label="Timeline">
    <header>
      <h2>
        <Icon name={icons.activity}/>if shift.is_over { "The night" } else { "The night so far" }
      </h2>
      <Legend is_live={not shift.is_over}/>
    </header>
    <div class="chart">
      <div class="names" aria-hidden="true">
        for seat in seats { <span>{shift.team[seat].name}</span> }
        <span class="muted">"Cover"</span>
      </div>
      <div class="lanes">
        <div class="hours" aria-hidden="true">
          for mark in chart.hour_marks(@window) {
            <span style.left="{chart.position(@window, mark)}%">
              <small>{words.clock(mark)}</small>
            </span>
          }
        </div>
        for seat in seats {
          <Lane
            counselor={shift.team[seat]}
            openings={openings.filter(it => it.seat == seat)}
            window={@window}
          />
        }
        <CoverLane shift={shift} window={@window}/>
        if not shift.is_over {
          <div class="now" style.left="{chart.position(@window, desk.now)}%"></div>
        }
      </div>
    </div>
  </section>
}

fn window_end(shift: Shift, openings: [Opening], now: Int) -> Int {
  planned = openings.last()?.period().to else now
  end = if shift.is_over { now } else { max(now + look_ahead, planned) }
  max(end, shift.started_at + shortest_window)
}

view Lane(counselor: Counselor, openings: List<Opening>, window: Period) {
  <div class="lane" role="group" aria-label="{counselor.name}’s night">
    <svg viewBox="0 0 100 {chart.full_strain}" preserveAspectRatio="none" aria-hidden="true">
      <polygon points={chart.strain_outline(counselor, window, desk.now)}/>
    </svg>
    for i, bar in chart.bars(counselor, desk.now) key i { <Block bar={bar} window={window}/> }
    for opening in openings key opening.purpose {
      <Block bar={chart.opening_bar(opening)} window={window}/>
    }
  </div>
}

view CoverLane(shift: Shift, window: Period) {
  <div class="cover" role="group" aria-label="Cover">
    <div class="covered" style.width="{chart.position(window, desk.now)}%"></div>
    for gap in coverage.gaps(shift, desk.now) key gap.from {
      <Block bar={Bar { tone: "gap", label: "Nobody free", period: gap }} window={window}/>
    }
  </div>
}

view Block(bar: Bar, window: Period) {
  left = chart.position(window, bar.period.from)
  description = "{bar.label}, {words.span(bar.period)}"

  <div
    class="block"
    role="img"
    aria-label={description}
    data-tip={description}
    data-tone={bar.tone}
    style.left="{left}%"
    style.width="{chart.position(window, bar.period.to) - left}%"
  ></div>
}

view Legend(is_live: Bool) {
  <ul class="legend" aria-label="Legend">
    for drain in Drain.all { <Key tone={drain.name}>{drain.label}</Key> }
    if is_live { <Key tone="on_call">"On a call"</Key> }
    <Key tone="recovery">"Recovery"</Key>
    <Key tone="on_break">"Break"</Key>
    <Key tone="debrief">"Debrief"</Key>
    <Key tone="away">"Away"</Key>
    <Key tone="gap">"Nobody free"</Key>
    <li><span class="slope"></span>"Strain"</li>
  </ul>
}

view Key(tone: Literal, children: view()) {
  <li><span class="swatch" data-tone={tone}></span>children()</li>
}
