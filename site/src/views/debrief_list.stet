// The debriefs that are owed, and those that have been done since the shift began.
import icons { Icon }
import ../desk
import ../rules/board { Change }
import ../rules/debriefs { Debrief, Row }
import ../rules/shift { Seat, Shift }
import ../words
import ./tap { Tap }

pub view DebriefList() {
  live rows = debriefs.rows(desk.owed)
  live done = desk.current.debriefs.done

  <section class="panel debriefs" aria-label="Debriefs" tabindex="-1">
    <h2>
      <Icon name={icons.heart_handshake}/>"Debriefs owed"
      if not desk.owed.is_empty() { <span class="badge warning">"{desk.owed.size}"</span> }
    </h2>
    if desk.owed.is_empty() {
      <p class="muted">"None are owed."</p>
    } else {
      <ul class="items owed">
        for row in @rows key row.name { <Person row={row}/> }
      </ul>
    }
    if not @done.is_empty() {
      <details class="screen-only">
        <summary class="muted">"{@done.size} done"</summary>
        <ul class="items done">
          for finished in @done key reason_key(finished.debrief) {
            debrief = finished.debrief
            <li>
              <div>
                {debrief.name}
                <small>"{debrief.reason.label}, done at {words.clock(finished.at)}"</small>
              </div>
              <Tap
                class="ghost"
                aria-label="Reopen: {debrief.name}, {debrief.reason.label}"
                on.tap={desk.apply(:reopen(debrief))}
              >
                "Reopen"
              </Tap>
            </li>
          }
        </ul>
      </details>
    }
  </section>
}

view Person(row: Row) {
  live seat = desk.current.shift?.seat_of(row.name)

  <li class="person">
    <div>
      <strong>{row.name}</strong>
      if desk.current.shift is some(shift) and not shift.is_over {
        <p class="opening screen-only">{prospect(shift, @seat)}</p>
      }
    </div>
    if @seat is some(seat) and desk.current.debrief_refusal(seat) is none {
      <Tap
        class="start screen-only"
        aria-label="Start debrief, {row.name}"
        on.tap={desk.enter(seat, :start(:absent(:debrief)))}
      >
        "Start debrief"
      </Tap>
    }
    <ul class="reasons">
      for debrief in row.reasons key reason_key(debrief) { <Owed debrief={debrief}/> }
    </ul>
  </li>
}

// When their debrief can be held, or why it has no opening.
fn prospect(shift: Shift, place: Seat?) -> Text {
  seat = place else return "No opening, as they aren’t on this shift"
  if desk.openings.first_where(it => it.seat == seat and it.purpose == :debrief) is some(opening) {
    if opening.start > desk.now { return "Likely opening at {words.clock(opening.start)}" }
    return "Can start now, with {shift.team[opening.cover].name} free"
  }

  match shift.team[seat].ongoing?.activity {
    some(:absent(:debrief)) => "In a debrief now"
    some(:absent(:away)) => "No opening while they’re away"
    else => "No opening while everyone else is away"
  }
}

view Owed(debrief: Debrief) {
  <li>
    <div><small>{cause(debrief)}</small></div>
    <Tap
      class="screen-only"
      aria-label="Mark done: {debrief.name}, {debrief.reason.label}"
      on.tap={desk.apply(sign_off(debrief))}
    >
      "Mark done"
    </Tap>
  </li>
}

// app.stet claims that this is the only way to mark a debrief done by hand.
fn sign_off(debrief: Debrief) -> Change { :mark_done(debrief) }

// A time from before this shift began has its date too. Unlike `Board.is_from_earlier_shift`, this
// goes by the time alone. So a debrief from an earlier shift has no date if it was listed in the
// second that this one began, or if the clock has been put back past it.
fn cause(debrief: Debrief) -> Text {
  needs_no_date = desk.current.shift is some(shift) and debrief.at >= shift.started_at
  day = if needs_no_date { "" } else { " on {words.date(debrief.at)}" }
  "{debrief.reason.label}, {words.clock(debrief.at)}{day}"
}

fn reason_key(debrief: Debrief) -> Text { "{debrief.at} {debrief.reason.name} {debrief.name}" }
