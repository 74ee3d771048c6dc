// The breaks that are overdue or nearly due, each with its opening.
import icons { Icon }
import ../desk
import ../rules/breaks
import ../rules/openings { Opening }
import ../rules/shift { Seat, Shift, seats }
import ../words
import ./tap { Tap }

pub view BreakList(shift: Shift, openings: List<Opening>) {
  live stranded =
    breaks.due_soon(shift, desk.now).filter(seat => not openings.any(it => it.seat == seat))

  <section class="panel breaks" aria-label="Breaks" tabindex="-1">
    <h2><Icon name={icons.coffee}/>"Breaks"</h2>
    if openings.is_empty() and @stranded.is_empty() {
      <p class="muted">
        "None are due."
        if seats.filter_map(seat => breaks.due_at(shift, seat)).min() is some(next) {
          " The next is due at {words.clock(next)}."
        }
      </p>
    } else {
      <ul class="items">
        for opening in openings key opening.seat { <Planned shift={shift} opening={opening}/> }
        for seat in @stranded {
          <li><Due shift={shift} seat={seat}>"No opening while everyone else is away"</Due></li>
        }
      </ul>
    }
  </section>
}

view Planned(shift: Shift, opening: Opening) {
  <li>
    if opening.start == desk.now {
      <Due shift={shift} seat={opening.seat}>
        "Can go now, with {shift.team[opening.cover].name} free"
      </Due>
      <Tap
        aria-label="Send {shift.team[opening.seat].name} on a break"
        on.tap={desk.enter(opening.seat, :start(:absent(:on_break)))}
      >
        "Send"
      </Tap>
    } else {
      <Due shift={shift} seat={opening.seat}>"Likely opening at {words.clock(opening.start)}"</Due>
    }
  </li>
}

view Due(shift: Shift, seat: Seat, children: view()) {
  due = breaks.due_at(shift, seat) else return

  <div>
    <p>
      <strong>{shift.team[seat].name}</strong>
      if due <= desk.now {
        <span class="warning">" overdue by {words.length(desk.now - due)}"</span>
      } else {
        " due at {words.clock(due)}"
      }
    </p>
    <small>children()</small>
  </div>
}
