// The banner that says who should answer next, or that nobody can.
import icons { Icon }
import ../desk
import ../rules/coverage
import ../rules/debriefs
import ../rules/shift { Seat, Shift }
import ../rules/status
import ../rules/strain
import ../words
import ./tap { Tap }

pub view NextUp(shift: Shift, order: List<Seat>) {
  <section class="next-up" class.uncovered={order.is_empty()} aria-label="Next call" tabindex="-1">
    <span class="lamp">
      <Icon name={if order.is_empty() { icons.phone_off } else { icons.phone_incoming }}/>
    </span>
    <div class="verdict">
      <h2 aria-live="polite">
        if order.first() is some(seat) {
          "{shift.team[seat].name} answers next"
        } else {
          "Nobody is free"
        }
      </h2>
      <p>
        {if order.is_empty() { outlook(shift, desk.now) } else { reason(shift, order) }}
      </p>
    </div>
    if order.first() is some(seat) {
      <Tap class="primary" on.tap={desk.enter(seat, :start(:call))}>
        <Icon name={icons.phone}/>"{shift.team[seat].name} picked up"
      </Tap>
    }
  </section>
}

// Explains the choice by comparing it with the runner-up.
fn reason(shift: Shift, order: [Seat]) -> Text {
  first = order[0]
  if debriefs.is_waiting(desk.owed, shift.team[first].name) {
    return "Everyone who’s free has asked for support. Check in first if you can."
  }

  second = order.get(1) else return "Nobody else is free."
  if debriefs.is_waiting(desk.owed, shift.team[second].name) {
    return "Everyone else who’s free has asked for support."
  }

  other = shift.team[second].name
  (lower, higher) = (strain.of(shift, first, desk.now), strain.of(shift, second, desk.now))
  if lower < higher {
    return "Strain {lower}, against {higher} for {other}, who’s second in line."
  }

  if status.free_since(shift, first) < status.free_since(shift, second) {
    return "Level with {other} on strain, and free for longer."
  }

  "Level with {other}, who’s second in line."
}

fn outlook(shift: Shift, now: Int) -> Text {
  open_gap = coverage.gaps(shift, now).first_where(gap => gap.to == now)
  so_far = "The line has been uncovered for {words.timer(open_gap?.length() else 0)}."
  recovering = shift.team.filter(counselor => counselor.ongoing is none)
  soonest = recovering.min_by(counselor => counselor.recovered_at(now)) else return so_far
  "{so_far} {soonest.name}’s recovery ends at {words.clock(soonest.recovered_at(now))}."
}
