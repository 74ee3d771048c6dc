// One counselor's card: what they're doing, their strain, and what the lead can record.
import icons { Icon }
import widgets/menus { Menu, MenuItem }
import ../desk
import ../rules/board { Change }
import ../rules/counselor { Drain }
import ../rules/debriefs
import ../rules/entry { extra_recovery }
import ../rules/shift { Seat, Shift }
import ../rules/status { Status }
import ../rules/strain
import ../words
import ./tap { Tap }

table describe(doing: Status) -> (Literal, Literal) {
  :free(_)              => ("free", "Free")
  :on_call(_)           => ("on_call", "On a call")
  :recovering(_)        => ("recovery", "Recovering")
  :absent(:on_break, _) => ("on_break", "On a break")
  :absent(:away, _)     => ("away", "Away")
  :absent(:debrief, _)  => ("debrief", "In a debrief")
}

pub view Card(shift: Shift, seat: Seat, is_next: Bool, on.rename) {
  live name = shift.team[seat].name
  live doing = status.of(shift, seat, desk.now)

  (tone, label) = describe(@doing)

  <article class="counselor" class.next={is_next} aria-label={@name} data-tone={tone} tabindex="-1">
    <header>
      <h2>{@name}</h2>
      <Menu class="ghost icon" aria-label="More for {@name}">
        view label() { <Icon name={icons.ellipsis}/> }
        if @doing is not :on_call(_) { <MoreEntries seat={seat} doing={@doing}/> }
        <MenuItem on.click={on.rename()}>"Correct the name"</MenuItem>
      </Menu>
    </header>
    <div>
      <p class="doing"><span class="swatch"></span>{label}</p>
      <Timer doing={@doing}/>
    </div>
    <StrainMeter points={strain.of(shift, seat, desk.now)} calls={shift.team[seat].calls().size}/>
    <Buttons name={@name} seat={seat} doing={@doing}/>
    <Support name={@name} seat={seat}/>
  </article>
}

view Timer(doing: Status) {
  <p class="timer">
    match doing {
      :recovering(until) => {
        "{words.timer(until - desk.now)} "
        <small>"until {words.clock(until)}"</small>
      }
      :free(since) | :on_call(since) | :absent(_, since) => {
        "{words.timer(desk.now - since)} "
        <small>"since {words.clock(since)}"</small>
      }
    }
  </p>
}

view StrainMeter(points: Int, calls: Int) {
  <div class="strain" data-tone={strain.level(points).name}>
    <span class="points">"Strain {points}"</span>
    <span class="muted">{calls.with_noun("call", "calls")}</span>
    <div class="meter"><div style.width="{min(points, 100)}%"></div></div>
  </div>
}

view Buttons(name: Str, seat: Seat, doing: Status) {
  <div class="buttons">
    match doing {
      :free(_) => {
        <Tap
          class="whole main"
          aria-label="Start call, {name}"
          on.tap={desk.enter(seat, :start(:call))}
        >
          <Icon name={icons.phone}/>"Start call"
        </Tap>
        <Tap
          class="whole"
          aria-label="Start break, {name}"
          on.tap={desk.enter(seat, :start(:absent(:on_break)))}
        >
          <Icon name={icons.coffee}/>"Start break"
        </Tap>
      }
      :on_call(_) => {
        <small class="whole muted">"Call over? Tap how it was."</small>
        for drain in Drain.all {
          <Tap
            class="drain"
            data-tone={drain.name}
            aria-label="End call as {drain.label}, {name}"
            on.tap={desk.enter(seat, :end_call(drain))}
          >
            {drain.label}
          </Tap>
        }
      }
      :recovering(_) => {
        <small class="whole muted">
          "This time is protected. They won’t be suggested for a call."
        </small>
        more = "Add {words.length(extra_recovery)}"
        <Tap class="whole" aria-label="{more}, {name}" on.tap={desk.enter(seat, :give_recovery)}>
          <Icon name={icons.shield_plus}/>{more}
        </Tap>
      }
      :absent(:debrief, _) => <DebriefButtons name={name} seat={seat}/>
      :absent(_, _) => {
        <Tap class="whole main" aria-label="Back now, {name}" on.tap={desk.enter(seat, :come_back)}>
          <Icon name={icons.headset}/>"Back now"
        </Tap>
      }
    }
  </div>
}

view DebriefButtons(name: Str, seat: Seat) {
  <Tap class="whole main" aria-label="Finish debrief, {name}" on.tap={desk.apply(finish(seat))}>
    <Icon name={icons.check}/>"Finish"
  </Tap>
  <Tap class="whole" aria-label="Cut short, {name}" on.tap={desk.enter(seat, :come_back)}>
    "Cut short"
  </Tap>
}

// app.stet claims that this is the only way to finish a debrief.
fn finish(seat: Seat) -> Change { :finish_debrief(seat) }

view MoreEntries(seat: Seat, doing: Status) {
  <MenuItem on.click={desk.enter(seat, :give_recovery)}>
    "Give {words.length(extra_recovery)} of recovery"
  </MenuItem>
  if doing is :recovering(_) {
    <MenuItem on.click={desk.enter(seat, :start(:absent(:on_break)))}>"Start a break"</MenuItem>
  }
  if doing is not :absent(:away, _) {
    <MenuItem on.click={desk.enter(seat, :start(:absent(:away)))}>"Mark as away"</MenuItem>
  }

  // The board never suggests this, but it has to be able to record what really happened.
  if doing is not :free(_) {
    <MenuItem on.click={desk.enter(seat, :start(:call))}>"Answered a call anyway"</MenuItem>
  }
}

view Support(name: Str, seat: Seat) {
  live is_waiting = debriefs.is_waiting(desk.owed, name)
  live can_request = desk.current.can_request_support(name)

  if not @is_waiting {
    <RequestButton class="support ghost" name={name} seat={seat}>
      <Icon name={icons.hand}/>"Request support"
    </RequestButton>
  } else if @can_request {
    <p class="support waiting">
      "Waiting for support"
      <RequestButton class="again" data-tip="Request support again" name={name} seat={seat}>
        <Icon name={icons.plus}/>
      </RequestButton>
    </p>
  } else {
    <p class="support waiting"><Icon name={icons.hand}/>"Waiting for support"</p>
  }
}

view RequestButton(name: Str, seat: Seat, children: view(), ...button) {
  <Tap aria-label="Request support, {name}" on.tap={desk.enter(seat, :ask_for_support)} ...>
    children()
  </Tap>
}
