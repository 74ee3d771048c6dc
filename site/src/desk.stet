// The page's state: the board and the time.
import storage
import widgets/toasts
import ./rules/board { Board, Change }
import ./rules/entry { Entry, Refusal }
import ./rules/shift { Seat }

// The area :unsent outlasts a browser that's killed, which could otherwise lose a debrief.
live saved = storage.slot("night-line-board", Board(), area: :unsent)

pub var clock = Clock.now().seconds()

pub live current = @saved.value
pub live owed = @current.debriefs.owed
pub live now = @current.shift?.now(@clock) else @clock

// Everything is worked out from the clock, so a hidden page has nothing to keep up with.
task tick {
  loop {
    await sleep(Duration.from_ms(1000 - Clock.now().ms().floor_mod(1000)))
    while not Window.is_visible() { await Window.wait_for(["visibilitychange"]) }
    @clock = Clock.now().seconds()
  }
}

// Makes a change, or returns why it can't be made.
pub fn attempt(change: Change) -> Refusal? {
  @clock = Clock.now().seconds()
  (time, before) = (@clock, @current)
  @saved.change(it => it.apply(change, time)) catch refusal { return refusal }
  for debrief in @owed {
    if not before.debriefs.owed.has(debrief) { toasts.show("{debrief.name} is owed a debrief.") }
  }

  none
}

pub fn apply(change: Change) {
  if attempt(change) is some(refusal) { toasts.show(refusal.message, kind: :warning) }
}

pub fn enter(seat: Seat, entry: Entry) { apply(:enter(seat, entry)) }
