// The page's state: the board, the time and what can be undone.
import storage
import extra/undo
import widgets/toasts
import ./rules/board { Board, Change }
import ./rules/entry { Entry }
import ./rules/period { minute }
import ./rules/refusal { Refusal }
import ./rules/renaming { listed_after, owed_after_undo }
import ./rules/shift { Seat }
import ./sample
import ./steps { Step }
import ./words

// The area :unsent outlasts a browser that's killed, which could otherwise lose a debrief.
live saved =
  storage.slot("night-line-board", Board(), area: :unsent, on.outside_change: @history.clear())

var history = undo.History<Step>.new(max_steps: 100)
pub var clock = Clock.now().seconds()

// A sample night stands in for the saved board, and keeps a time of its own.
var sample_board: Board? = none
var clock_offset = 0

pub live current = @sample_board else @saved.value
pub live is_sample = @sample_board is not none
pub live can_undo = @history.can_undo()
pub live is_unreadable = @saved.is_unreadable
pub live owed = @current.debriefs.owed
pub live shift_start = @current.shift?.started_at
pub live now = @current.shift?.now(@clock) else @clock
pub live order = @current.order(@clock)
pub live openings = @current.openings(@clock)

// The device's clock has been put back. A few seconds, as when it sets itself, don't count.
pub live is_waiting_for_clock = @current.is_running() and @now - @clock >= minute

// Everything is worked out from the clock, so a hidden page has nothing to keep up with.
task tick {
  loop {
    await sleep(Duration.from_ms(1000 - Clock.now().ms().floor_mod(1000)))
    while not Window.is_visible() { await Window.wait_for(["visibilitychange"]) }
    read_clock()
  }
}

// A tab that's frozen, or left for another page, doesn't hear what the others save.
task catch_up_on_waking {
  loop {
    await Window.wait_for(["visibilitychange", "pageshow"])
    catch_up()
  }
}

pub fn catch_up() { @saved.read_again() }

fn read_clock() { @clock = Clock.now().seconds() + @clock_offset }

// The two ways to change a board. Unlike a closure, one of these can be named in a claim.
type Update = apply(Change, clock: Int) | go_back_to(Board, undone: Change)

fn make(edit board: Board, wanted: Update) {
  claim if wanted is :apply(change, time) { Board.apply(_, change, time) called }
  claim if wanted is :go_back_to(earlier, _) { board.shift == earlier.shift }

  // Neither a tap nor Undo loses a debrief, on the saved board or the sample's.
  spec was_owed = old board.debriefs.owed
  claim match wanted {
    :apply(change, _) => every debrief in was_owed {
      board.debriefs.owed.has(
        if fails { debrief } else { listed_after(old board, change, debrief) }
      ) or (old board).signs_off(change, debrief)
    }
    :go_back_to(earlier, undone) => every debrief in owed_after_undo(was_owed, earlier, undone) {
      board.debriefs.owed.has(debrief)
    }
  }

  match wanted {
    :apply(change, time) => board.apply(change, time)
    :go_back_to(earlier, undone) => board.go_back_to(earlier, undone)
  }
}

fn update(wanted: Update) {
  claim if old @sample_board is none { save(wanted) called }

  if edit @sample_board is some(board) { make(edit board, wanted) } else { save(wanted) }
}

// app.stet claims that nothing else writes the saved board.
fn save(wanted: Update) {
  // Nothing is saved during the sample night.
  proved require @sample_board is none
  claim if succeeds { make(_, wanted) returned _ }

  @saved.change(it => make(edit it, wanted))
}

// Makes a change, or returns why it can't be made.
pub fn attempt(change: Change) -> Refusal? {
  read_clock()
  @saved.read_again()
  (time, before) = (@clock, @current)
  update(:apply(change, time)) catch refusal { return refusal }
  @history.record(Step { before, change })
  known = before.debriefs.owed.map(debrief => listed_after(before, change, debrief))
  for debrief in @owed {
    if not known.has(debrief) { toasts.show("{debrief.name} is owed a debrief.") }
  }

  none
}

pub fn apply(change: Change) {
  if attempt(change) is some(refusal) { toasts.show(refusal.message, kind: :warning) }
}

pub fn enter(seat: Seat, entry: Entry) { apply(:enter(seat, entry)) }

pub fn take_back() {
  // If another tab has just saved, this clears the history, so that its work isn't overwritten.
  @saved.read_again()

  // The history swaps its newest step for this one, which is never redone.
  var step = Step { before: Board(), change: :end_shift }
  if not @history.undo(edit step) { return }
  earlier = step.before
  update(:go_back_to(earlier, step.change))

  is_kept = @owed.size > earlier.debriefs.owed.size
  caveat = if is_kept { " A debrief stays listed until it’s marked done." } else { "" }
  toasts.show("Undid {step.describe()}.{caveat}")
}

pub fn start_sample() {
  real_time = Clock.now().seconds()
  start = real_time - words.time_of_day(real_time) - words.day + sample.starts_at
  switch_to(sample.night(start), start + sample.elapsed - real_time)
}

pub fn leave_sample() { switch_to(none, 0) }

pub fn skip_ahead(seconds: Int) {
  @clock_offset += seconds
  read_clock()
}

fn switch_to(board: Board?, offset: Int) {
  (@sample_board, @clock_offset) = (board, offset)
  @history.clear()
  read_clock()
}
