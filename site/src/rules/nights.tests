// Builds shifts and boards for the rules' tests. Each starts at time 0.
import ./board { Board }
import ./counselor { Drain, Spell }
import ./entry { Entry }
import ./period { Period, minute }
import ./shift { Names, Seat, Shift }

pub const names: List<Text> = ["Ann", "Bo", "Cy", "Di"]

pub const start_debrief = Entry.start(:absent(:debrief))

pub data Step { minutes: Int, seat: Seat, entry: Entry }

pub fn step(seat: Seat, minutes: Int, entry: Entry) -> List<Step> {
  [Step { minutes, seat, entry }]
}

pub fn call(seat: Seat, from: Int, to: Int, drain: Drain) -> List<Step> {
  step(seat, from, :start(:call)) + step(seat, to, :end_call(drain))
}

pub fn rest(seat: Seat, from: Int, to: Int) -> List<Step> {
  step(seat, from, :start(:absent(:on_break))) + step(seat, to, :come_back)
}

pub fn minutes(from: Int, to: Int) -> Period { Period { from: from * minute, to: to * minute } }

pub fn past_call(from: Int, to: Int, drain: Drain) -> Spell {
  Spell { kind: :call(drain), period: minutes(from, to) }
}

pub fn night(steps: [List<Step>]) -> Shift {
  var shift = Shift(names, 0)
  for next in steps.flat_map(it => it).sorted_by(it => it.minutes) {
    shift.enter(next.seat, next.entry, next.minutes * minute)
  }

  shift
}

// Unlike `night`, this takes the steps in the order that they're given.
pub fn board_after(steps: [List<Step>]) -> Board {
  var board = Board()
  board.apply(:start_shift(names), 0)
  for next in steps.flat_map(it => it) {
    board.apply(:enter(next.seat, next.entry), next.minutes * minute)
  }

  board
}

// Ends the shift, and at once starts another.
pub fn follow_on(edit board: Board, team: Names, clock: Int) {
  board.apply(:end_shift, clock)
  board.apply(:start_shift(team), clock)
}

pub type Pause = Int where 0 <= it <= 200

// For generated entries, of which those that are refused are skipped.
pub fn any_night(entries: [(Pause, Seat, Entry)]) -> Shift {
  var shift = Shift(names, 0), now = 0
  for (pause, seat, entry) in entries {
    now += pause
    shift.enter(seat, entry, now) catch _ {}
  }

  shift
}
