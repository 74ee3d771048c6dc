// A made-up night, for trying the board without touching a real one.
import ./rules/board { Board, Change }
import ./rules/counselor { Drain }
import ./rules/debriefs { Debrief }
import ./rules/period { hour, minute }
import ./rules/shift { Seat }

pub const starts_at = 22 * hour
pub const elapsed = 340 * minute

const maya = 0
const tom = 1
const ines = 2
const kofi = 3

// The board as it stands once `elapsed` has passed since `start`.
pub fn night(start: Int) -> Board {
  talked_over = Debrief { name: "Ines", reason: :harrowing_call, at: start + 172 * minute }
  script = [
    at(0, :start_shift(["Maya", "Tom", "Ines", "Kofi"])),
    call(maya, 6, 24, :steady),
    call(maya, 52, 83, :heavy),
    rest(maya, 125, 140),
    call(maya, 150, 162, :light),
    call(maya, 196, 221, :steady),
    rest(maya, 245, 260),
    call(maya, 290, 333, :harrowing),
    call(tom, 14, 22, :light),
    call(tom, 60, 85, :steady),
    rest(tom, 108, 123),
    call(tom, 138, 170, :steady),
    call(tom, 188, 226, :heavy),
    call(tom, 284, 300, :heavy),
    at(331, :enter(tom, :start(:call))),
    call(ines, 30, 47, :steady),
    call(ines, 70, 79, :light),
    rest(ines, 142, 157),
    call(ines, 172, 204, :harrowing),
    at(222, :mark_done(talked_over)),
    call(ines, 250, 262, :light),
    call(ines, 305, 318, :steady),
    call(kofi, 38, 44, :light),
    call(kofi, 74, 96, :steady),
    call(kofi, 112, 128, :light),
    rest(kofi, 160, 175),
    call(kofi, 200, 232, :steady),
    call(kofi, 268, 280, :light),
    rest(kofi, 303, 319),
  ]

  var made = Board()
  for cue in script.flat_map(it => it).sorted_by(it => it.minutes) {
    made.apply(cue.change, start + cue.minutes * minute) catch _ { panic("the sample was refused") }
  }

  made
}

data Cue { minutes: Int, change: Change }

fn at(minutes: Int, change: Change) -> List<Cue> { [Cue { minutes, change }] }

fn call(seat: Seat, from: Int, to: Int, drain: Drain) -> List<Cue> {
  at(from, :enter(seat, :start(:call))) + at(to, :enter(seat, :end_call(drain)))
}

fn rest(seat: Seat, from: Int, to: Int) -> List<Cue> {
  at(from, :enter(seat, :start(:absent(:on_break)))) + at(to, :enter(seat, :come_back))
}
