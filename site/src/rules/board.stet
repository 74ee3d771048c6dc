// All that the page saves. Only `apply` and `go_back_to` can change it, so their claims cover
// everything that the lead can do.
import json { Json }
import ./debriefs { Debrief, Ledger }
import ./entry { Entry, Refusal }
import ./shift { Names, Seat, Shift, team_size }
import ./turns

pub type Change =
  | start_shift(Names)
  | end_shift
  | enter(Seat, Entry)
  | mark_done(Debrief)
  | reopen(Debrief)

pub type Board { pub readonly shift: Shift? = none, pub readonly debriefs: Ledger = Ledger() }
  // `apply` has its own claim, which lets off just the debrief that's marked done.
  claim every method except [apply] {
    every debrief in old @debriefs.owed { @debriefs.owed.has(debrief) }
  }

pub Board is Json { is_saved = true }

pub proof fn reads_back(board: Board) { claim json.try_decode<Board>(json.encode(board)) == board }

pub fn Board.new() -> Board { Board {} }

pub fn Board.is_running(self) -> Bool { @shift is some(shift) and not shift.is_over }

// Everyone who could take the next call, with the best choice first. This is what the page shows.
pub fn Board.order(self, clock: Int) -> List<Seat> {
  claim every seat in 0..team_size {
    result.has(seat)
      == (@shift is some(shift)
        and not shift.is_over
        and shift.team[seat].is_available(shift.now(clock)))
  }

  claim if @shift is some(shift) {
    every seat in result {
      not shift.team[seat].is_on_call() and not shift.team[seat].is_protected(shift.now(clock))
    }
  }

  shift = @shift else return []
  if shift.is_over { [] } else { turns.order(shift, @debriefs.owed, shift.now(clock)) }
}

// Whether a change makes sense, as the board stands.
pub spec fn Board.takes(self, change: Change, clock: Int) -> Bool {
  match change {
    :start_shift(_) => if @shift is some(shift) { shift.is_over } else { true }
    :end_shift => @shift is some(shift)
      and not shift.is_over
      and every counselor in shift.team { not counselor.is_on_call() }
    :enter(seat, entry) => @shift is some(shift) and shift.takes(seat, entry, shift.now(clock))
    :mark_done(_) | :reopen(_) => true
  }
}

pub fn Board.apply(edit self, change: Change, clock: Int) {
  // Every change that makes sense is made, and one that's refused leaves the board as it was.
  claim succeeds == (old self).takes(change, clock)
  claim if fails { identical(self, old self) }

  // An owed debrief stays listed until it's marked done.
  claim every debrief in old @debriefs.owed {
    @debriefs.owed.has(debrief) == (change != :mark_done(debrief))
  }

  claim if change is :reopen(debrief) { @debriefs.owed.has(debrief) }

  // While a shift is running, no change takes protected time away.
  claim if old @shift is some(before) and not before.is_over {
    @shift is some(shift) and every seat in 0..team_size {
      every recovery in before.team[seat].recoveries { shift.team[seat].recoveries.has(recovery) }
    }
  }

  match change {
    :start_shift(names) => {
      if @is_running() { fail Refusal.shift_running }
      var next = Shift(names, clock)
      if @shift is some(last) {
        next.carry_recovery(last)
        next.carry_work(last)
      }

      @shift = next
      @debriefs.forget_done()
    }
    :end_shift => {
      edit shift = @shift else fail Refusal.no_shift
      shift.end(clock)
    }
    :enter(seat, entry) => {
      edit shift = @shift else fail Refusal.no_shift
      needed = debriefs.called_for(shift.team[seat], entry, shift.now(clock))
      shift.enter(seat, entry, clock)
      if needed is some(debrief) { @debriefs.owe(debrief) }
    }
    :mark_done(debrief) => @debriefs.mark_done(debrief, clock)
    :reopen(debrief) => @debriefs.owe(debrief)
  }
}

// This is Undo. Even that can't take a debrief off the list.
pub fn Board.go_back_to(edit self, earlier: Board) {
  claim @shift == earlier.shift
  claim every debrief in old @debriefs.owed { @debriefs.owed.has(debrief) }
  claim every debrief in earlier.debriefs.owed { @debriefs.owed.has(debrief) }

  var ledger = earlier.debriefs
  for debrief in @debriefs.owed { ledger.owe(debrief) }
  @shift = earlier.shift
  @debriefs = ledger
}
