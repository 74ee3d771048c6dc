// All that the page saves. Only `apply` and `go_back_to` can change it, so their claims cover
// everything that the lead can do.
import json { Json }
import ./debriefs { Debrief, Ledger }
import ./entry { Entry }
import ./old_boards { BoardV1 }
import ./openings { Opening, plan }
import ./refusal { Refusal }
import ./renaming
import ./shift { Names, Seat, Shift, team_size }
import ./spelling { is_same_name }
import ./turns

pub type Change =
  | start_shift(Names)
  | end_shift
  | enter(Seat, Entry)
  // A debrief starts with an entry, as a break does. Any other way of ending it cuts it short.
  | finish_debrief(Seat)
  | mark_done(Debrief)
  | reopen(Debrief)
  | rename(Seat, wrong: Text, right: Text)

pub type Board {
  pub readonly shift: Shift? = none,
  pub readonly debriefs: Ledger = Ledger(),
  // What the person who's in a debrief was owed when it began. The reasons' own times can't say,
  // since a correction or a reopening can list an old one later.
  pub readonly agenda: List<Debrief> = [],
  // The earlier shifts' debriefs whose times don't show it, since they were listed in the second
  // that this one began, or the clock has been put back. See `is_from_earlier_shift`.
  pub readonly postdated: List<Debrief> = [],
}
  // The lead holds one debrief at a time. This is also tested whenever a saved board is read.
  claim if @shift is some(shift) {
    every later in 0..team_size {
      every earlier in 0..later {
        not (shift.team[earlier].is_in_debrief() and shift.team[later].is_in_debrief())
      }
    }
  }
  // `apply` has its own claim, which lets off just the debriefs that are marked done. Undo may put
  // back a name, and its own claim says which.
  claim every method except [apply] {
    every debrief in old @debriefs.owed {
      any kept in @debriefs.owed { kept.reason == debrief.reason and kept.at == debrief.at }
    }
  }

pub Board is Json {
  is_saved = true
  version = 2

  fn upgrade(take old: BoardV1) -> Board {
    saved = old.shift else return Board { debriefs: old.debriefs, agenda: old.agenda }
    names = saved.names_apart(old.debriefs.listed())
    Board {
      shift: Shift.upgraded(saved, names),
      debriefs: old.debriefs.map(debrief => saved.with_number(debrief, names)),
      agenda: old.agenda.map(debrief => saved.with_number(debrief, names)),
    }
  }
}

pub proof fn reads_back(board: Board) { claim json.try_decode<Board>(json.encode(board)) == board }

pub fn Board.new() -> Board { Board {} }

pub fn Board.is_running(self) -> Bool { @shift is some(shift) and not shift.is_over }

// Whether a debrief was first listed before this shift began.
pub fn Board.is_from_earlier_shift(self, debrief: Debrief) -> Bool {
  @shift is some(shift) and (debrief.at < shift.started_at or @postdated.has(debrief))
}

// They can unless a request of this shift's is still owed. One from an earlier shift stays with the
// name, so whoever has the card now may make their own.
pub fn Board.can_request_support(self, name: Str) -> Bool {
  not @debriefs.owed.any(
    debrief => debrief.is_request_by(name) and not @is_from_earlier_shift(debrief)
  )
}

// Everyone who could take the next call, with the best choice first. This is what the page shows.
pub fn Board.order(self, clock: Int) -> List<Seat> {
  claim every seat in 0..team_size {
    result.has(seat)
      == (@shift is some(shift)
        and not shift.is_over
        and shift.team[seat].is_available(shift.now(clock)))
  }

  claim if @shift is some(shift) {
    every seat in result {
      not shift.team[seat].is_on_call() and not shift.team[seat].is_protected(shift.now(clock))
    }
  }

  shift = @shift else return []
  if shift.is_over { [] } else { turns.order(shift, @debriefs.owed, shift.now(clock)) }
}

// The openings for breaks and debriefs, soonest first. This is what the page shows.
pub fn Board.openings(self, clock: Int) -> List<Opening> {
  shift = @shift else return []
  if shift.is_over { [] } else { plan(shift, @debriefs.owed, shift.now(clock)) }
}

// Whether a change makes sense, as the board stands.
pub spec fn Board.takes(self, change: Change, clock: Int) -> Bool {
  match change {
    :start_shift(_) => if @shift is some(shift) { shift.is_over } else { true }
    :end_shift => @shift is some(shift)
      and not shift.is_over
      and every counselor in shift.team { not counselor.is_on_call() }
    :enter(seat, :start(:absent(:debrief))) => @shift is some(shift)
      and not shift.is_over
      and shift.team[seat].ongoing is none
      and every counselor in shift.team { not counselor.is_in_debrief() }
      and any debrief in @debriefs.owed { is_same_name(debrief.name, shift.team[seat].name) }
    :enter(seat, entry) => @shift is some(shift) and shift.takes(seat, entry, shift.now(clock))
    :finish_debrief(seat) => @shift is some(shift) and shift.team[seat].is_in_debrief()
    :mark_done(_) | :reopen(_) => true
    :rename(seat, wrong, right) => @shift is some(shift)
      and shift.takes_name(seat, wrong, right)
      and not renaming.would_merge(self, change)
  }
}

// Whether a change marks this debrief done, as the board stands.
pub spec fn Board.signs_off(self, change: Change, debrief: Debrief) -> Bool {
  change == :mark_done(debrief) or (change is :finish_debrief(_) and @agenda.has(debrief))
}

// Why their debrief can't start now. It's none if it can.
pub fn Board.debrief_refusal(self, seat: Seat) -> Refusal? {
  claim every clock: Int {
    (result is none) == @takes(:enter(seat, :start(:absent(:debrief))), clock)
  }

  shift = @shift else return :no_shift
  if shift.is_over { return :no_shift }
  if shift.team[seat].ongoing is not none { return :not_ready }
  if shift.is_debriefing() { return :debrief_running }
  if debriefs.owed_to(@debriefs.owed, shift.team[seat].name).is_empty() { return :nothing_owed }
  none
}

pub fn Board.apply(edit self, change: Change, clock: Int) {
  // Every change that makes sense is made, and one that's refused leaves the board as it was.
  claim succeeds == (old self).takes(change, clock)
  claim if fails { identical(self, old self) }

  // An owed debrief stays listed until it's marked done.
  claim every debrief in old @debriefs.owed {
    fails
      or @debriefs.owed.has(renaming.listed_after(old self, change, debrief))
        == not (old self).signs_off(change, debrief)
  }

  claim if change is :reopen(debrief) { @debriefs.owed.has(debrief) }

  // While a shift is running, no change takes protected time away.
  claim if old @shift is some(before) and not before.is_over {
    @shift is some(shift) and every seat in 0..team_size {
      every recovery in before.team[seat].recoveries { shift.team[seat].recoveries.has(recovery) }
    }
  }

  match change {
    :start_shift(names) => {
      if @is_running() { fail Refusal.shift_running }
      @shift = if @shift is some(last) { last.next(names, clock) } else { Shift(names, clock) }
      @debriefs.forget_done()
      @postdated = @debriefs.owed.filter(debrief => debrief.at >= clock)
    }
    :end_shift => {
      edit shift = @shift else fail Refusal.no_shift
      shift.end(clock)
    }
    :enter(seat, entry) => {
      starts_debrief = entry == :start(:absent(:debrief))
      if starts_debrief and @debrief_refusal(seat) is some(refusal) { fail refusal }
      edit shift = @shift else fail Refusal.no_shift
      needed = debriefs.called_for(shift.team[seat], entry, shift.now(clock))
      shift.enter(seat, entry, clock)
      if needed is some(debrief) { @debriefs.owe(debrief) }
      if starts_debrief {
        @agenda = debriefs.owed_to(@debriefs.owed, shift.team[seat].name)
      }
    }
    :finish_debrief(seat) => {
      edit shift = @shift else fail Refusal.no_shift
      if not shift.team[seat].is_in_debrief() { fail Refusal.not_in_debrief }
      shift.enter(seat, :come_back, clock)
      @debriefs.mark_all_done(@agenda, clock)
    }
    :mark_done(debrief) => @debriefs.mark_done(debrief, clock)
    :reopen(debrief) => @debriefs.owe(debrief)
    :rename(seat, wrong, right) => {
      // The work is done on a copy, so that a refusal changes nothing.
      var shift = @shift else fail Refusal.no_shift
      shift.rename(seat, wrong, right, clock)
      if renaming.would_merge(self, change) { fail Refusal.same_debrief }
      @debriefs = @debriefs.map(debrief => renaming.listed_after(self, change, debrief))
      @agenda = @agenda.map(debrief => renaming.listed_after(self, change, debrief))
      @shift = shift
    }
  }

  if @shift?.is_debriefing() != true { @agenda.clear() }
}

// This is Undo, and `earlier` is the board just before `undone`. Even that can't take a debrief off
// the list, though it puts back a name that was corrected.
pub fn Board.go_back_to(edit self, earlier: Board, undone: Change) {
  spec kept = renaming.owed_after_undo(old @debriefs.owed, earlier, undone)
  claim @shift == earlier.shift and @agenda == earlier.agenda and @postdated == earlier.postdated
  claim every debrief: Debrief {
    @debriefs.owed.has(debrief) == (earlier.debriefs.owed.has(debrief) or kept.has(debrief))
  }

  var ledger = earlier.debriefs
  for debrief in renaming.owed_after_undo(@debriefs.owed, earlier, undone) { ledger.owe(debrief) }
  @shift = earlier.shift
  @debriefs = ledger
  @agenda = earlier.agenda
  @postdated = earlier.postdated
}
