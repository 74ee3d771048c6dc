// README.md's "The log". coverage.stet is exact about what's logged, and these claims say that
// what's logged is what happened.
import ../rules/board { Board, Change }
import ../rules/counselor { Counselor, Ongoing, Spell, SpellKind }
import ../rules/entry { Entry, without }
import ../rules/period { Period }
import ../rules/shift { Names, Seat, Shift, team_size }
import ./replay { after }

// A call or an absence is logged for that person alone, from the tap that began it to the tap that
// ended it. A correction changes just the spell that it names.
pub proof fn entry_is_logged(
  board: Board,
  shift: Shift,
  seat: Seat,
  entry: Entry,
  clock: Int,
  changed: Shift,
) {
  require board.shift == shift and board.takes(:enter(seat, entry), clock)
  require after(board, :enter(seat, entry), clock).shift == changed

  spec now = shift.now(clock)
  spec was = shift.team[seat]
  spec next = changed.team[seat]
  claim match entry {
    :start(_) | :come_back => has_logged_any_absence(was, next, now)
    :end_call(drain) => has_logged(was, next, :call(drain), now)
    :give_recovery | :ask_for_support => next.spells == was.spells
    :correct(wrong, some(right)) => next.spells == without(was.spells, wrong) + [right]
    :correct(wrong, none) => next.spells == without(was.spells, wrong)
  }

  claim match entry {
    :start(activity) => next.ongoing == Ongoing { activity, since: now }
    :end_call(_) | :come_back => next.ongoing is none
    else => next.ongoing == was.ongoing
  }

  claim next.name == was.name
  claim next.earlier_calls == was.earlier_calls and next.working_since == was.working_since
  claim every other in 0..team_size { other == seat or changed.team[other] == shift.team[other] }
  claim changed.started_at == shift.started_at and changed.is_over == shift.is_over
  claim changed.changed_at == now
}

// Finishing leaves the shift just as cutting the debrief short would.
pub proof fn finish_is_logged(board: Board, seat: Seat, clock: Int) {
  require board.takes(:finish_debrief(seat), clock)
  claim board.takes(:enter(seat, :come_back), clock)
  claim after(board, :finish_debrief(seat), clock).shift
    == after(board, :enter(seat, :come_back), clock).shift
}

pub proof fn new_shift_has_an_empty_log(board: Board, names: Names, clock: Int, seat: Seat) {
  require board.takes(:start_shift(names), clock)
  claim after(board, :start_shift(names), clock).shift is some(shift)
    and shift.started_at == clock
    and shift.changed_at == clock
    and not shift.is_over
    and shift.team[seat].name == names[seat]
    and (shift.team[seat].ongoing is none
      or shift.team[seat].ongoing == Ongoing { activity: :absent(:away), since: clock })
    and shift.team[seat].spells.is_empty()
    and every grant in shift.team[seat].grants { grant.call is none }
}

// The end of a shift logs each absence that was going on, and changes nothing else on a card.
pub proof fn shift_end_is_logged(board: Board, shift: Shift, clock: Int, seat: Seat) {
  require board.shift == shift and board.takes(:end_shift, clock)
  claim after(board, :end_shift, clock).shift is some(ended)
    and ended.is_over
    and ended.started_at == shift.started_at
    and ended.changed_at == shift.now(clock)
    and ended.team[seat].name == shift.team[seat].name
    and ended.team[seat].recoveries == shift.team[seat].recoveries
    and ended.team[seat].grants == shift.team[seat].grants
    and ended.team[seat].earlier_calls == shift.team[seat].earlier_calls
    and ended.team[seat].working_since == shift.team[seat].working_since
    and has_logged_any_absence(shift.team[seat], ended.team[seat], shift.now(clock))
    and ended.just_back.has(seat)
      == (shift.team[seat].was_away_until(shift.now(clock)) and not shift.team[seat].is_away())

  end_changes_only_absences(shift, clock, seat)
}

pub proof fn no_tap_removes_the_shift(board: Board, change: Change, clock: Int) {
  claim if board.shift is not none { after(board, change, clock).shift is not none }
}

pub proof fn marking_done_logs_nothing(board: Board, change: Change, clock: Int) {
  claim if change is :mark_done(_) | :reopen(_) { after(board, change, clock).shift == board.shift }
}

// Only a correction changes who was available earlier in the night, and only at the times it names.
pub proof fn past_not_rewritten(
  board: Board,
  shift: Shift,
  change: Change,
  clock: Int,
  changed: Shift,
  seat: Seat,
  earlier: Int,
) {
  require board.shift == shift and after(board, change, clock).shift == changed
  require change is not :start_shift(_) and earlier < shift.now(clock)
  claim (change is :enter(whose, entry) and whose == seat and entry.corrects(earlier))
    or changed.team[seat].is_available(earlier) == shift.team[seat].is_available(earlier)

  if change == :end_shift and board.takes(change, clock) {
    shift_end_is_logged(board, shift, clock, seat)
  }

  // A corrected name leaves what they're doing as it was.
  if change is :rename(_, _, _) and board.takes(change, clock) {
    prove changed.team[seat].ongoing == shift.team[seat].ongoing
  }
}

// The rest of this file only serves the claims above.

// `next` has one more spell, from the tap that began it until `now`.
spec fn has_logged(was: Counselor, next: Counselor, kind: SpellKind, now: Int) -> Bool {
  was.ongoing is some(ongoing)
    and ongoing.since <= now
    and next.spells
      == was.spells + [Spell { kind, period: Period { from: ongoing.since, to: now } }]
}

spec fn has_logged_any_absence(was: Counselor, next: Counselor, now: Int) -> Bool {
  match was.ongoing?.activity {
    some(:absent(absence)) => has_logged(was, next, :absent(absence), now)
    else => next.spells == was.spells
  }
}

fn after_end(take shift: Shift, clock: Int) -> Shift {
  shift.end(clock) catch _ {}
  shift
}

// This is `shift_end_is_logged` apart from the board, whose own claims would only slow the search.
proof fn end_changes_only_absences(shift: Shift, clock: Int, seat: Seat) {
  require not shift.is_over and every counselor in shift.team { not counselor.is_on_call() }

  spec ended = after_end(shift, clock)
  spec was = shift.team[seat]
  spec now = shift.now(clock)
  claim ended.is_over and ended.started_at == shift.started_at and ended.changed_at == now
  claim ended.team[seat] == Counselor { ..was, ongoing: none, spells: ended.team[seat].spells }
  claim has_logged_any_absence(was, ended.team[seat], now)
  claim ended.just_back.has(seat) == (was.was_away_until(now) and not was.is_away())
}
