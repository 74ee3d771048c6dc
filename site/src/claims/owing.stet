// README.md's "Owing a debrief".
import ../rules/board { Board }
import ../rules/counselor { Counselor, Drain, Spell }
import ../rules/debriefs { Debrief, Reason }
import ../rules/entry { Entry }
import ../rules/period { Period }
import ../rules/shift { Seat, Shift }
import ./calls { entry_gives_just_its_recovery, recovery_knows_its_call }
import ./log { entry_is_logged }
import ./replay { after }

// An entry lists the debrief that it calls for, and no other.
pub proof fn entry_lists_just_its_debrief(
  board: Board,
  shift: Shift,
  seat: Seat,
  entry: Entry,
  clock: Int,
  debrief: Debrief,
) {
  require board.shift == shift and board.takes(:enter(seat, entry), clock)

  spec counselor = shift.team[seat]
  spec is_called_for = debrief.name == counselor.name
    and cause(counselor, entry, shift.now(clock)) == some((debrief.reason, debrief.at))
  claim after(board, :enter(seat, entry), clock).debriefs.owed.has(debrief)
    == (board.debriefs.owed.has(debrief) or is_called_for)

  cause_is_called_for(counselor, entry, shift.now(clock), debrief)
}

// A request for support, and a harrowing call, each leave a debrief owed.
pub proof fn not_overlooked(board: Board, shift: Shift, seat: Seat, clock: Int) {
  require board.shift == shift and not shift.is_over

  spec name = shift.team[seat].name
  claim after(board, :enter(seat, :ask_for_support), clock).debriefs.owed
    .has(Debrief { name, reason: :asked, at: shift.now(clock) })
  claim if shift.team[seat].ongoing is some(ongoing) and ongoing.activity == :call {
    after(board, :enter(seat, :end_call(:harrowing)), clock).debriefs.owed
      .has(Debrief { name, reason: :harrowing_call, at: ongoing.since })
  }
}

// However a call comes to be logged as harrowing, live or by a correction, a debrief is then owed.
pub proof fn no_harrowing_call_slips_in(
  board: Board,
  shift: Shift,
  seat: Seat,
  entry: Entry,
  clock: Int,
  changed: Shift,
) {
  require board.shift == shift and after(board, :enter(seat, entry), clock).shift == changed
  require harrowing_calls(changed, seat) > harrowing_calls(shift, seat)
  claim any debrief in after(board, :enter(seat, entry), clock).debriefs.owed {
    debrief.name == shift.team[seat].name and debrief.reason == :harrowing_call
  }

  if board.takes(:enter(seat, entry), clock) {
    at = match entry {
      :correct(_, some(right)) => right.period.from
      else => shift.team[seat].ongoing?.since else clock
    }

    expected = Debrief { name: shift.team[seat].name, reason: :harrowing_call, at }
    entry_is_logged(board, shift, seat, entry, clock, changed)
    entry_lists_just_its_debrief(board, shift, seat, entry, clock, expected)
  }
}

// A call that's added or corrected, and so becomes close to a hard call that it wasn't close to
// before, leaves a debrief owed. The other call may be from an earlier shift.
pub proof fn no_pair_slips_in(
  board: Board,
  shift: Shift,
  seat: Seat,
  wrong: Spell?,
  right: Spell,
  other: Spell,
  clock: Int,
) {
  require board.shift == shift and board.takes(:enter(seat, :correct(wrong, right)), clock)
  require shift.team[seat].spells.has(other) or shift.team[seat].earlier_calls.has(other)
  require are_a_pair(right, other) and not (wrong is some(was) and are_a_pair(was, other))
  claim any debrief in after(board, :enter(seat, :correct(wrong, right)), clock).debriefs.owed {
    debrief.name == shift.team[seat].name
      and debrief.at == right.period.from
      and debrief.reason is :hard_calls | :harrowing_call
  }
}

// Wherever a call is moved to, it hasn't broken into recovery if it earned all that there was then.
pub proof fn not_blamed_for_own_recovery(
  board: Board,
  shift: Shift,
  seat: Seat,
  drain: Drain,
  clock: Int,
  call: Spell,
  moved: Spell,
  later: Int,
) {
  require board.shift == shift and board.takes(:enter(seat, :end_call(drain)), clock)
  require call.kind == :call(drain) and call.period.to == shift.now(clock)
  require shift.team[seat].ongoing?.since == call.period.from
  require not shift.team[seat].is_protected(moved.period.from)
  require every grant in shift.team[seat].grants { not grant.period.has(moved.period.from) }

  spec ended = after(board, :enter(seat, :end_call(drain)), clock)
  claim every debrief in after(ended, :enter(seat, :correct(call, moved)), later).debriefs.owed {
    debrief.reason != :recovery_broken or ended.debriefs.owed.has(debrief)
  }

  spec correction = Entry.correct(call, moved)
  if ended.shift is some(changed) and ended.takes(:enter(seat, correction), later) {
    entry_is_logged(board, shift, seat, :end_call(drain), clock, changed)
    entry_gives_just_its_recovery(
      board,
      shift,
      seat,
      :end_call(drain),
      clock,
      changed,
      moved.period.from,
    )
    recovery_knows_its_call(board, shift, seat, :end_call(drain), clock, changed)
    prove if changed.team[seat].is_protected(moved.period.from) {
      changed.team[seat].is_protected_only_by(call, moved.period.from)
    }
  }
}

// The rest of this file only serves the claims above.

// The reason and the time of the debrief that an entry calls for, if it does.
spec fn cause(counselor: Counselor, entry: Entry, now: Int) -> (Reason, Int)? {
  match entry {
    :ask_for_support => (:asked, now)
    :start(:call) if counselor.is_protected(now) => (:recovery_broken, now)
    :end_call(:harrowing) => (:harrowing_call, (try counselor.ongoing).since)
    :end_call(:heavy) => {
      since = (try counselor.ongoing).since
      call = Spell { kind: :call(:heavy), period: Period.until(since, now) }
      if has_new_pair(none, call, counselor) { (:hard_calls, since) } else { none }
    }
    :correct(wrong, some(right)) => {
      at = right.period.from
      if is_harrowing(right) and not is_harrowing(wrong) { return (:harrowing_call, at) }
      if has_new_pair(wrong, right, counselor) { return (:hard_calls, at) }
      if is_in_recovery(right, counselor, wrong) and not is_in_recovery(wrong, counselor, wrong) {
        return (:recovery_broken, at)
      }

      none
    }
    else => none
  }
}

spec fn is_harrowing(spell: Spell?) -> Bool { spell?.kind is some(:call(:harrowing)) }

// Whether `right` is close to a hard call, of this shift or an earlier one, that `wrong` wasn't.
spec fn has_new_pair(wrong: Spell?, right: Spell, counselor: Counselor) -> Bool {
  is_earlier = any other in counselor.earlier_calls { is_new_pair(wrong, right, other) }
  is_earlier or any other in counselor.spells { is_new_pair(wrong, right, other) }
}

spec fn is_new_pair(wrong: Spell?, right: Spell, other: Spell) -> Bool {
  are_a_pair(right, other) and not (wrong is some(was) and are_a_pair(was, other))
}

spec fn are_a_pair(a: Spell, b: Spell) -> Bool {
  is_hard(a)
    and is_hard(b)
    and a.period.from - b.period.to <= 5400
    and b.period.from - a.period.to <= 5400
}

spec fn is_hard(spell: Spell) -> Bool { spell.kind is :call(:heavy | :harrowing) }

// Whether a call began in recovery, other than what only the call `own` earned.
spec fn is_in_recovery(spell: Spell?, counselor: Counselor, own: Spell?) -> Bool {
  some(Spell { kind: :call(_), period }) = spell else return false
  is_own = any grant in counselor.grants { grant.period.has(period.from) and grant.call == own }
  is_other = any grant in counselor.grants { grant.period.has(period.from) and grant.call != own }
  counselor.is_protected(period.from) and (own is none or is_other or not is_own)
}

spec fn harrowing_calls(shift: Shift, seat: Seat) -> Int {
  shift.team[seat].spells.count(spell => spell.kind == :call(:harrowing))
}

// This is apart from the board, whose own claims would only slow the search.
proof fn cause_is_called_for(counselor: Counselor, entry: Entry, now: Int, debrief: Debrief) {
  claim if debriefs.called_for(counselor, entry, now) returns found {
    (found == debrief)
      == (debrief.name == counselor.name
        and cause(counselor, entry, now) == some((debrief.reason, debrief.at)))
  }
}
