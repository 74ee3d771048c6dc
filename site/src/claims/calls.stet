// README.md's "Calls and recovery".
import ../rules/board { Board }
import ../rules/counselor { Drain, Grant, Spell, protected_until_recovered }
import ../rules/entry { Entry }
import ../rules/shift { Seat, Shift }
import ../rules/spelling { is_same_name }
import ./replay { after }

// Someone who's waiting for support, whenever they asked, is behind all those who aren't. So
// they're suggested only when everyone who's free is waiting too.
pub proof fn not_sent_while_waiting(board: Board, shift: Shift, clock: Int, other: Seat) {
  require board.shift == shift and not is_waiting(board, shift.team[other].name)

  spec order = board.order(clock)
  claim every i, seat in order {
    if is_waiting(board, shift.team[seat].name) { not order[i..].has(other) }
  }

  claim if order.first() is some(seat) and is_waiting(board, shift.team[seat].name) {
    not shift.team[other].is_available(shift.now(clock))
  }
}

// An entry protects every second from now until the end of what it earns, and no other.
pub proof fn entry_gives_just_its_recovery(
  board: Board,
  shift: Shift,
  seat: Seat,
  entry: Entry,
  clock: Int,
  changed: Shift,
  time: Int,
) {
  require board.shift == shift and board.takes(:enter(seat, entry), clock)
  require after(board, :enter(seat, entry), clock).shift == changed

  spec now = shift.now(clock)
  spec until = match entry {
    :end_call(drain) => now + seconds_earned(drain)
    :give_recovery => shift.team[seat].recovered_at(now) + 600
    :correct(_, some(Spell { kind: :call(drain), period })) => period.to + seconds_earned(drain)
    else => now
  }

  claim changed.team[seat].is_protected(time)
    == (shift.team[seat].is_protected(time) or now <= time < until)

  // Before and after, what's left is one stretch, so it's enough to know where that ends.
  prove changed.team[seat].recovered_at(now) == max(shift.team[seat].recovered_at(now), until)
  protected_until_recovered(shift.team[seat], now, time)
  protected_until_recovered(changed.team[seat], now, time)
}

// Each grant of recovery names the call that earned it, as that call now stands in the log.
pub proof fn recovery_knows_its_call(
  board: Board,
  shift: Shift,
  seat: Seat,
  entry: Entry,
  clock: Int,
  changed: Shift,
) {
  require board.shift == shift and board.takes(:enter(seat, entry), clock)
  require after(board, :enter(seat, entry), clock).shift == changed

  spec now = shift.now(clock)
  spec was = shift.team[seat].grants
  spec next = changed.team[seat].grants
  claim was.size <= next.size <= was.size + 1
  claim every i, grant in was {
    next[i].period == grant.period
      and next[i].call == match entry {
        :correct(some(wrong), right) if grant.call == wrong => right
        else => grant.call
      }
  }

  spec added = next.get(was.size)
  claim match entry {
    :end_call(_) =>
      changed.team[seat].spells.last() is some(call) and is_earned_by(added, call, now)
    :correct(_, some(right)) => is_earned_by(added, right, now)
    :give_recovery => added is some(Grant { period, call: none })
      and period.from == shift.team[seat].recovered_at(now)
      and period.to == period.from + 600
    else => added is none
  }
}

// The rest of this file only serves the claims above.

spec fn is_waiting(board: Board, name: Str) -> Bool {
  any debrief in board.debriefs.owed {
    debrief.reason == :asked and is_same_name(debrief.name, name)
  }
}

spec fn seconds_earned(drain: Drain) -> Int {
  match drain {
    :light | :steady => 0
    :heavy => 600
    :harrowing => 1200
  }
}

spec fn is_earned_by(added: Grant?, spell: Spell, now: Int) -> Bool {
  :call(drain) = spell.kind else return added is none
  until = spell.period.to + seconds_earned(drain)
  grant = added else return until <= now
  grant.call == spell and grant.period.from == now and grant.period.to == until
}
