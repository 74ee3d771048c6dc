// Notices when someone needs a debrief, and keeps the list of those that are owed.
import json { Json }
import ./counselor { Counselor, Spell }
import ./entry { Entry }
import ./period { Period, minute }
import ./spelling { is_same_name }

pub const hard_run = 90 * minute

pub table Reason  | label: Str {
  asked           | "Asked for support"
  harrowing_call  | "Harrowing call"
  hard_calls      | "Two hard calls close together"
  recovery_broken | "Answered during recovery"
}

Reason is Json

// It has a name and not a seat, since it may outlast the shift.
pub data Debrief { name: Text, reason: Reason, at: Int }
Debrief is Json

pub fn Debrief.is_request_by(self, name: Str) -> Bool {
  @reason == :asked and is_same_name(@name, name)
}

pub data Done { debrief: Debrief, at: Int }
Done is Json

pub type Ledger { pub readonly owed: List<Debrief> = [], pub readonly done: List<Done> = [] }
pub Ledger is Json

pub fn Ledger.new() -> Ledger { Ledger {} }

pub fn Ledger.owe(edit self, debrief: Debrief) {
  claim @owed.has(debrief) and every other in old @owed { @owed.has(other) }
  claim every other in @owed { other == debrief or (old @owed).has(other) }

  @done.retain(done => done.debrief != debrief)
  if not @owed.has(debrief) { @owed.push(debrief) }
}

pub fn Ledger.mark_done(edit self, debrief: Debrief, now: Int) {
  claim every other: Debrief {
    @owed.has(other) == ((old @owed).has(other) and other != debrief)
  }

  if not @owed.has(debrief) { return }
  @owed.retain(other => other != debrief)
  @done.push(Done { debrief, at: now })
}

pub fn Ledger.mark_all_done(edit self, finished: [Debrief], now: Int) {
  claim every other: Debrief {
    @owed.has(other) == ((old @owed).has(other) and not finished.has(other))
  }

  for debrief in finished { @mark_done(debrief, now) }
}

pub fn Ledger.forget_done(edit self) { @done.clear() }

pub fn Ledger.listed(self) -> List<Debrief> { @owed + @done.map(done => done.debrief) }

pub fn Ledger.map(self, relabel: fn(Debrief) -> Debrief) -> Ledger {
  Ledger {
    owed: @owed.map(debrief => relabel(debrief)),
    done: @done.map(done => Done { ..done, debrief: relabel(done.debrief) }),
  }
}

pub fn owed_to(owed: [Debrief], name: Str) -> List<Debrief> {
  claim every debrief: Debrief {
    result.has(debrief) == (owed.has(debrief) and is_same_name(debrief.name, name))
  }

  owed.filter(debrief => is_same_name(debrief.name, name))
}

// Whether they've asked for support, in this shift or any other, and haven't had it yet.
pub fn is_waiting(owed: [Debrief], name: Str) -> Bool {
  owed.any(debrief => debrief.is_request_by(name))
}

// All that one person is owed, oldest first.
pub data Row { name: Text, reasons: List<Debrief> }

// Those who are waiting for support come first, and then whoever has the oldest reason.
pub fn rows(owed: [Debrief]) -> List<Row> {
  // Everyone who's owed a debrief has just one row, with all of their reasons and no others.
  claim every debrief in owed {
    any row in result { is_same_name(row.name, debrief.name) }
  }

  claim every later in 0..result.size {
    every earlier in 0..later { not is_same_name(result[earlier].name, result[later].name) }
  }

  claim every row in result {
    not row.reasons.is_empty() and every debrief: Debrief {
      row.reasons.has(debrief) == (owed.has(debrief) and is_same_name(debrief.name, row.name))
    }
  }

  oldest_first = owed.sorted_by(debrief => debrief.at)
  prove every debrief: Debrief { oldest_first.has(debrief) == owed.has(debrief) }
  var found = List<Row>()
  for debrief in oldest_first {
    invariant every row in found {
      not row.reasons.is_empty() and row.reasons == owed_to(oldest_first, row.name)
    }

    if not found.any(row => is_same_name(row.name, debrief.name)) {
      found.push(Row { name: debrief.name, reasons: owed_to(oldest_first, debrief.name) })
    }
  }

  found.sorted_by(row => not is_waiting(row.reasons, row.name))
}

// The debrief that an entry calls for. `counselor` is as they were before it.
pub fn called_for(counselor: Counselor, entry: Entry, now: Int) -> Debrief? {
  name = counselor.name
  match entry {
    :ask_for_support => Debrief { name, reason: :asked, at: now }
    :start(:call) if counselor.is_protected(now) => Debrief {
      name,
      reason: :recovery_broken,
      at: now,
    }
    :end_call(drain) => {
      period = Period.until((try counselor.ongoing).since, now)

      // Until now, all that was known was when it began, as if it had been a light call.
      unrated = Spell { kind: :call(:light), period }
      newly_called_for(counselor, unrated, Spell { kind: :call(drain), period })
    }
    :correct(wrong, some(right)) => newly_called_for(counselor, wrong, right)
    else => none
  }
}

fn newly_called_for(counselor: Counselor, earlier: Spell?, call: Spell) -> Debrief? {
  reason = try new_reason(counselor, earlier, call)
  Debrief { name: counselor.name, reason, at: call.period.from }
}

// The gravest reason that `call` gives and `earlier` didn't. Only a new one counts, so that mending
// a call's times doesn't ask for its debrief again.
fn new_reason(counselor: Counselor, earlier: Spell?, call: Spell) -> Reason? {
  if is_new(earlier, call, it => it.kind == :call(:harrowing)) { return :harrowing_call }

  // Each hard call that it's close to is a reason of its own.
  others = counselor.earlier_calls + counselor.spells.filter(spell => spell != earlier)
  if others.any(other => is_new(earlier, call, it => are_close_and_hard(it, other))) {
    return :hard_calls
  }

  if is_new(earlier, call, it => breaks_recovery(it, counselor, earlier)) {
    :recovery_broken
  } else {
    none
  }
}

fn is_new(earlier: Spell?, call: Spell, is_so: fn(Spell) -> Bool) -> Bool {
  is_so(call) and not (earlier is some(was) and is_so(was))
}

fn are_close_and_hard(a: Spell, b: Spell) -> Bool {
  gap = max(a.period.from - b.period.to, b.period.from - a.period.to)
  a.is_hard_call() and b.is_hard_call() and gap <= hard_run
}

// `logged` is the same call as the log has it. The recovery that it earned doesn't count.
fn breaks_recovery(spell: Spell, counselor: Counselor, logged: Spell?) -> Bool {
  start = spell.period.from
  is_own = logged is some(call) and counselor.is_protected_only_by(call, start)
  spell.kind is :call(_) and counselor.is_protected(start) and not is_own
}
