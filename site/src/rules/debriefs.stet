// Notices when someone needs a debrief, and keeps the list of those that are owed.
import json { Json }
import ./counselor { Counselor, Spell }
import ./entry { Entry }
import ./period { Period, minute }

pub const hard_run = 90 * minute

pub table Reason  | label: Str {
  asked           | "Asked for support"
  harrowing_call  | "Harrowing call"
  hard_calls      | "Two hard calls close together"
  recovery_broken | "Answered during recovery"
}

Reason is Json

// It has a name and not a seat, since it may outlast the shift.
pub data Debrief { name: Text, reason: Reason, at: Int }
Debrief is Json

pub data Done { debrief: Debrief, at: Int }
Done is Json

pub type Ledger { pub readonly owed: List<Debrief> = [], pub readonly done: List<Done> = [] }
pub Ledger is Json

pub fn Ledger.new() -> Ledger { Ledger {} }

pub fn Ledger.owe(edit self, debrief: Debrief) {
  claim @owed.has(debrief) and every other in old @owed { @owed.has(other) }

  @done.retain(done => done.debrief != debrief)
  if not @owed.has(debrief) { @owed.push(debrief) }
}

pub fn Ledger.mark_done(edit self, debrief: Debrief, now: Int) {
  claim every other: Debrief {
    @owed.has(other) == ((old @owed).has(other) and other != debrief)
  }

  if not @owed.has(debrief) { return }
  @owed.retain(other => other != debrief)
  @done.push(Done { debrief, at: now })
}

pub fn Ledger.forget_done(edit self) { @done.clear() }

// The debrief that an entry calls for. `counselor` is as they were before it.
pub fn called_for(counselor: Counselor, entry: Entry, now: Int) -> Debrief? {
  name = counselor.name
  match entry {
    :ask_for_support => Debrief { name, reason: :asked, at: now }
    :start(:call) if counselor.is_protected(now) => Debrief {
      name,
      reason: :recovery_broken,
      at: now,
    }
    :end_call(drain) => {
      period = Period.until((try counselor.ongoing).since, now)

      // Until now, all that was known was when it began, as if it had been a light call.
      unrated = Spell { kind: :call(:light), period }
      newly_called_for(counselor, unrated, Spell { kind: :call(drain), period })
    }
    :correct(wrong, some(right)) => newly_called_for(counselor, wrong, right)
    else => none
  }
}

// Only a new reason counts, so that mending a call's times doesn't ask for its debrief again.
fn newly_called_for(counselor: Counselor, earlier: Spell?, call: Spell) -> Debrief? {
  others = counselor.earlier_calls + counselor.spells.filter(spell => spell != earlier)
  known = earlier.map(spell => reasons_for(spell, others, counselor)) else []
  reason = try reasons_for(call, others, counselor).first_where(it => not known.has(it))
  Debrief { name: counselor.name, reason, at: call.period.from }
}

// The gravest reason is first.
fn reasons_for(call: Spell, others: [Spell], counselor: Counselor) -> List<Reason> {
  drain = call.drain() else return []
  var found = List<Reason>()
  if drain == :harrowing { found.push(:harrowing_call) }
  if drain.is_hard() and others.any(other => other.is_hard_call() and are_close(call, other)) {
    found.push(:hard_calls)
  }

  if counselor.is_protected(call.period.from) { found.push(:recovery_broken) }
  found
}

fn are_close(a: Spell, b: Spell) -> Bool {
  max(a.period.from - b.period.to, b.period.from - a.period.to) <= hard_run
}
