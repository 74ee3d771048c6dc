// One counselor's night: what they've done, what they're doing, and when they were protected.
import json { Json }
import ./period { Period, minute }

// How draining a call was. With its times, this is all that's known about a call.
pub table Drain | label: Str  | points: Int | recovery: Int {
  light         | "Light"     | 4           | 0
  steady        | "Steady"    | 10          | 0
  heavy         | "Heavy"     | 25          | 10 * minute
  harrowing     | "Harrowing" | 45          | 20 * minute
}

Drain is Json

pub fn Drain.is_hard(self) -> Bool {
  claim result == (self != :light and self != :steady)

  self is :heavy | :harrowing
}

// The ways to be off the phones, apart from recovery.
pub type Absence = on_break | away | debrief
Absence is Json

pub type Activity = call | absent(Absence)
Activity is Json

pub data Ongoing { activity: Activity, since: Int }
Ongoing is Json

pub type SpellKind = call(Drain) | absent(Absence)
SpellKind is Json

pub fn SpellKind.label(self) -> Text {
  match self {
    :call(drain) => "{drain.label} call"
    :absent(:on_break) => "Break"
    :absent(:away) => "Away"
    :absent(:debrief) => "Debrief"
  }
}

// A call or an absence that's over.
pub data Spell { kind: SpellKind, period: Period }
Spell is Json

pub fn Spell.drain(self) -> Drain? {
  if @kind is :call(drain) { drain } else { none }
}

pub fn Spell.is_hard_call(self) -> Bool { @kind is :call(drain) and drain.is_hard() }

// Recovery as it was given, with the call that earned it, if that's in the log. Grants may overlap,
// since two calls can earn the same minutes.
pub data Grant { period: Period, call: Spell? }
Grant is Json

// Recovery is kept apart from what the counselor does, so that starting or ending something else,
// such as a break, can't cut it short.
pub data Counselor {
  name: Text,
  ongoing: Ongoing? = none,
  spells: List<Spell> = [],
  recoveries: List<Period> = [],
  grants: List<Grant> = [],
  // Someone who stays on brings their recent calls, which are in no log and no load, and the time
  // when their count toward a break began.
  earlier_calls: List<Spell> = [],
  working_since: Int? = none,
}

pub Counselor is Json {
  version = 2

  // The first version had no grants. A hard call is taken to have earned the recovery that ends
  // just when its own would.
  fn upgrade(take old: CounselorV1) -> Counselor {
    grants = old.recoveries.map(period => {
      Grant { period, call: old.spells.first_where(spell => spell.earns_until(period.to)) }
    })

    Counselor {
      name: old.name,
      ongoing: old.ongoing,
      spells: old.spells,
      recoveries: old.recoveries,
      grants,
    }
  }
}

data CounselorV1 {
  name: Text,
  ongoing: Ongoing? = none,
  spells: List<Spell> = [],
  recoveries: List<Period> = [],
}

pub CounselorV1 is Json

fn Spell.earns_until(self, time: Int) -> Bool {
  @kind is :call(drain) and drain.is_hard() and @period.to.checked_add(drain.recovery) == time
}

// No two of their calls and absences overlap, counting the one that's going on.
pub spec fn Counselor.does_one_thing_at_a_time(self) -> Bool {
  are_apart = every later in 0..@spells.size {
    every earlier in 0..later { not @spells[earlier].period.overlaps(@spells[later].period) }
  }

  ongoing = @ongoing else return are_apart
  are_apart and every spell in @spells { spell.period.to <= ongoing.since }
}

// This leaves out recovery, which is the only thing that's recorded ahead of time.
pub spec fn Counselor.is_recorded_within(self, from: Int, to: Int) -> Bool {
  if @ongoing is some(ongoing) and not (from <= ongoing.since <= to) { return false }
  every spell in @spells { from <= spell.period.from and spell.period.to <= to }
}

// Their recoveries are in order, and one that hasn't begun follows straight on from the last.
pub spec fn Counselor.recovers_in_one_stretch(self, now: Int) -> Bool {
  if @recoveries.first() is some(first) and first.from > now { return false }
  every i in 1..@recoveries.size {
    @recoveries[i - 1].to <= @recoveries[i].from <= max(now, @recoveries[i - 1].to)
  }
}

pub fn Counselor.is_on_call(self) -> Bool {
  claim result == (@ongoing is some(ongoing) and ongoing.activity == :call)

  @ongoing?.activity is some(:call)
}

pub fn Counselor.is_in_debrief(self) -> Bool {
  claim result == (@ongoing is some(ongoing) and ongoing.activity == :absent(:debrief))

  @ongoing?.activity is some(:absent(:debrief))
}

pub fn Counselor.is_away(self) -> Bool { @ongoing?.activity is some(:absent(:away)) }

pub fn Counselor.was_away_until(self, time: Int) -> Bool {
  @spells.any(spell => spell.kind == :absent(:away) and spell.period.to == time)
}

pub fn Counselor.is_occupied(self, time: Int) -> Bool {
  if @ongoing is some(ongoing) and ongoing.since <= time { return true }
  @spells.any(spell => spell.period.has(time))
}

pub fn Counselor.is_protected(self, time: Int) -> Bool {
  claim result == any recovery in @recoveries { recovery.from <= time < recovery.to }

  @recoveries.any(recovery => recovery.has(time))
}

// Whether the only recovery that was given for that time is what this call earned.
pub fn Counselor.is_protected_only_by(self, call: Spell, time: Int) -> Bool {
  given = @grants.filter(grant => grant.period.has(time))
  not given.is_empty() and given.all(grant => grant.call == call)
}

pub fn Counselor.is_available(self, time: Int) -> Bool {
  spec has_begun = @ongoing is some(ongoing) and time >= ongoing.since
  spec is_in_spell = any spell in @spells { spell.period.from <= time < spell.period.to }
  spec is_recovering = any recovery in @recoveries { recovery.from <= time < recovery.to }
  claim result == not (has_begun or is_in_spell or is_recovering)

  not @is_occupied(time) and not @is_protected(time)
}

// When the last of their recovery is over, which is `now` if none is left.
pub fn Counselor.recovered_at(self, now: Int) -> Int {
  claim result >= now and every recovery in @recoveries { recovery.to <= result }
  claim result == now or any recovery in @recoveries { recovery.to == result }

  max(now, @recoveries.map(recovery => recovery.to).max() else now)
}

// There's no unprotected second before the last of their recovery is over.
pub proof fn protected_until_recovered(counselor: Counselor, now: Int, time: Int) {
  require counselor.recovers_in_one_stretch(now)
  claim if time >= now {
    counselor.is_protected(time) == (time < counselor.recovered_at(now))
  }

  prove every i in 0..counselor.recoveries.size {
    if now <= time < counselor.recoveries[i].to { counselor.is_protected(time) }
  }
}

// Grants recovery from `start` until `until`, and adds whatever of that is missing.
pub fn Counselor.protect(edit self, start: Int, until: Int, call: Spell? = none) {
  if start < until {
    @grants.push(Grant { period: Period { from: start, to: until }, call })
  }

  from = @recovered_at(start)
  if from < until { @recoveries.push(Period { from, to: until }) }
}

pub fn Counselor.calls(self) -> List<Spell> { @spells.filter(spell => spell.kind is :call(_)) }

pub fn Counselor.has_room_for(self, period: Period) -> Bool {
  if @ongoing is some(ongoing) and ongoing.since < period.to { return false }
  not @spells.any(spell => spell.period.overlaps(period))
}

// A call earns recovery from its end. If it's recorded late, only what's left of that is given,
// since the counselor wasn't protected in the meantime.
pub fn Counselor.record(edit self, spell: Spell, now: Int) {
  @spells.push(spell)
  if spell.kind is :call(drain) { @protect(now, spell.period.to + drain.recovery, call: spell) }
}

// Whether they're available now, and would stay so if nothing more were recorded.
pub fn Counselor.is_free(self, now: Int) -> Bool {
  spec has_recovered = every recovery in @recoveries { recovery.to <= now }
  spec has_finished = every spell in @spells { spell.period.to <= now }
  claim result == (@ongoing is none and has_recovered and has_finished)

  @ongoing is none and @recovered_at(now) == now and @spells.all(spell => spell.period.to <= now)
}
