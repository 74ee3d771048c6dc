// What someone who stays on brings from the last shift into one that starts at `clock`.
import json { Json }
import ./breaks
import ./counselor { Counselor, Ongoing, Spell }
import ./debriefs
import ./period { Period, hour }
import ./shift { Shift, seats, team_size }
import ./spelling { is_same_name }
import ./strain { weighed }

// An older call can't count for anything, so it's dropped, or the saved board would grow forever.
const memory = max(strain.fade_time, debriefs.hard_run)

// What one name brings, in the new shift's times.
pub data Carried { name: Text, recovered_at: Int, calls: List<Spell>, working_since: Int? }
Carried is Json

pub fn of(last: Shift, name: Str, clock: Int) -> Carried {
  claim result.name == name and is_carried(result, last, name, clock)

  Carried {
    name,
    recovered_at: clock + recovery_left(last, name, clock),
    calls: calls(last, name, clock),
    working_since: working_since(last, name, clock),
  }
}

pub fn find(last_team: [Carried], name: Str) -> read Carried? {
  last_team.first_where(carried => is_same_name(carried.name, name))
}

// Whether they have all the recovery that their name still brings.
pub fn has_recovery(counselor: Counselor, last_team: [Carried], now: Int) -> Bool {
  // Reading a saved shift calls this.
  claim never panics
  claim terminates

  carried = find(last_team, counselor.name) else return true
  carried.recovered_at <= now or counselor.recoveries.any(it => it.to >= carried.recovered_at)
}

// The card that a name starts the new shift with.
pub fn arrive(last: Shift, last_team: [Carried], name: Str, clock: Int) -> Counselor {
  proved require are_all_carried(last_team, last, clock)
  claim has_arrived(result, last, name, clock)
  claim has_recovery(result, last_team, clock) and result.recovers_in_one_stretch(clock)

  proof found_is_theirs(last_team, last, name, clock)
  var counselor = Counselor { name }
  if find(last_team, name) is some(carried) { carried.give_to(edit counselor, clock) }
  if is_still_away(last, name, clock) {
    counselor.ongoing = Ongoing { activity: :absent(:away), since: clock }
  }

  counselor
}

// They lose no recovery that they have. The rest replaces whatever the card brought into the shift.
pub fn Carried.give_to(self, edit counselor: Counselor, now: Int) {
  counselor.protect(now, @recovered_at)
  counselor.earlier_calls = @calls
  counselor.working_since = @working_since
}

// The seconds of recovery that someone of this name has left. If the clock has been put back, they
// count from the last tap, so that recovery that they've already had doesn't come round again.
fn recovery_left(last: Shift, name: Str, clock: Int) -> Int {
  spec from = max(clock, last.changed_at)
  claim every counselor in last.team {
    if is_same_name(counselor.name, name) { counselor.recovered_at(from) <= from + result }
  }

  claim result == 0 or any counselor in last.team {
    is_same_name(counselor.name, name) and counselor.recovered_at(from) == from + result
  }

  now = max(clock, last.changed_at)
  (last.namesakes(name).map(counselor => counselor.recovered_at(now)).max() else now) - now
}

fn calls(last: Shift, name: Str, clock: Int) -> List<Spell> {
  claim are_carried(result, last, name, clock)

  var found = List<Spell>()
  for counselor in last.namesakes(name) {
    found += recent(counselor.earlier_calls, setback(last, clock), clock)
    found += recent(counselor.spells, setback(last, clock), clock)
  }

  found
}

// The calls among these that can still count, moved back by `seconds`.
fn recent(spells: [Spell], seconds: Int, clock: Int) -> List<Spell> {
  claim every call: Spell {
    result.has(call)
      == (clock - call.period.to < 10800 and any was in spells { is_moved(was, call, seconds) })
  }

  claim weighed(result, clock) == weighed(spells, clock + seconds)

  var found = List<Spell>()
  for spell in spells {
    period = Period { from: spell.period.from - seconds, to: spell.period.to - seconds }
    if spell.kind is :call(_) and clock - period.to < memory {
      found.push(Spell { ..spell, period })
    }
  }

  found
}

// When their count toward a break began. It's none if that starts afresh.
fn working_since(last: Shift, name: Str, clock: Int) -> Int? {
  claim is_count_carried(result, last, name, clock)

  between = Spell { kind: :absent(:away), period: Period.until(last.changed_at, clock) }
  if breaks.is_rest(between) { return none }
  rested_at = try last.namesakes(name).map(counselor => breaks.rested_at(last, counselor)).min()
  rested_at - setback(last, clock)
}

// Whether they were away when the last shift ended, less than an hour ago. It goes by that shift's
// log, which may have been corrected since.
pub fn is_still_away(last: Shift, name: Str, clock: Int) -> Bool {
  claim result
    == (clock - last.changed_at < 3600 and any seat in 0..team_size {
      is_same_name(last.team[seat].name, name)
        and last.team[seat].was_away_until(last.changed_at)
        and not last.just_back.has(seat)
    })

  theirs = seats.filter(seat => is_same_name(last.team[seat].name, name))
  clock - last.changed_at < hour and theirs.any(seat => {
    last.team[seat].was_away_until(last.changed_at) and not last.just_back.has(seat)
  })
}

// If the clock has been put back, what's carried moves back with it, and so keeps its age.
fn setback(last: Shift, clock: Int) -> Int { max(0, last.changed_at - clock) }

// The card has just what the last shift had for that name.
pub spec fn has_arrived(card: Counselor, last: Shift, name: Str, clock: Int) -> Bool {
  away = Ongoing { activity: :absent(:away), since: clock }
  card.name == name
    and card.spells.is_empty()
    and card.ongoing == (if is_still_away(last, name, clock) { some(away) } else { none })
    and are_carried(card.earlier_calls, last, name, clock)
    and is_count_carried(card.working_since, last, name, clock)
    and is_recovery_carried(card.recovered_at(clock), last, name, clock)
    and every grant in card.grants { grant.call is none }
    // Later proofs need to know that matching these names didn't run out of memory.
    and every earlier in last.team { is_same_name(earlier.name, name) returns _ }
}

// It has what each name in the last shift brings, and nothing else.
pub spec fn are_all_carried(last_team: [Carried], last: Shift, clock: Int) -> Bool {
  last_team.size == last.team.size and every i, carried in last_team {
    carried.name == last.team[i].name and is_carried(carried, last, carried.name, clock)
  }
}

// A name is found just if the last shift had it, however it's typed.
pub proof fn found_is_theirs(last_team: [Carried], last: Shift, name: Str, clock: Int) {
  require are_all_carried(last_team, last, clock)
  claim (find(last_team, name) is none)
    == every counselor in last.team { not is_same_name(counselor.name, name) }
  claim if find(last_team, name) is some(carried) { is_carried(carried, last, name, clock) }
}

pub spec fn is_carried(carried: Carried, last: Shift, name: Str, clock: Int) -> Bool {
  is_recovery_carried(carried.recovered_at, last, name, clock)
    and are_carried(carried.calls, last, name, clock)
    and is_count_carried(carried.working_since, last, name, clock)
}

// Just as much recovery is left as the last shift had left for that name.
pub spec fn is_recovery_carried(until: Int, last: Shift, name: Str, clock: Int) -> Bool {
  end = until + max(0, last.changed_at - clock)
  is_enough = every counselor in last.team {
    if is_same_name(counselor.name, name) {
      every recovery in counselor.recoveries { recovery.to <= end }
    }
  }

  is_earned = until == clock or any counselor in last.team {
    is_same_name(counselor.name, name)
      and any recovery in counselor.recoveries { recovery.to == end }
  }

  until >= clock and is_enough and is_earned
}

// They're just the calls that the last shift knew of for that name, and that ended less than three
// hours ago, and they weigh no less than they did.
pub spec fn are_carried(carried: [Spell], last: Shift, name: Str, clock: Int) -> Bool {
  back = max(0, last.changed_at - clock)
  are_the_same = every call: Spell {
    carried.has(call)
      == (clock - call.period.to < 10800 and any counselor in last.team {
        is_same_name(counselor.name, name) and has_moved(counselor, call, back)
      })
  }

  are_the_same and every counselor in last.team {
    if is_same_name(counselor.name, name) {
      weighed(carried, clock)
        >= weighed(counselor.earlier_calls, clock + back) + weighed(counselor.spells, clock + back)
    }
  }
}

// Whether `call` is the call `was`, moved back by that many seconds.
spec fn is_moved(was: Spell, call: Spell, seconds: Int) -> Bool {
  was.kind is :call(_)
    and call.kind == was.kind
    and call.period.from == was.period.from - seconds
    and call.period.to == was.period.to - seconds
}

spec fn has_moved(counselor: Counselor, call: Spell, seconds: Int) -> Bool {
  is_earlier = any was in counselor.earlier_calls { is_moved(was, call, seconds) }
  is_earlier or any was in counselor.spells { is_moved(was, call, seconds) }
}

// The count toward a break keeps its age. It starts afresh for someone new, or after an hour.
pub spec fn is_count_carried(since: Int?, last: Shift, name: Str, clock: Int) -> Bool {
  stays_on = any counselor in last.team { is_same_name(counselor.name, name) }
  if not stays_on or clock - last.changed_at >= 3600 { return since is none }

  time = since else return false
  rested_at = time + max(0, last.changed_at - clock)
  is_earliest = every counselor in last.team {
    if is_same_name(counselor.name, name) { rested_at <= breaks.exact_rested_at(last, counselor) }
  }

  is_earliest and any counselor in last.team {
    is_same_name(counselor.name, name) and rested_at == breaks.exact_rested_at(last, counselor)
  }
}
