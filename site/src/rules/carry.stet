// What someone who stays on brings from the last shift into one that starts at `clock`.
import json { Json }
import ./breaks
import ./counselor { Counselor, Spell }
import ./debriefs
import ./period { Period, hour }
import ./shift { Shift, is_same_name }
import ./strain { weighed }

// An older call can't count for anything, so it's dropped, or the saved board would grow forever.
const memory = max(strain.fade_time, debriefs.hard_run)

// What one name brings, in the new shift's times.
pub data Carried { name: Text, recovered_at: Int, calls: List<Spell>, working_since: Int? }
Carried is Json

pub fn of(last: Shift, name: Str, clock: Int) -> Carried {
  Carried {
    name,
    recovered_at: clock + recovery_left(last, name, clock),
    calls: calls(last, name, clock),
    working_since: working_since(last, name, clock),
  }
}

pub fn find(last_team: [Carried], name: Str) -> read Carried? {
  last_team.first_where(carried => is_same_name(carried.name, name))
}

// They lose no recovery that they have. The rest replaces whatever the card brought into the shift.
pub fn Carried.give_to(self, edit counselor: Counselor, now: Int) {
  counselor.protect(now, @recovered_at)
  counselor.earlier_calls = @calls
  counselor.working_since = @working_since
}

// The seconds of recovery that someone of this name has left. If the clock has been put back, they
// count from the last tap, so that recovery that they've already had doesn't come round again.
fn recovery_left(last: Shift, name: Str, clock: Int) -> Int {
  spec from = max(clock, last.changed_at)
  claim every counselor in last.team {
    if is_same_name(counselor.name, name) { counselor.recovered_at(from) <= from + result }
  }

  claim result == 0 or any counselor in last.team {
    is_same_name(counselor.name, name) and counselor.recovered_at(from) == from + result
  }

  now = max(clock, last.changed_at)
  (last.namesakes(name).map(counselor => counselor.recovered_at(now)).max() else now) - now
}

fn calls(last: Shift, name: Str, clock: Int) -> List<Spell> {
  claim are_carried(result, last, name, clock)

  var found = List<Spell>()
  for counselor in last.namesakes(name) {
    found += recent(counselor.earlier_calls, setback(last, clock), clock)
    found += recent(counselor.spells, setback(last, clock), clock)
  }

  found
}

// The calls among these that can still count, moved back by `seconds`.
fn recent(spells: [Spell], seconds: Int, clock: Int) -> List<Spell> {
  claim every call: Spell {
    result.has(call)
      == (clock - call.period.to < 10800 and any was in spells { is_moved(was, call, seconds) })
  }

  claim weighed(result, clock) == weighed(spells, clock + seconds)

  var found = List<Spell>()
  for spell in spells {
    period = Period { from: spell.period.from - seconds, to: spell.period.to - seconds }
    if spell.kind is :call(_) and clock - period.to < memory {
      found.push(Spell { ..spell, period })
    }
  }

  found
}

// When their count toward a break began. It's none if that starts afresh.
fn working_since(last: Shift, name: Str, clock: Int) -> Int? {
  claim is_count_carried(result, last, name, clock)

  between = Spell { kind: :absent(:away), period: Period.until(last.changed_at, clock) }
  if breaks.is_rest(between) { return none }
  rested_at = try last.namesakes(name).map(counselor => breaks.rested_at(last, counselor)).min()
  rested_at - setback(last, clock)
}

// Whether they were away when the last shift ended, less than an hour ago. It goes by that shift's
// log, which may have been corrected since.
pub fn is_still_away(last: Shift, name: Str, clock: Int) -> Bool {
  seat = last.seat_of(name) else return false
  last.team[seat].was_away_until(last.changed_at)
    and not last.just_back.has(seat)
    and clock - last.changed_at < hour
}

// If the clock has been put back, what's carried moves back with it, and so keeps its age.
fn setback(last: Shift, clock: Int) -> Int { max(0, last.changed_at - clock) }

// They're just the calls that the last shift knew of for that name, and that ended less than three
// hours ago, and they weigh no less than they did.
pub spec fn are_carried(carried: [Spell], last: Shift, name: Str, clock: Int) -> Bool {
  back = max(0, last.changed_at - clock)
  are_the_same = every call: Spell {
    carried.has(call)
      == (clock - call.period.to < 10800 and any counselor in last.team {
        is_same_name(counselor.name, name) and has_moved(counselor, call, back)
      })
  }

  are_the_same and every counselor in last.team {
    if is_same_name(counselor.name, name) {
      weighed(carried, clock)
        >= weighed(counselor.earlier_calls, clock + back) + weighed(counselor.spells, clock + back)
    }
  }
}

// Whether `call` is the call `was`, moved back by that many seconds.
spec fn is_moved(was: Spell, call: Spell, seconds: Int) -> Bool {
  was.kind is :call(_)
    and call.kind == was.kind
    and call.period.from == was.period.from - seconds
    and call.period.to == was.period.to - seconds
}

spec fn has_moved(counselor: Counselor, call: Spell, seconds: Int) -> Bool {
  is_earlier = any was in counselor.earlier_calls { is_moved(was, call, seconds) }
  is_earlier or any was in counselor.spells { is_moved(was, call, seconds) }
}

// The count toward a break keeps its age. It starts afresh for someone new, or after an hour.
pub spec fn is_count_carried(since: Int?, last: Shift, name: Str, clock: Int) -> Bool {
  stays_on = any counselor in last.team { is_same_name(counselor.name, name) }
  if not stays_on or clock - last.changed_at >= 3600 { return since is none }

  time = since else return false
  rested_at = time + max(0, last.changed_at - clock)
  is_earliest = every counselor in last.team {
    if is_same_name(counselor.name, name) { rested_at <= breaks.exact_rested_at(last, counselor) }
  }

  is_earliest and any counselor in last.team {
    is_same_name(counselor.name, name) and rested_at == breaks.exact_rested_at(last, counselor)
  }
}
