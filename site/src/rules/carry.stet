// Staying on: what someone brings from the last shift into one that starts at `clock`.
import json { Json }
import ./breaks
import ./counselor { Counselor, Ongoing, Spell }
import ./debriefs
import ./period { Period, hour }
import ./shift { Seat, Shift }
import ./spelling { is_same_name }
import ./strain { weighed }

// An older call can't count for anything, so it's dropped, or the saved board would grow forever.
const memory = max(strain.fade_time, debriefs.hard_run)

// What one name brings, in the new shift's times. A card gets it whenever it takes that name, as
// the shift starts or by a correction.
//
// Being away is left out, since only `arrive` may pass that on. By the time a name is corrected,
// the card may be on a call, and a correction never changes what someone is doing.
pub data Carried { name: Text, recovered_at: Int, calls: List<Spell>, working_since: Int? }
Carried is Json

// `earlier` is one of the last shift's cards.
pub fn of(last: Shift, earlier: Counselor, clock: Int) -> Carried {
  claim is_carried(result, last, earlier, clock)

  // If the clock has been put back behind the last tap, every time moves back with it. So calls
  // keep their age, and recovery that they've already had doesn't come round again.
  setback = max(0, last.changed_at - clock)
  between = Spell { kind: :absent(:away), period: Period.until(last.changed_at, clock) }
  Carried {
    name: earlier.name,
    recovered_at: earlier.recovered_at(clock + setback) - setback,
    calls: recent(earlier.earlier_calls, setback, clock) + recent(earlier.spells, setback, clock),
    working_since: if breaks.is_rest(between) {
      none
    } else {
      breaks.rested_at(last, earlier) - setback
    },
  }
}

// The calls among these that can still count, moved back by `seconds`.
fn recent(spells: [Spell], seconds: Int, clock: Int) -> List<Spell> {
  claim every call: Spell {
    result.has(call)
      == (clock - call.period.to < 10800 and any was in spells { is_moved(was, call, seconds) })
  }

  claim weighed(result, clock) == weighed(spells, clock + seconds)

  var found = List<Spell>()
  for spell in spells {
    period = Period { from: spell.period.from - seconds, to: spell.period.to - seconds }
    if spell.kind is :call(_) and clock - period.to < memory {
      found.push(Spell { ..spell, period })
    }
  }

  found
}

// The card that a name starts the new shift with. `last_team` has what each of `last`'s seats
// brings.
pub fn arrive(last: Shift, last_team: [Carried], name: Str, clock: Int) -> Counselor {
  proved require are_all_carried(last_team, last, clock)
  claim has_arrived(result, last, name, clock)
  claim has_recovery(result, last_team, clock) and result.recovers_in_one_stretch(clock)

  var counselor = Counselor { name }
  seat = last.seat_of(name) else return counselor
  last_team[seat].give_to(edit counselor, clock)
  if is_still_away(last, seat, clock) {
    counselor.ongoing = Ongoing { activity: :absent(:away), since: clock }
  }

  counselor
}

// Whether they were away when the last shift ended, less than an hour ago. It goes by that shift's
// log, which may have been corrected since.
pub fn is_still_away(last: Shift, seat: Seat, clock: Int) -> Bool {
  claim result
    == (clock - last.changed_at < 3600
      and last.team[seat].was_away_until(last.changed_at)
      and not last.just_back.has(seat))

  was_away = last.team[seat].was_away_until(last.changed_at) and not last.just_back.has(seat)
  was_away and clock - last.changed_at < hour
}

// They lose no recovery that they have. The rest replaces whatever the card brought into the shift.
pub fn Carried.give_to(self, edit counselor: Counselor, now: Int) {
  counselor.protect(now, @recovered_at)
  counselor.earlier_calls = @calls
  counselor.working_since = @working_since
}

// What a name brings to a card that's corrected to it, once the last shift itself has gone.
pub fn find(last_team: [Carried], name: Str) -> read Carried? {
  last_team.first_where(carried => is_same_name(carried.name, name))
}

// Whether they have all the recovery that their name still brings.
pub fn has_recovery(counselor: Counselor, last_team: [Carried], now: Int) -> Bool {
  // Reading a saved shift calls this.
  claim never panics
  claim terminates

  carried = find(last_team, counselor.name) else return true
  carried.recovered_at <= now or counselor.recoveries.any(it => it.to >= carried.recovered_at)
}

// The rest is only for the claims, and spells out its own numbers and its own setback.

// A new name starts afresh, and any other has just what the last shift had for it.
pub spec fn has_arrived(card: Counselor, last: Shift, name: Str, clock: Int) -> Bool {
  card.name == name
    and card.spells.is_empty()
    and every grant in card.grants { grant.call is none }
    and match last.seat_of(name) {
      some(seat) => has_stayed_on(card, last, seat, clock)
      none => card == Counselor { name: card.name }
    }
}

spec fn has_stayed_on(card: Counselor, last: Shift, seat: Seat, clock: Int) -> Bool {
  away = Ongoing { activity: :absent(:away), since: clock }
  card.ongoing == (if is_still_away(last, seat, clock) { some(away) } else { none })
    and is_recovery_carried(card.recovered_at(clock), last, last.team[seat], clock)
    and are_calls_carried(card.earlier_calls, last, last.team[seat], clock)
    and is_count_carried(card.working_since, last, last.team[seat], clock)
}

// It has what each card in the last shift brings, and nothing else.
pub spec fn are_all_carried(last_team: [Carried], last: Shift, clock: Int) -> Bool {
  last_team.size == last.team.size
    and every i, carried in last_team { is_carried(carried, last, last.team[i], clock) }
}

pub spec fn is_carried(carried: Carried, last: Shift, earlier: Counselor, clock: Int) -> Bool {
  carried.name == earlier.name
    and is_recovery_carried(carried.recovered_at, last, earlier, clock)
    and are_calls_carried(carried.calls, last, earlier, clock)
    and is_count_carried(carried.working_since, last, earlier, clock)
}

// Just as much recovery is left as they had left.
spec fn is_recovery_carried(until: Int, last: Shift, earlier: Counselor, clock: Int) -> Bool {
  end = until + max(0, last.changed_at - clock)
  is_enough = every recovery in earlier.recoveries { recovery.to <= end }
  is_earned = until == clock or any recovery in earlier.recoveries { recovery.to == end }
  until >= clock and is_enough and is_earned
}

// They're just the calls that the last shift knew of, and that ended less than three hours ago, and
// they weigh no less than they did.
pub spec fn are_calls_carried(calls: [Spell], last: Shift, earlier: Counselor, clock: Int) -> Bool {
  back = max(0, last.changed_at - clock)
  are_the_same = every call: Spell {
    calls.has(call) == (clock - call.period.to < 10800 and has_moved(earlier, call, back))
  }

  are_the_same
    and weighed(calls, clock)
      >= weighed(earlier.earlier_calls, clock + back) + weighed(earlier.spells, clock + back)
}

spec fn has_moved(counselor: Counselor, call: Spell, seconds: Int) -> Bool {
  is_earlier = any was in counselor.earlier_calls { is_moved(was, call, seconds) }
  is_earlier or any was in counselor.spells { is_moved(was, call, seconds) }
}

// Whether `call` is the call `was`, moved back by that many seconds.
spec fn is_moved(was: Spell, call: Spell, seconds: Int) -> Bool {
  was.kind is :call(_)
    and call.kind == was.kind
    and call.period.from == was.period.from - seconds
    and call.period.to == was.period.to - seconds
}

// The count toward a break keeps its age, but starts afresh after an hour.
pub spec fn is_count_carried(since: Int?, last: Shift, earlier: Counselor, clock: Int) -> Bool {
  if clock - last.changed_at >= 3600 { return since is none }
  since is some(time)
    and time + max(0, last.changed_at - clock) == breaks.exact_rested_at(last, earlier)
}

// A name is found just if the last shift had it, however it's typed.
pub proof fn found_is_theirs(last_team: [Carried], last: Shift, name: Str, clock: Int) {
  require are_all_carried(last_team, last, clock)
  claim (find(last_team, name) is none)
    == every earlier in last.team { not is_same_name(earlier.name, name) }
  claim if find(last_team, name) is some(carried) {
    every earlier in last.team {
      if is_same_name(earlier.name, name) { is_carried(carried, last, earlier, clock) }
    }
  }
}
