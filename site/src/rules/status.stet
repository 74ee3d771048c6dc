// What a counselor is doing now, as their card shows it.
import ./counselor { Absence, protected_until_recovered }
import ./shift { Seat, Shift }

pub type Status =
  | free(since: Int)
  | on_call(since: Int)
  | recovering(until: Int)
  | absent(absence: Absence, since: Int)

pub fn of(shift: Shift, seat: Seat, now: Int) -> Status {
  claim (result is :on_call(_)) == shift.team[seat].is_on_call()
  claim if now >= shift.changed_at { (result is :free(_)) == shift.team[seat].is_available(now) }

  counselor = shift.team[seat]
  if counselor.ongoing is some(ongoing) {
    return match ongoing.activity {
      :call => :on_call(ongoing.since)
      :absent(absence) => :absent(absence, ongoing.since)
    }
  }

  proof protected_until_recovered(counselor, shift.changed_at, now)
  recovered = counselor.recovered_at(now)
  if recovered > now { :recovering(recovered) } else { :free(free_since(shift, seat)) }
}

// When their latest call, absence or recovery ended.
pub fn free_since(shift: Shift, seat: Seat) -> Int {
  counselor = shift.team[seat]
  periods = counselor.spells.map(spell => spell.period) + counselor.recoveries
  periods.map(period => period.to).max() else shift.started_at
}
