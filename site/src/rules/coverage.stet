// Finds the times when nobody could have answered the phone.
import ./counselor { Counselor }
import ./period { Period }
import ./shift { Shift }

spec fn is_uncovered(team: [Counselor], time: Int) -> Bool {
  every counselor in team { not counselor.is_available(time) }
}

// The uncovered periods from the start of the shift until `now`.
pub fn gaps(shift: Shift, now: Int) -> List<Period> {
  // A second is in a gap exactly if it's in the shift, and no counselor was available.
  claim every time: Int {
    result.any(gap => gap.has(time))
      == (shift.started_at <= time < now and is_uncovered(shift.team, time))
  }

  // The gaps are in order and never touch, so none is counted twice or split in two.
  claim every i in 1..result.size { result[i - 1].to < result[i].from }
  claim every gap in result { gap.from < gap.to }

  var found = List<Period>(), from = shift.started_at
  while from < now {
    to = next_team_change(shift.team, from, now)
    if not shift.team.any(counselor => counselor.is_available(from)) {
      add_gap(edit found, Period { from, to })
    }

    from = to
  }

  found
}

fn add_gap(edit found: List<Period>, gap: Period) {
  if found.last() is some(last) and last.to == gap.from {
    found[found.size - 1].to = gap.to
  } else {
    found.push(gap)
  }
}

// Nobody's availability changes between `from` and the result.
fn next_team_change(team: [Counselor], from: Int, limit: Int) -> Int {
  require from < limit
  claim from < result <= limit
  claim every counselor in team {
    every time in from..result { counselor.is_available(time) == counselor.is_available(from) }
  }

  var next = limit
  for counselor in team { next = next_change(counselor, from, next) }
  next
}

fn next_change(counselor: Counselor, from: Int, limit: Int) -> Int {
  require from < limit
  claim from < result <= limit
  claim every time in from..result { counselor.is_available(time) == counselor.is_available(from) }

  var next = limit
  if counselor.ongoing is some(ongoing) and from < ongoing.since { next = min(next, ongoing.since) }
  for spell in counselor.spells { next = next_edge(spell.period, from, next) }
  for recovery in counselor.recoveries { next = next_edge(recovery, from, next) }
  next
}

fn next_edge(period: Period, from: Int, limit: Int) -> Int {
  if from < period.from { return min(period.from, limit) }
  if from < period.to { min(period.to, limit) } else { limit }
}
