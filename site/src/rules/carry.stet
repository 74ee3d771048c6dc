// What someone who stays on brings from the last shift into one that starts at `clock`.
import ./breaks
import ./counselor { Spell }
import ./debriefs
import ./period { Period }
import ./shift { Shift }
import ./strain

// An older call can't count for anything, so it's dropped, or the saved board would grow forever.
const memory = max(strain.fade_time, debriefs.hard_run)

// If the clock has been put back, what's carried moves back with it, and so keeps its age.
fn setback(last: Shift, clock: Int) -> Int { max(0, last.changed_at - clock) }

pub fn calls(last: Shift, name: Str, clock: Int) -> List<Spell> {
  last.namesakes(name)
    .flat_map(counselor => counselor.earlier_calls + counselor.calls())
    .map(call => moved_back(call, setback(last, clock)))
    .filter(call => clock - call.period.to < memory)
}

fn moved_back(call: Spell, seconds: Int) -> Spell {
  Spell {
    ..call,
    period: Period { from: call.period.from - seconds, to: call.period.to - seconds },
  }
}

// When their count toward a break began. It's none if that starts afresh.
pub fn working_since(last: Shift, name: Str, clock: Int) -> Int? {
  between = Spell { kind: :absent(:away), period: Period.until(last.changed_at, clock) }
  if breaks.is_rest(between) { return none }
  rested_at = try last.namesakes(name).map(counselor => breaks.rested_at(last, counselor)).min()
  rested_at - setback(last, clock)
}
