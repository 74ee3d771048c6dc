// Adds up each counselor's night for the handover.
import fields
import ./counselor { Absence, Counselor }
import ./period { Period }
import ./shift { Shift }
import ./strain

// Calls, breaks and debriefs count once they've ended. Times are in seconds.
pub data Load {
  name: Text,
  calls: Int,
  hard_calls: Int,
  call_time: Int,
  recovery_time: Int,
  break_time: Int,
  debrief_time: Int,
  points: Int,
}

pub Load is fields.Fields

pub fn of(shift: Shift, now: Int) -> List<Load> {
  shift.team.map(counselor => {
    calls = counselor.calls()
    Load {
      name: counselor.name,
      calls: calls.size,
      hard_calls: calls.count(call => call.is_hard_call()),
      call_time: calls.sum(call => call.period.length()),
      recovery_time: recovery_had(counselor, shift.so_far(now)),
      break_time: time_in(counselor, :on_break),
      debrief_time: time_in(counselor, :debrief),
      points: strain.load(counselor),
    }
  })
}

fn time_in(counselor: Counselor, absence: Absence) -> Int {
  spells = counselor.spells.filter(spell => spell.kind == :absent(absence))
  spells.sum(spell => spell.period.length())
}

// This leaves out recovery that's still to come, and any that a call broke into.
fn recovery_had(counselor: Counselor, so_far: Period) -> Int {
  var calls = counselor.calls().map(call => call.period)
  if counselor.ongoing is some(ongoing) and ongoing.activity == :call {
    calls.push(Period.until(ongoing.since, so_far.to))
  }

  counselor.recoveries.sum(recovery => {
    recovery.shared_with(so_far) - calls.sum(call => recovery.shared_with(call))
  })
}
