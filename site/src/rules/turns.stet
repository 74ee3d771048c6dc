// Decides who should answer the next call.
import ./debriefs { Debrief, is_waiting }
import ./shift { Seat, Shift, seats, team_size }
import ./status
import ./strain

// Everyone who could take the next call, with the best choice first.
pub fn order(shift: Shift, owed: [Debrief], now: Int) -> List<Seat> {
  // Nobody in it is on a call or in protected recovery, whatever the clock says.
  claim every seat in result { shift.team[seat].ongoing is none }
  claim every seat in result {
    every recovery in shift.team[seat].recoveries { recovery.to <= now }
  }

  claim every seat in result { shift.team[seat].is_available(now) }

  // Nobody who's free is left out.
  claim every seat in 0..team_size { result.has(seat) == shift.team[seat].is_free(now) }
  claim every i in 1..result.size {
    rank(shift, owed, result[i - 1], now) <= rank(shift, owed, result[i], now)
  }

  claim every later in 0..result.size {
    every earlier in 0..later {
      if is_waiting(owed, shift.team[result[earlier]].name) {
        is_waiting(owed, shift.team[result[later]].name)
      }
    }
  }

  seats
    .filter(seat => shift.team[seat].is_free(now))
    .sorted_by(seat => rank(shift, owed, seat, now))
}

// Whoever is waiting for support goes last. Otherwise the least strained is first, and then whoever
// has been free the longest.
fn rank(shift: Shift, owed: [Debrief], seat: Seat, now: Int) -> (Bool, Int, Int) {
  goes_last = is_waiting(owed, shift.team[seat].name)
  (goes_last, strain.of(shift, seat, now), status.free_since(shift, seat))
}
