// Decides who should answer the next call.
import ./debriefs { Debrief }
import ./shift { Seat, Shift, seats, team_size }
import ./spelling { is_same_name }
import ./status
import ./strain

// Everyone who could take the next call, with the best choice first.
pub fn order(shift: Shift, owed: [Debrief], now: Int) -> List<Seat> {
  // Nobody in it is on a call or in protected recovery, whatever the clock says.
  claim every seat in result { shift.team[seat].ongoing is none }
  claim every seat in result {
    every recovery in shift.team[seat].recoveries { recovery.to <= now }
  }

  claim every seat in result { shift.team[seat].is_available(now) }

  // Nobody who's free is left out.
  claim every seat in 0..team_size { result.has(seat) == shift.team[seat].is_free(now) }
  claim every i in 1..result.size {
    rank(shift, owed, result[i - 1], now) <= rank(shift, owed, result[i], now)
  }

  claim every later in 0..result.size {
    every earlier in 0..later {
      if wants_support(shift, owed, result[earlier]) { wants_support(shift, owed, result[later]) }
    }
  }

  seats
    .filter(seat => shift.team[seat].is_free(now))
    .sorted_by(seat => rank(shift, owed, seat, now))
}

// Whoever is waiting for support goes last. Otherwise the least strained is first, and then whoever
// has been free the longest.
fn rank(shift: Shift, owed: [Debrief], seat: Seat, now: Int) -> (Bool, Int, Int) {
  (wants_support(shift, owed, seat), strain.of(shift, seat, now), status.free_since(shift, seat))
}

// Whether they've asked for support, in this shift or any other, and haven't had it yet.
pub fn wants_support(shift: Shift, owed: [Debrief], seat: Seat) -> Bool {
  owed.any(it => it.reason == :asked and is_same_name(it.name, shift.team[seat].name))
}
