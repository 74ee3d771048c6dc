// What each tap writes down. coverage.stet is exact about what's stored, and these claims say that
// what's stored is what happened. Each follows a tap all the way through the board, and spells out
// its own numbers, so that it doesn't share a rule's mistake.
import ../claims/log { shift_end_is_logged }
import ../claims/replay { after }
import ./board { Board, Change }
import ./carry
import ./counselor { Counselor, Ongoing, protected_until_recovered }
import ./shift { Names, Seat, Shift, team_size }
import ./spelling { is_same_name }

// Correcting a name changes that, and nothing else in the shift, unless the last shift had the new
// name. Then they also get what that name brings, from now on.
pub proof fn name_is_stored(
  board: Board,
  shift: Shift,
  seat: Seat,
  wrong: Text,
  right: Text,
  clock: Int,
  changed: Shift,
  time: Int,
) {
  require board.shift == shift and board.takes(:rename(seat, wrong, right), clock)
  require after(board, :rename(seat, wrong, right), clock).shift == changed

  spec now = shift.now(clock)
  spec was = shift.team[seat]
  spec next = changed.team[seat]
  claim next.name == right and next.ongoing == was.ongoing and next.spells == was.spells
  claim match carry.find(shift.last_team, right) {
    none => next == Counselor { ..was, name: right } and changed.changed_at == shift.changed_at
    some(carried) => next.earlier_calls == carried.calls
      and next.working_since == carried.working_since
      and next.is_protected(time) == (was.is_protected(time) or now <= time < carried.recovered_at)
      and changed.changed_at == now
  }

  claim changed.started_at == shift.started_at and not changed.is_over
  claim every other in 0..team_size { other == seat or changed.team[other] == shift.team[other] }

  protected_until_recovered(next, now, time)
}

// What a shift knows of the one before stays as it was, until the next begins.
pub proof fn last_shift_is_kept(board: Board, shift: Shift, change: Change, clock: Int) {
  require board.shift == shift and change is not :start_shift(_)

  spec next = after(board, change, clock)
  claim next.postdated == board.postdated
  claim next.shift is some(changed)
    and changed.started_at == shift.started_at
    and changed.last_team == shift.last_team
}

// A new shift protects someone for just as long as the last had left for someone of their name.
pub proof fn recovery_is_carried(
  board: Board,
  names: Names,
  clock: Int,
  next: Shift,
  seat: Seat,
  time: Int,
) {
  require board.takes(:start_shift(names), clock)
  require after(board, :start_shift(names), clock).shift == next and time >= clock

  spec has_some_left = board.shift is some(last) and any earlier in last.team {
    is_same_name(earlier.name, names[seat]) and any recovery in earlier.recoveries {
      time - clock < recovery.to - max(clock, last.changed_at)
    }
  }

  claim next.team[seat].is_protected(time) == has_some_left

  if board.shift is some(last) {
    prove carry.has_arrived(next.team[seat], last, names[seat], clock)
  }

  protected_until_recovered(next.team[seat], clock, time)
}

// A new shift keeps what each name in the last one brings, for a card that's corrected to it later.
pub proof fn last_shift_is_stored(board: Board, names: Names, clock: Int, next: Shift) {
  require board.takes(:start_shift(names), clock)
  require after(board, :start_shift(names), clock).shift == next

  claim match board.shift {
    some(last) => carry.are_all_carried(next.last_team, last, clock)
    none => next.last_team.is_empty()
  }
}

// A new shift gives someone the recent calls, and the count toward a break, that the last had for
// someone of their name. Anyone else starts afresh.
pub proof fn work_is_carried(board: Board, names: Names, clock: Int, next: Shift, seat: Seat) {
  require board.takes(:start_shift(names), clock)
  require after(board, :start_shift(names), clock).shift == next

  spec calls = next.team[seat].earlier_calls
  spec since = next.team[seat].working_since
  spec stays_on = board.shift is some(last)
    and any earlier in last.team { is_same_name(earlier.name, names[seat]) }
  claim stays_on or (calls.is_empty() and since is none)
  claim if board.shift is some(last) {
    every earlier in last.team {
      if is_same_name(earlier.name, names[seat]) {
        carry.are_calls_carried(calls, last, earlier, clock)
          and carry.is_count_carried(since, last, earlier, clock)
      }
    }
  }
}

// Someone starts a shift away just if they were away when the last one ended, less than an hour
// before. Everyone else starts present.
pub proof fn absence_is_carried(
  board: Board,
  last: Shift,
  end: Int,
  names: Names,
  clock: Int,
  next: Shift,
  seat: Seat,
) {
  require board.shift == last and board.takes(:end_shift, end)
  require after(after(board, :end_shift, end), :start_shift(names), clock).shift == next

  spec was_away = any other in 0..team_size {
    is_same_name(last.team[other].name, names[seat])
      and last.team[other].ongoing?.activity is some(:absent(:away))
  }

  claim next.team[seat].ongoing
    == if was_away and clock - last.now(end) < 3600 {
      some(Ongoing { activity: :absent(:away), since: clock })
    } else {
      none
    }

  spec stopped = after(board, :end_shift, end)
  if stopped.shift is some(ended) {
    prove every other in 0..team_size {
      ended.team[other].name == last.team[other].name
        and (ended.team[other].was_away_until(ended.changed_at) and not ended.just_back.has(other))
          == last.team[other].is_away()
    } by {
      shift_end_is_logged(board, last, end, other)
    }

    shift_end_is_logged(board, last, end, seat)
    prove carry.has_arrived(next.team[seat], ended, names[seat], clock)
  }
}
