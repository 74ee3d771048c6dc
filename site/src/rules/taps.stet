// What each tap writes down. coverage.stet is exact about what's stored, and these claims say that
// what's stored is what happened. Each follows a tap all the way through the board, and spells out
// its own numbers, so that it doesn't share a rule's mistake.
import ../claims/log { shift_end_is_logged }
import ../claims/replay { after }
import ./board { Board, Change }
import ./carry
import ./counselor { Counselor, Ongoing, Spell, protected_until_recovered }
import ./debriefs { Debrief, Reason }
import ./entry { Entry }
import ./period { Period }
import ./shift { Names, Seat, Shift, team_size }
import ./spelling { is_same_name }

// Correcting a name changes that, and nothing else in the shift, unless the last shift had the new
// name. Then they also get what that name brings, from now on.
pub proof fn name_is_stored(
  board: Board,
  shift: Shift,
  seat: Seat,
  wrong: Text,
  right: Text,
  clock: Int,
  changed: Shift,
  time: Int,
) {
  require board.shift == shift and board.takes(:rename(seat, wrong, right), clock)
  require after(board, :rename(seat, wrong, right), clock).shift == changed

  spec now = shift.now(clock)
  spec was = shift.team[seat]
  spec next = changed.team[seat]
  claim next.name == right and next.ongoing == was.ongoing and next.spells == was.spells
  claim match carry.find(shift.last_team, right) {
    none => next == Counselor { ..was, name: right } and changed.changed_at == shift.changed_at
    some(carried) => next.earlier_calls == carried.calls
      and next.working_since == carried.working_since
      and next.is_protected(time) == (was.is_protected(time) or now <= time < carried.recovered_at)
      and changed.changed_at == now
  }

  claim changed.started_at == shift.started_at and not changed.is_over
  claim every other in 0..team_size { other == seat or changed.team[other] == shift.team[other] }

  protected_until_recovered(next, now, time)
}

// What a shift knows of the one before stays as it was, until the next begins.
pub proof fn last_shift_is_kept(board: Board, shift: Shift, change: Change, clock: Int) {
  require board.shift == shift and change is not :start_shift(_)

  spec next = after(board, change, clock)
  claim next.postdated == board.postdated
  claim next.shift is some(changed)
    and changed.started_at == shift.started_at
    and changed.last_team == shift.last_team
}

// A new shift protects someone for just as long as the last had left for someone of their name.
pub proof fn recovery_is_carried(
  board: Board,
  names: Names,
  clock: Int,
  next: Shift,
  seat: Seat,
  time: Int,
) {
  require board.takes(:start_shift(names), clock)
  require after(board, :start_shift(names), clock).shift == next and time >= clock

  spec has_some_left = board.shift is some(last) and any earlier in last.team {
    is_same_name(earlier.name, names[seat]) and any recovery in earlier.recoveries {
      time - clock < recovery.to - max(clock, last.changed_at)
    }
  }

  claim next.team[seat].is_protected(time) == has_some_left

  if board.shift is some(last) {
    prove carry.has_arrived(next.team[seat], last, names[seat], clock)
  }

  protected_until_recovered(next.team[seat], clock, time)
}

// A new shift keeps what each name in the last one brings, for a card that's corrected to it later.
pub proof fn last_shift_is_stored(board: Board, names: Names, clock: Int, next: Shift) {
  require board.takes(:start_shift(names), clock)
  require after(board, :start_shift(names), clock).shift == next

  claim match board.shift {
    some(last) => carry.are_all_carried(next.last_team, last, clock)
    none => next.last_team.is_empty()
  }
}

// A new shift gives someone the recent calls, and the count toward a break, that the last had for
// someone of their name. Anyone else starts afresh.
pub proof fn work_is_carried(board: Board, names: Names, clock: Int, next: Shift, seat: Seat) {
  require board.takes(:start_shift(names), clock)
  require after(board, :start_shift(names), clock).shift == next

  spec calls = next.team[seat].earlier_calls
  spec since = next.team[seat].working_since
  spec stays_on = board.shift is some(last)
    and any earlier in last.team { is_same_name(earlier.name, names[seat]) }
  claim stays_on or (calls.is_empty() and since is none)
  claim if board.shift is some(last) {
    every earlier in last.team {
      if is_same_name(earlier.name, names[seat]) {
        carry.are_calls_carried(calls, last, earlier, clock)
          and carry.is_count_carried(since, last, earlier, clock)
      }
    }
  }
}

// Someone starts a shift away just if they were away when the last one ended, less than an hour
// before. Everyone else starts present.
pub proof fn absence_is_carried(
  board: Board,
  last: Shift,
  end: Int,
  names: Names,
  clock: Int,
  next: Shift,
  seat: Seat,
) {
  require board.shift == last and board.takes(:end_shift, end)
  require after(after(board, :end_shift, end), :start_shift(names), clock).shift == next

  spec was_away = any other in 0..team_size {
    is_same_name(last.team[other].name, names[seat])
      and last.team[other].ongoing?.activity is some(:absent(:away))
  }

  claim next.team[seat].ongoing
    == if was_away and clock - last.now(end) < 3600 {
      some(Ongoing { activity: :absent(:away), since: clock })
    } else {
      none
    }

  spec stopped = after(board, :end_shift, end)
  if stopped.shift is some(ended) {
    prove every other in 0..team_size {
      ended.team[other].name == last.team[other].name
        and (ended.team[other].was_away_until(ended.changed_at) and not ended.just_back.has(other))
          == last.team[other].is_away()
    } by {
      shift_end_is_logged(board, last, end, other)
    }

    shift_end_is_logged(board, last, end, seat)
    prove carry.has_arrived(next.team[seat], ended, names[seat], clock)
  }
}

spec fn is_hard(spell: Spell) -> Bool { spell.kind is :call(:heavy | :harrowing) }

pub spec fn are_a_pair(a: Spell, b: Spell) -> Bool {
  is_hard(a)
    and is_hard(b)
    and a.period.from - b.period.to <= 5400
    and b.period.from - a.period.to <= 5400
}

spec fn is_new_pair(wrong: Spell?, right: Spell, other: Spell) -> Bool {
  are_a_pair(right, other) and not (wrong is some(was) and are_a_pair(was, other))
}

// Whether `right` is close to a hard call, of this shift or an earlier one, that `wrong` wasn't.
spec fn has_new_pair(wrong: Spell?, right: Spell, counselor: Counselor) -> Bool {
  is_earlier = any other in counselor.earlier_calls { is_new_pair(wrong, right, other) }
  is_earlier or any other in counselor.spells { is_new_pair(wrong, right, other) }
}

spec fn is_harrowing(spell: Spell?) -> Bool { spell?.kind is some(:call(:harrowing)) }

// Whether a call began in recovery, other than what only the call `own` earned.
spec fn is_in_recovery(spell: Spell?, counselor: Counselor, own: Spell?) -> Bool {
  some(Spell { kind: :call(_), period }) = spell else return false
  is_own = any grant in counselor.grants { grant.period.has(period.from) and grant.call == own }
  is_other = any grant in counselor.grants { grant.period.has(period.from) and grant.call != own }
  counselor.is_protected(period.from) and (own is none or is_other or not is_own)
}

// The reason and the time of the debrief that an entry calls for, if it does.
spec fn cause(counselor: Counselor, entry: Entry, now: Int) -> (Reason, Int)? {
  match entry {
    :ask_for_support => (:asked, now)
    :start(:call) if counselor.is_protected(now) => (:recovery_broken, now)
    :end_call(:harrowing) => (:harrowing_call, (try counselor.ongoing).since)
    :end_call(:heavy) => {
      since = (try counselor.ongoing).since
      call = Spell { kind: :call(:heavy), period: Period.until(since, now) }
      if has_new_pair(none, call, counselor) { (:hard_calls, since) } else { none }
    }
    :correct(wrong, some(right)) => {
      at = right.period.from
      if is_harrowing(right) and not is_harrowing(wrong) { return (:harrowing_call, at) }
      if has_new_pair(wrong, right, counselor) { return (:hard_calls, at) }
      if is_in_recovery(right, counselor, wrong) and not is_in_recovery(wrong, counselor, wrong) {
        return (:recovery_broken, at)
      }

      none
    }
    else => none
  }
}

// An entry lists the debrief that it calls for, and no other.
pub proof fn debrief_is_stored(
  board: Board,
  shift: Shift,
  seat: Seat,
  entry: Entry,
  clock: Int,
  debrief: Debrief,
) {
  require board.shift == shift and board.takes(:enter(seat, entry), clock)

  spec counselor = shift.team[seat]
  spec is_called_for = debrief.name == counselor.name
    and cause(counselor, entry, shift.now(clock)) == some((debrief.reason, debrief.at))
  claim after(board, :enter(seat, entry), clock).debriefs.owed.has(debrief)
    == (board.debriefs.owed.has(debrief) or is_called_for)

  cause_is_called_for(counselor, entry, shift.now(clock), debrief)
}

// This is apart from the board, whose own claims would only slow the search.
proof fn cause_is_called_for(counselor: Counselor, entry: Entry, now: Int, debrief: Debrief) {
  claim if debriefs.called_for(counselor, entry, now) returns found {
    (found == debrief)
      == (debrief.name == counselor.name
        and cause(counselor, entry, now) == some((debrief.reason, debrief.at)))
  }
}
