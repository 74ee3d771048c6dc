// One night, with its four counselors.
import json { Json }
import unicode
import ./carry
import ./counselor { Counselor }
import ./entry { Entry, Refusal, end_absence, enter, fits }
import ./period { Period }

pub const team_size = 4
pub const longest_name = 24

// A counselor's place on the board.
pub type Seat = Int where 0 <= it < team_size

pub const seats: List<Seat> = [0, 1, 2, 3]

// Debriefs are owed by name, so two people can't share one.
pub type Names = List<Text> where it.size == team_size and are_all_different(it)
pub type Team = List<Counselor> where it.size == team_size

pub type Shift {
  pub readonly team: Team,
  pub readonly started_at: Int,
  pub readonly changed_at: Int,
  pub readonly is_over: Bool = false,
}
  // These are also tested whenever a saved shift is read.
  claim @started_at <= @changed_at
  claim are_all_different(@team.map(counselor => counselor.name))
  claim every counselor in @team { counselor.does_one_thing_at_a_time() }
  claim every counselor in @team { counselor.is_recorded_within(@started_at, @changed_at) }
  claim every counselor in @team { counselor.recovers_in_one_stretch(@changed_at) }
  claim if @is_over {
    every counselor in @team { counselor.ongoing is none }
  }

pub Shift is Json

pub fn Shift.new(names: Names, now: Int) -> Shift {
  Shift { team: names.map(name => Counselor { name }), started_at: now, changed_at: now }
}

// Someone who stays on from the last shift keeps the recovery that they have left.
pub fn Shift.carry_recovery(edit self, last: Shift) {
  claim identical(self, Shift { ..old self, team: @team })
  claim every seat in 0..team_size {
    @team[seat] == Counselor {
      ..old @team[seat],
      recoveries: @team[seat].recoveries,
      grants: @team[seat].grants,
    }
  }

  claim every seat in 0..team_size {
    @team[seat].recovered_at(@started_at) == max(
      old @team[seat].recovered_at(@started_at),
      @started_at + last.recovery_left(@team[seat].name, @started_at),
    )
  }

  claim every seat in 0..team_size {
    every grant in @team[seat].grants { grant.call is none or (old @team[seat].grants).has(grant) }
  }

  // So no recovery of theirs is cut short.
  claim every seat in 0..team_size {
    every earlier in last.team {
      if is_same_name(earlier.name, @team[seat].name) {
        every recovery in earlier.recoveries {
          recovery.to - max(@started_at, last.changed_at)
            <= @team[seat].recovered_at(@started_at) - @started_at
        }
      }
    }
  }

  for edit counselor in @team {
    counselor.protect(@started_at, @started_at + last.recovery_left(counselor.name, @started_at))
  }
}

// The seconds of recovery that someone of this name has left. If the clock has been put back, they
// count from the last tap, so that recovery that they've already had doesn't come round again.
fn Shift.recovery_left(self, name: Str, clock: Int) -> Int {
  spec from = max(clock, @changed_at)
  claim every counselor in @team {
    if is_same_name(counselor.name, name) { counselor.recovered_at(from) <= from + result }
  }

  claim result == 0 or any counselor in @team {
    is_same_name(counselor.name, name) and counselor.recovered_at(from) == from + result
  }

  now = max(clock, @changed_at)
  (@namesakes(name).map(counselor => counselor.recovered_at(now)).max() else now) - now
}

// Someone who stays on also keeps their recent calls, and their count toward a break.
pub fn Shift.carry_work(edit self, last: Shift) {
  claim identical(self, Shift { ..old self, team: @team })
  claim every seat in 0..team_size {
    @team[seat] == Counselor {
      ..old @team[seat],
      earlier_calls: @team[seat].earlier_calls,
      working_since: @team[seat].working_since,
    }
  }

  claim every counselor in @team {
    carry.are_carried(counselor.earlier_calls, last, counselor.name, @started_at)
      and carry.is_count_carried(counselor.working_since, last, counselor.name, @started_at)
  }

  for edit counselor in @team {
    counselor.earlier_calls = carry.calls(last, counselor.name, @started_at)
    counselor.working_since = carry.working_since(last, counselor.name, @started_at)
  }
}

pub fn Shift.namesakes(self, name: Str) -> List<Counselor> {
  @team.filter(counselor => is_same_name(counselor.name, name))
}

pub fn Shift.seat_of(self, name: Str) -> Seat? {
  seats.first_where(seat => is_same_name(@team[seat].name, name))
}

pub fn is_same_name(a: Str, b: Str) -> Bool {
  claim if a == b { result }

  unicode.name_key(a) == unicode.name_key(b)
}

fn are_all_different(names: [Text]) -> Bool {
  claim result == every later in 0..names.size {
    every earlier in 0..later { not is_same_name(names[earlier], names[later]) }
  }

  // Reading a saved shift calls this.
  claim never panics
  claim terminates

  for i, name in names {
    if names[..i].any(earlier => is_same_name(earlier, name)) { return false }
  }

  true
}

// The shift's own time. It stops when the shift ends, and it never goes back past something that's
// recorded, even if the device's clock does.
pub fn Shift.now(self, clock: Int) -> Int {
  claim if @is_over or clock < @changed_at { result == @changed_at } else { result == clock }

  if @is_over { @changed_at } else { max(clock, @changed_at) }
}

pub fn Shift.is_debriefing(self) -> Bool { @team.any(counselor => counselor.is_in_debrief()) }

pub fn Shift.so_far(self, now: Int) -> Period { Period.until(@started_at, now) }

// A correction has to be within the shift so far, and anything else needs the shift to be running.
pub spec fn Shift.takes(self, seat: Seat, entry: Entry, now: Int) -> Bool {
  fits(@team[seat], entry) and match entry {
    :correct(_, some(spell)) => @started_at <= spell.period.from and spell.period.to <= now
    :correct(_, none) => true
    else => not @is_over
  }
}

pub fn Shift.enter(edit self, seat: Seat, entry: Entry, clock: Int) {
  claim succeeds == (old self).takes(seat, entry, old @now(clock))
  claim if fails { identical(self, old self) }
  claim every other in 0..team_size { other == seat or @team[other] == old @team[other] }

  now = @now(clock)
  if @is_over and entry is not :correct(_, _) { fail Refusal.no_shift }
  if entry is :correct(_, some(spell)) {
    if spell.period.from < @started_at or spell.period.to > now { fail Refusal.outside_shift }
  }

  enter(edit @team[seat], entry, now)
  @changed_at = now
}

pub spec fn Shift.takes_name(self, seat: Seat, wrong: Str, right: Str) -> Bool {
  not @is_over
    and @team[seat].name == wrong
    and not right.is_empty()
    and right.char_count() <= 24
    and every other in 0..team_size { other == seat or not is_same_name(@team[other].name, right) }
}

// `wrong` is the name that the lead saw, which another tab may have changed since.
pub fn Shift.rename(edit self, seat: Seat, wrong: Str, right: Str) {
  claim succeeds == (old self).takes_name(seat, wrong, right)
  claim if fails { identical(self, old self) }

  if @is_over { fail Refusal.no_shift }
  if @team[seat].name != wrong { fail Refusal.renamed_meanwhile }
  if right.is_empty() { fail Refusal.no_name }
  if right.char_count() > longest_name { fail Refusal.long_name }

  var names = @team.map(counselor => counselor.name)
  names[seat] = right
  if not are_all_different(names) { fail Refusal.same_name }
  @team[seat].name = right
}

pub fn Shift.end(edit self, clock: Int) {
  now = @now(clock)
  if @is_over { fail Refusal.no_shift }

  // Only the lead can say how draining a call was, and that may decide whether a debrief is owed.
  if @team.any(counselor => counselor.is_on_call()) { fail Refusal.calls_in_progress }
  for edit counselor in @team { end_absence(edit counselor, now) }
  @changed_at = now
  @is_over = true
}
