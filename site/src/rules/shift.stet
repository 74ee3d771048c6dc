// One night, with its four counselors.
import json { Json }
import ./carry { Carried }
import ./counselor { Counselor }
import ./entry { Entry, end_absence, enter, fits }
import ./old_boards { ShiftV1 }
import ./period { Period }
import ./refusal { Refusal }
import ./spelling { is_same_name }

pub const team_size = 4
pub const longest_name = 24

// A counselor's place on the board.
pub type Seat = Int where 0 <= it < team_size

pub const seats: List<Seat> = [0, 1, 2, 3]

// Debriefs are owed by name, so two people can't share one.
pub type Names = List<Text> where it.size == team_size and are_all_different(it)
pub type Team = List<Counselor> where it.size == team_size

pub type Shift {
  pub readonly team: Team,
  pub readonly started_at: Int,
  pub readonly changed_at: Int,
  pub readonly is_over: Bool = false,
  // What each name in the shift just before brings, since a card may yet be corrected to it.
  pub readonly last_team: List<Carried> = [],
  // Those who came back in the very second that the shift ended. The log alone can't tell them from
  // those who were still away.
  pub readonly just_back: List<Seat> = [],
}
  // These are also tested whenever a saved shift is read.
  claim @started_at <= @changed_at
  claim are_all_different(@team.map(counselor => counselor.name))
  claim every counselor in @team { counselor.does_one_thing_at_a_time() }
  claim every counselor in @team { counselor.is_recorded_within(@started_at, @changed_at) }
  claim every counselor in @team { counselor.recovers_in_one_stretch(@changed_at) }
  claim if @is_over {
    every counselor in @team { counselor.ongoing is none }
  }
  // However a card came by its name, it has what's left of that name's recovery.
  claim every counselor in @team { carry.has_recovery(counselor, @last_team, @changed_at) }

pub Shift is Json

pub fn Shift.new(names: Names, now: Int) -> Shift {
  Shift { team: names.map(name => Counselor { name }), started_at: now, changed_at: now }
}

// A shift that an older page saved, under names that don't match.
pub fn Shift.upgraded(saved: ShiftV1, names: Names) -> Shift {
  Shift {
    team: seats.map(seat => Counselor { ..saved.team[seat], name: names[seat] }),
    started_at: saved.started_at,
    changed_at: saved.changed_at,
    is_over: saved.is_over,
  }
}

// The shift that follows this one. Whoever has a name from this one stays on.
pub fn Shift.next(self, names: Names, now: Int) -> Shift {
  claim result.started_at == now and result.changed_at == now and not result.is_over
  claim carry.are_all_carried(result.last_team, self, now)
  claim every seat in 0..team_size { carry.has_arrived(result.team[seat], self, names[seat], now) }

  last_team = @team.map(counselor => carry.of(self, counselor, now))
  team = names.map(name => carry.arrive(self, last_team, name, now))
  Shift { team, started_at: now, changed_at: now, last_team }
}

// No two of the four have the same name, so at most one has this.
pub fn Shift.seat_of(self, name: Str) -> Seat? {
  claim every seat in 0..team_size { (result == seat) == is_same_name(@team[seat].name, name) }

  seats.first_where(seat => is_same_name(@team[seat].name, name))
}

fn are_all_different(names: [Text]) -> Bool {
  claim result == every later in 0..names.size {
    every earlier in 0..later { not is_same_name(names[earlier], names[later]) }
  }

  // Reading a saved shift calls this.
  claim never panics
  claim terminates

  for i, name in names {
    if names[..i].any(earlier => is_same_name(earlier, name)) { return false }
  }

  true
}

// The shift's own time. It stops when the shift ends, and it never goes back past something that's
// recorded, even if the device's clock does.
pub fn Shift.now(self, clock: Int) -> Int {
  claim if @is_over or clock < @changed_at { result == @changed_at } else { result == clock }

  if @is_over { @changed_at } else { max(clock, @changed_at) }
}

pub fn Shift.is_debriefing(self) -> Bool { @team.any(counselor => counselor.is_in_debrief()) }

pub fn Shift.so_far(self, now: Int) -> Period { Period.until(@started_at, now) }

// A correction has to be within the shift so far, and anything else needs the shift to be running.
pub spec fn Shift.takes(self, seat: Seat, entry: Entry, now: Int) -> Bool {
  fits(@team[seat], entry) and match entry {
    :correct(_, some(spell)) => @started_at <= spell.period.from and spell.period.to <= now
    :correct(_, none) => true
    else => not @is_over
  }
}

pub fn Shift.enter(edit self, seat: Seat, entry: Entry, clock: Int) {
  claim succeeds == (old self).takes(seat, entry, old @now(clock))
  claim if fails { identical(self, old self) }
  claim every other in 0..team_size { other == seat or @team[other] == old @team[other] }

  now = @now(clock)
  if @is_over and entry is not :correct(_, _) { fail Refusal.no_shift }
  if entry is :correct(_, some(spell)) {
    if spell.period.from < @started_at or spell.period.to > now { fail Refusal.outside_shift }
  }

  enter(edit @team[seat], entry, now)
  @changed_at = now
}

pub spec fn Shift.takes_name(self, seat: Seat, wrong: Str, right: Str) -> Bool {
  not @is_over
    and @team[seat].name == wrong
    and not spelling.is_blank(right)
    and right.char_count() <= 24
    and every other in 0..team_size { other == seat or not is_same_name(@team[other].name, right) }
}

// `wrong` is the name that the lead saw, which another tab may have changed since. If `right` was
// in the last shift, that person stays on from now.
pub fn Shift.rename(edit self, seat: Seat, wrong: Str, right: Str, clock: Int) {
  claim succeeds == (old self).takes_name(seat, wrong, right)
  claim if fails { identical(self, old self) }

  if @is_over { fail Refusal.no_shift }
  if @team[seat].name != wrong { fail Refusal.renamed_meanwhile }
  if spelling.is_blank(right) { fail Refusal.no_name }
  if right.char_count() > longest_name { fail Refusal.long_name }

  var names = @team.map(counselor => counselor.name)
  names[seat] = right
  if not are_all_different(names) { fail Refusal.same_name }

  now = @now(clock)
  @team[seat].name = right
  if carry.find(@last_team, right) is some(carried) {
    carried.give_to(edit @team[seat], now)
    @changed_at = now
  }
}

pub fn Shift.end(edit self, clock: Int) {
  now = @now(clock)
  if @is_over { fail Refusal.no_shift }

  // Only the lead can say how draining a call was, and that may decide whether a debrief is owed.
  if @team.any(counselor => counselor.is_on_call()) { fail Refusal.calls_in_progress }
  @just_back = back_at(@team, now)
  for edit counselor in @team { end_absence(edit counselor, now) }
  @changed_at = now
  @is_over = true
}

fn back_at(team: Team, now: Int) -> List<Seat> {
  claim every seat in 0..team_size {
    result.has(seat) == (team[seat].was_away_until(now) and not team[seat].is_away())
  }

  seats.filter(seat => team[seat].was_away_until(now) and not team[seat].is_away())
}
