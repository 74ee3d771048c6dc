// Plays random runs of shifts on a board, and compares it with a model that follows each person
// through the night. The model counts the minutes that they've lived, whatever the clock says,
// forgets nothing, and takes no number or rule from the code.
import random { Rng }
import ./board { Board, Change }
import ./breaks
import ./counselor { Absence, Activity, Drain, Spell }
import ./debriefs { Debrief, Reason }
import ./nights { past_call }
import ./shift { Names, Seat, seats }
import ./strain

// A call keeps its id when it's corrected.
data Call { id: Int, drain: Drain, from: Int, to: Int, shift: Int }

fn Call.is_hard(self) -> Bool { @drain is :heavy | :harrowing }

fn Call.points(self) -> Int { [4, 10, 25, 45][Int(@drain)] + (@to - @from) / 5 }

// These may overlap. One that was given by hand has no call.
data Recovery { from: Int, to: Int, call_id: Int? }

data Person {
  name: Text,
  rested_at: Int,
  calls: List<Call> = [],
  recoveries: List<Recovery> = [],
  is_away: Bool = false,
}

fn Person.was_recovering(self, call: Call) -> Bool {
  @recoveries.any(it => it.from <= call.from < it.to and it.call_id != call.id)
}

fn Person.strain(self, now: Int) -> Int {
  left = @calls.sum(call => call.points() * max(0, 180 - (now - call.to)))
  left.ceil_div(180) + if now >= @rested_at + 150 { 15 } else { 0 }
}

// `was` is the call before a correction, and is no longer among their calls.
fn Person.reason_for(self, call: Call, was: Call?) -> Reason? {
  if call.drain == :harrowing and was?.drain != :harrowing { return :harrowing_call }
  for other in @calls {
    was_a_pair = was is some(before) and make_a_pair(before, other)
    if make_a_pair(call, other) and not was_a_pair { return :hard_calls }
  }

  was_already = was is some(before) and @was_recovering(before)
  if @was_recovering(call) and not was_already { :recovery_broken } else { none }
}

fn make_a_pair(a: Call, b: Call) -> Bool {
  a.is_hard() and b.is_hard() and a.from <= b.to + 90 and b.from <= a.to + 90
}

data Night {
  dice: Rng,
  board: Board = Board(),
  team: List<Person> = [],
  // Those who were in the shift just before, as they were when this one began.
  last_team: List<Person> = [],
  now: Int = 0,
  turn: Int = 0,
  shift: Int = 0,
  started_at: Int = 0,
  // How far the device's clock has been put back.
  lag: Int = 0,
}

fn Night.seconds(self, minutes: Int) -> Int { (minutes - @lag) * 60 }

fn Night.apply(edit self, change: Change) { @board.apply(change, @seconds(@now)) }

fn Night.pick<T: Copy>(edit self, choices: [T]) -> T { choices[@dice.below(choices.size)] }

// Ann and Bo mostly stay on, in any seat and any spelling. The clock is put back if `gap` is
// below 0.
fn Night.start_shift(edit self, gap: Int) {
  var names: Names = [
    @pick<Text>(["Ann", "ann", "ANN", "Anne"]),
    @pick<Text>(["Bo", "bo", "Bo", "Flo"]),
    @pick<Text>(["Cy", "Ed"]),
    "Di",
  ]
  names.swap(0, @dice.below(4))
  if gap < 0 { @lag -= gap } else { @now += gap }
  now = @now
  @last_team =
    @team.map(it => if gap < 60 { it } else { Person { ..it, rested_at: now, is_away: false } })
  @team = names.map(name => Person { ..@known_as(name) else Person { name, rested_at: now }, name })
  (@shift, @started_at) = (@shift + 1, now)
  @apply(:start_shift(names))
}

fn Night.known_as(self, name: Str) -> Person? {
  @last_team.first_where(it => it.name.lower_ascii() == name.lower_ascii())
}

// Whoever starts away may stay so through another change, and then comes back.
fn Night.change_shift(edit self) {
  loop {
    @apply(:end_shift)
    @start_shift(@pick([0, 0, 5, 59, 60, 170, -1, -600]))
    expect @board.shift?.team.map(it => it.ongoing?.activity)
      == @team.map(it => if it.is_away { some(Activity.absent(:away)) } else { none })
    if @dice.below(4) > 0 { break }
  }

  for seat in seats {
    if @team[seat].is_away { @come_back(seat) }
  }
}

fn Night.come_back(edit self, seat: Seat) {
  @apply(:enter(seat, :come_back))
  @team[seat].is_away = false
}

// Sometimes the shift ends before they're back.
fn Night.leave(edit self, seat: Seat, absence: Absence) {
  length = @pick([5, 9, 10, 40, 59, 60])
  @apply(:enter(seat, :start(:absent(absence))))
  @team[seat].is_away = absence == :away
  @now += length
  if length >= if absence == :away { 60 } else { 10 } { @team[seat].rested_at = @now }
  if @dice.below(3) == 0 { @change_shift() } else { @come_back(seat) }
}

// It takes time, but is no rest and no strain.
fn Night.hold_debrief(edit self, seat: Seat) {
  @apply(:enter(seat, :ask_for_support))
  @apply(:enter(seat, :start(:absent(:debrief))))
  @now += @pick([5, 10, 15, 60])
  if @dice.below(2) == 0 { @rename(seat) }
  @compare()
  @apply(:finish_debrief(seat))
  expect @board.debriefs.owed.is_empty()
}

// Nobody else on the shift may have the name. If the last shift had it, that person stays on.
fn Night.rename(edit self, seat: Seat) {
  name = @pick<Text>(["Ann", "ANN", "Anne", "bo", "Flo", "Ed", "Zoe"])
  change = Change.rename(seat, @team[seat].name, name)
  if seats.any(other => other != seat and @team[other].name.lower_ascii() == name.lower_ascii()) {
    expect @apply(change) fails _
  } else {
    @apply(change)
    @team[seat].name = name
    if @known_as(name) is some(known) { @stay_on(seat, known) }
  }
}

fn Night.stay_on(edit self, seat: Seat, known: Person) {
  (now, shift, started_at) = (@now, @shift, @started_at)
  edit person = @team[seat]
  person.calls = known.calls + person.calls.filter(call => call.shift == shift)
  if person.rested_at <= started_at { person.rested_at = known.rested_at }
  person.recoveries += known.recoveries.map(it => Recovery { ..it, from: max(now, it.from) })
}

fn Night.give_recovery(edit self, seat: Seat) {
  from = max(@now, @team[seat].recoveries.map(it => it.to).max() else @now)
  @team[seat].recoveries.push(Recovery { from, to: from + 10, call_id: none })
  @apply(:enter(seat, :give_recovery))
}

fn Night.new_call(edit self, id: Int, from: Int) -> Call {
  length = @pick([1, 1, 5, 10, 30])
  Call { id, drain: @pick(Drain.all), from, to: from + length, shift: @shift }
}

// Until it's rated, a call has only the reasons that a light one would.
fn Night.take_call(edit self, seat: Seat) {
  call = @new_call(@turn, @now)
  unrated = Call { ..call, drain: :light }
  @apply(:enter(seat, :start(:call)))
  @expect_debrief(seat, unrated, none)
  @now = call.to
  if @dice.below(10) == 0 { @rename(seat) }
  @apply(:enter(seat, :end_call(call.drain)))
  @record(seat, call, unrated)
}

fn Night.spell(self, call: Call) -> Spell {
  past_call(call.from - @lag, call.to - @lag, call.drain)
}

// Adds a call, or puts one in the place of `was`. The board refuses one that has no room.
fn Night.type_call(edit self, seat: Seat, was: Call?) {
  anywhere = @started_at + @dice.below(@now - @started_at + 1)
  nearby = (was?.to else anywhere) + @dice.below(30) - 10
  from = @pick([anywhere, nearby])
  call = @new_call(was?.id else @turn, from)
  @apply(:enter(seat, :correct(was.map(it => @spell(it)), @spell(call)))) catch _ { return }
  @team[seat].calls.retain(other => other != was)
  @record(seat, call, was)
}

fn Night.correct_call(edit self, seat: Seat) {
  tonight = @team[seat].calls.filter(call => call.shift == @shift)
  if tonight.is_empty() { return }
  was = @pick(tonight)
  if @dice.below(10) > 0 { return @type_call(seat, was) }
  @apply(:enter(seat, :correct(@spell(was), none)))
  @team[seat].calls.retain(other => other != was)
}

fn Night.record(edit self, seat: Seat, call: Call, was: Call?) {
  @expect_debrief(seat, call, was)
  recovered = call.to + [0, 0, 10, 20][Int(call.drain)]
  @team[seat].recoveries.push(Recovery { from: @now, to: recovered, call_id: call.id })
  @team[seat].calls.push(call)
}

// The board should now list just the debrief that this call asks for, which is then marked done.
fn Night.expect_debrief(edit self, seat: Seat, call: Call, was: Call?) {
  (name, at) = (@team[seat].name, @seconds(call.from))
  expected = @team[seat].reason_for(call, was).map(reason => Debrief { name, reason, at })
  expect @board.debriefs.owed.size <= 1 and @board.debriefs.owed.first() == expected
  if expected is some(debrief) { @apply(:mark_done(debrief)) }
}

fn Night.compare(self) {
  shift = @board.shift else panic("no shift")
  for seat in seats {
    person = @team[seat]
    expect shift.team[seat].name == person.name
    expect strain.of(shift, seat, @seconds(@now)) == person.strain(@now)
    expect breaks.due_at(shift, seat) == @seconds(person.rested_at + 150)
    expect shift.team[seat].is_protected(@seconds(@now))
      == person.recoveries.any(it => it.from <= @now < it.to)

    tonight = person.calls.filter(call => call.shift == @shift)
    expect shift.team[seat].calls() == tonight.map(call => @spell(call))
    expect strain.load(shift.team[seat]) == tonight.sum(call => call.points())
  }
}

test "strain, breaks and debriefs follow each person through any run of shifts" (seed: u32) {
  var night = Night { dice: random.new(seed) }
  night.start_shift(0)
  for turn in 0..150 {
    night.turn = turn
    seat: Seat = night.pick([0, 0, 0, 1, 1, 2, 3])
    match night.dice.below(19) {
      0..=3 => night.take_call(seat)
      4 => night.type_call(seat, none)
      5..=10 => night.correct_call(seat)
      11 => night.leave(seat, night.pick<Absence>([:on_break, :away]))
      12 => night.change_shift()
      13 => night.give_recovery(seat)
      14 => night.hold_debrief(seat)
      15 => night.rename(seat)
      else => night.now += night.pick([1, 5, 20, 45])
    }

    night.compare()
  }
}
