// Plays random nights on a board, and compares what's owed and the openings with a model that steps
// through the minutes ahead. It takes no number or rule from the code.
import random { Rng }
import ./board { Board, Change }
import ./counselor { Activity, Drain }
import ./debriefs { Debrief }
import ./nights { names }
import ./shift { Seat, seats }

data Person { doing: Activity? = none, since: Int = 0, recovered: Int = 0, rested: Int = 0 }

// Whether they'll probably have finished what they're doing by that minute.
fn Person.is_done(self, minute: Int, now: Int) -> Bool {
  activity = @doing else return true
  end = @since + if activity == :call { 20 } else { 15 }
  activity != :absent(:away) and minute >= if end > now { end } else { now + 5 }
}

fn Person.is_free(self, minute: Int, now: Int) -> Bool {
  @is_done(minute, now) and minute >= @recovered
}

fn Person.holds_the_queue(self, minute: Int, now: Int) -> Bool {
  (@doing == :absent(:on_break) and not @is_free(minute, now))
    or (@doing == :absent(:debrief) and not @is_done(minute, now))
}

data Night {
  dice: Rng,
  board: Board = Board(),
  team: List<Person> = List.filled(4, Person {}),
  now: Int = 0,
  owed_at_start: List<Debrief> = [],
}

fn Night.owed_to(self, seat: Seat) -> List<Debrief> {
  @board.debriefs.owed.filter(debrief => debrief.name == names[seat])
}

// Where their debrief or their break stands, if they need it and could go at that minute.
fn Night.standing(self, seat: Seat, is_debrief: Bool, minute: Int) -> (Int, Int)? {
  person = @team[seat]
  if not seats.any(other => other != seat and @team[other].is_free(minute, @now)) { return none }
  if is_debrief {
    if person.doing == :absent(:debrief) or not person.is_done(minute, @now) { return none }
    oldest = try @owed_to(seat).map(debrief => debrief.at).min()
    return (if @owed_to(seat).any(debrief => debrief.reason == :asked) { 1 } else { 3 }, oldest)
  }

  due = person.rested + 150
  if person.doing == :absent(:on_break) or due > @now + 45 { return none }
  if not person.is_free(minute, @now) { return none }
  (if due <= @now { 2 } else { 4 }, due)
}

fn Night.queue(self) -> List<(Seat, Bool, Int)> {
  var found = List<(Seat, Bool, Int)>(), minute = @now
  while minute < @now + 200 {
    var choices = List<((Int, Int), Seat, Bool)>()
    for seat in seats {
      for is_debrief in [false, true] {
        if found.any(it => it.0 == seat and it.1 == is_debrief) { continue }
        if @standing(seat, is_debrief, minute) is some(it) { choices.push((it, seat, is_debrief)) }
      }
    }

    is_held = @team.any(person => person.holds_the_queue(minute, @now))
    if not is_held and choices.min() is some((_, seat, is_debrief)) {
      found.push((seat, is_debrief, minute))
      minute += 15
    } else {
      minute += 1
    }
  }

  found
}

// They stop what they were doing, and begin `next`.
fn Night.switch(edit self, seat: Seat, change: Change, next: Activity?) {
  @board.apply(change, @now * 60)
  now = @now
  edit person = @team[seat]
  if person.doing == :absent(:on_break) and now - person.since >= 10 { person.rested = now }
  if person.doing == :absent(:away) and now - person.since >= 60 { person.rested = now }
  (person.doing, person.since) = (next, now)
}

fn Night.try_debrief(edit self, seat: Seat) {
  start = Change.enter(seat, :start(:absent(:debrief)))
  is_lead_busy = @team.any(person => person.doing == :absent(:debrief))
  if is_lead_busy or @team[seat].doing is not none or @owed_to(seat).is_empty() {
    expect @board.apply(start, @now * 60) fails _
    return
  }

  @owed_at_start = @owed_to(seat)
  @switch(seat, start, :absent(:debrief))
}

fn Night.end_activity(edit self, seat: Seat) {
  owed = copy @board.debriefs.owed
  match @team[seat].doing {
    none => {}
    some(:call) => {
      drain = Drain.all[@dice.below(4)]
      @team[seat].recovered = max(@team[seat].recovered, @now + [0, 0, 10, 20][Int(drain)])
      @switch(seat, :enter(seat, :end_call(drain)), none)
    }
    some(:absent(:debrief)) if @dice.below(3) > 0 => {
      @switch(seat, :finish_debrief(seat), none)
      expect @board.debriefs.owed == owed.filter(debrief => not @owed_at_start.has(debrief))
    }
    else => {
      @switch(seat, :enter(seat, :come_back), none)
      expect @board.debriefs.owed == owed
    }
  }
}

fn Night.begin(edit self, seat: Seat, activity: Activity) {
  if @team[seat].doing != :call { @switch(seat, :enter(seat, :start(activity)), activity) }
}

fn Night.take_turn(edit self, seat: Seat) {
  match @dice.below(20) {
    0..=6 => @end_activity(seat)
    7..=9 => @try_debrief(seat)
    10..=12 => @begin(seat, :call)
    13 => @begin(seat, :absent(if @dice.below(2) == 0 { :on_break } else { :away }))
    14 => @board.apply(:enter(seat, :ask_for_support), @now * 60)
    15 => if @owed_to(seat).last() is some(debrief) { @board.apply(:mark_done(debrief), @now * 60) }
    16 => if (copy @board.debriefs.done).last() is some(done) {
      @board.apply(:reopen(done.debrief), @now * 60)
    }
    else => @now += [1, 4, 10, 15, 30][@dice.below(5)]
  }
}

test "the openings, and what a debrief marks done, agree with the model all night" (seed: u32) {
  set_time_limit(120s)
  var night = Night { dice: random.new(seed) }
  night.board.apply(:start_shift(names), 0)
  for turn in 0..200 {
    night.take_turn(night.dice.below(4))
    if turn % 5 > 0 { continue }
    planned = night.board.openings(night.now * 60)
    expect planned.map(it => (it.seat, it.purpose == :debrief, it.start / 60)) == night.queue()
  }
}
