// Mixes corrected names with debriefs, Undo and changes of shift, and compares whose each debrief
// is with a model. Each turn takes a second, so a debrief is known by its time.
import random { Rng }
import ./board { Board, Change }
import ./shift { Seat, seats }

// `owner` is in lower case.
data Request { at: Int, owner: Text, is_owed: Bool = true, is_earlier: Bool = false }

data Step { board: Board, change: Change, team: List<Text>, requests: List<Request> }

data Night {
  dice: Rng,
  board: Board = Board(),
  team: List<Text> = [],
  requests: List<Request> = [],
  steps: List<Step> = [],
  now: Int = 0,
}

const people: List<Text> = ["Ann", "Bo", "Cy", "Di", "Ed", "Flo"]

fn Night.apply(edit self, change: Change) {
  @steps.push(Step { board: @board, change, team: @team, requests: @requests })
  @board.apply(change, @now)
}

fn Night.start_shift(edit self) {
  var names = copy people
  @dice.shuffle(edit names)
  names.truncate(4)

  // Sometimes the clock has been put back, so that last night's times are still to come.
  is_put_back = @dice.below(4) == 0
  if is_put_back { @now -= 1000 }
  @apply(:start_shift(names))
  if is_put_back { @steps.clear() }
  @team = names
  @requests = @requests.filter(it => it.is_owed).map(it => Request { ..it, is_earlier: true })
}

fn Night.ask(edit self, seat: Seat) {
  @apply(:enter(seat, :ask_for_support))
  @requests.push(Request { at: @now, owner: @team[seat].lower_ascii() })
}

fn Night.rename(edit self, seat: Seat) {
  person = people[@dice.below(people.size)]
  name: Text = if @dice.below(2) == 0 { person } else { person.upper_ascii() }
  (was, key) = (@team[seat].lower_ascii(), name.lower_ascii())
  if seats.any(other => other != seat and @team[other].lower_ascii() == key) { return }
  @apply(:rename(seat, @team[seat], name))
  @team[seat] = name
  for edit request in @requests {
    if request.owner == was and not request.is_earlier { request.owner = key }
  }
}

// Marks one done, or reopens it.
fn Night.toggle(edit self) {
  if @requests.is_empty() { return }
  i = @dice.below(@requests.size)
  debrief = copy @board.debriefs.listed().first_where(it => it.at == @requests[i].at) else return
  @apply(if @requests[i].is_owed { :mark_done(debrief) } else { :reopen(debrief) })
  @requests[i].is_owed = not @requests[i].is_owed
}

// All that's owed stays so. It goes back to whoever had it, and a newer one stays with its person.
fn Night.undo(edit self) {
  step = @steps.pop() else return
  @board.go_back_to(step.board, step.change)
  var requests = step.requests
  for request in @requests.filter(it => it.is_owed) {
    if requests.find_where(it => it.at == request.at) is some(i) {
      requests[i].is_owed = true
    } else if step.change is :rename(_, wrong, right) and request.owner == right.lower_ascii() {
      requests.push(Request { ..request, owner: wrong.lower_ascii() })
    } else {
      requests.push(request)
    }
  }

  (@team, @requests) = (step.team, requests)
}

fn Night.compare(self) {
  listed = @board.debriefs.listed().map(debrief => {
    (debrief.at, debrief.name.lower_ascii(), @board.debriefs.owed.has(debrief))
  })

  expect listed.sorted() == @requests.map(it => (it.at, it.owner, it.is_owed)).sorted()
  expect (@board.shift?.team.map(it => it.name) else []) == @team
}

test "each debrief is listed once, for the right person, through corrections and Undo" (seed: u32) {
  var night = Night { dice: random.new(seed) }
  for _ in 0..100 {
    night.now += 1
    match night.dice.below(14) {
      0..=4 => night.undo()
      _ if not night.board.is_running() => night.start_shift()
      5..=7 => night.rename(night.dice.below(4))
      8..=9 => night.ask(night.dice.below(4))
      10..=12 => night.toggle()
      else => night.apply(:end_shift)
    }

    night.compare()
  }
}
