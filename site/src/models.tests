// No claim says what the page draws, or what a button sends. So these tests tap random nights
// into the page, and compare what it shows with plain models that use nothing from rules/.
import random
import test_tabs { BrowserTab, css, open_tab }
import ./lead { choose, come_back_after, doing, end_shift, name_team, owed, start_shift, team }

with test_tabs

// A page takes about a second to open, so these try a few long nights and not many short ones.
const nights = 8

table Rating | label: Str  | recovery: Int {
  light      | "Light"     | 0
  steady     | "Steady"    | 0
  heavy      | "Heavy"     | 10
  harrowing  | "Harrowing" | 20
}

type Task = call(Rating) | rest | leave | recover | debrief

const tasks: List<Task> = [
  :call(:light), :call(:steady), :call(:heavy), :call(:harrowing), :rest, :leave, :recover,
  :debrief,
]

data Card { task: Task? = none, recovery: Int = 0 }

fn Card.text(self) -> Text {
  match @task {
    some(:call(_)) => "On a call"
    some(:rest) => "On a break"
    some(:leave) => "Away"
    some(:debrief) => "In a debrief"
    else => if @recovery > 0 { "Recovering" } else { "Free" }
  }
}

// They finish what they're doing, or begin the task if that's nothing.
fn take_turn(tab: BrowserTab, edit card: Card, name: Str, task: Task) {
  match (card.task.take(), task) {
    (some(:call(rating)), _) => {
      tab.click("End call as {rating.label}, {name}")
      card.recovery = max(card.recovery, rating.recovery)
    }
    (some(:debrief), :rest | :leave) => tab.click("Cut short, {name}")
    (some(:debrief), _) => tab.click("Finish debrief, {name}")
    (some(_), _) => tab.click("Back now, {name}")
    (none, :recover) => {
      choose(tab, name, "Give 10 min of recovery")
      card.recovery += 10
    }
    (none, _) => {
      match task {
        :call(_) if card.recovery > 0 => choose(tab, name, "Answered a call anyway")
        :call(_) => tab.click("Start call, {name}")
        :rest if card.recovery > 0 => choose(tab, name, "Start a break")
        :rest => tab.click("Start break, {name}")
        :debrief => {
          if not owed(tab).has(name) { tab.click("Request support, {name}") }
          tab.click("Start debrief, {name}")
        }
        else => choose(tab, name, "Mark as away")
      }

      card.task = task
    }
  }
}

test "the cards, the suggestion and the handover agree with a count of the minutes" {
  set_time_limit(120s)
  tab = start_shift()
  var dice = random.new(each(0..nights))
  var cards = List.filled(4, Card {}), uncovered = 0
  for turn in 0..40 {
    // Everyone begins busy, which makes a gap likelier.
    seat = if turn < 4 { turn } else { dice.below(4) }
    is_lead_busy = cards.any(card => card.task == :debrief)
    choices = tasks.filter(task => task != :debrief or not is_lead_busy)
    take_turn(tab, edit cards[seat], team[seat], choices[dice.below(choices.size)])
    minutes = dice.below(6)
    come_back_after(tab, 1m * minutes)
    for _ in 0..minutes {
      if cards.all(card => card.text() != "Free") { uncovered += 1 }
      for edit card in cards { card.recovery = max(0, card.recovery - 1) }
    }

    expected = cards.map(card => card.text())
    expect doing(tab) == expected
    suggested = team.find_where(name => tab.is_visible("{name} answers next"))
    expect suggested.map(it => expected[it]) == expected.first_where(text => text == "Free")
  }

  tab.reload()
  tab.click("Handover")
  expect minutes_in(tab.texts(css(".totals dd"))[2]) == uncovered
  expect tab.texts(css(".gaps strong")).sum(text => minutes_in(text)) == uncovered
}

// Reads a length such as "1 h 5 min".
fn minutes_in(length: Str) -> Int {
  length.words().list().chunks(2).list().sum(part => {
    count = part[0].to_int() else panic("not a number")
    match part[1] {
      "h" => count * 60
      "min" => count
      else => panic("not whole minutes")
    }
  })
}

type Move = ask | mark_done | undo | reload | switch_tab | change_shift | sample

// Two tabs, and the debriefs that both should list. Each person asks for support only once.
data Office {
  current: Int = 0,
  asked: Int = 0,
  owed: List<Text> = [],
  // Only the tab that saved last can undo. Each step has the debrief that it marked done, if any.
  saved_last: Int = 0,
  steps: List<Text?> = [none],
}

fn Office.record(edit self, done: Text?) {
  if @saved_last != @current { @steps.clear() }
  @saved_last = @current
  @steps.push(done)
}

fn Office.make(edit self, tab: BrowserTab, move: Move) {
  is_running = not tab.is_visible("Start the shift")
  match move {
    :ask => if is_running and team.get(@asked) is some(name) {
      tab.click("Request support, {name}")
      @asked += 1
      @owed.push(name)
      @record(none)
    }
    :mark_done => if @owed.pop() is some(name) {
      tab.click("Mark done: {name}, Asked for support")
      @record(name)
    }
    :undo => if @saved_last == @current and @steps.pop() is some(step) {
      tab.click("Undo")
      if step is some(name) { @owed.push(name) }
    } else {
      expect tab.is_disabled("Undo")
    }
    :reload => {
      tab.reload()
      if @saved_last == @current { @steps.clear() }
    }
    :switch_tab => @current = 1 - @current
    :change_shift => {
      if is_running {
        end_shift(tab)
        tab.click("Board")
      } else {
        name_team(tab, team)
      }

      @record(none)
    }
    :sample => {
      if is_running { @make(tab, :change_shift) }
      for label in [
        "Try a sample night",
        "Mark done: Maya, Harrowing call",
        "Request support, Kofi",
        "Undo",
        "Leave the sample",
      ] {
        tab.click(label)
      }

      if @saved_last == @current { @steps.clear() }
    }
  }
}

test "two tabs list the same debriefs as a model, through Undo, reloads and the sample" {
  set_time_limit(120s)
  tabs = [start_shift(), open_tab("/")]
  var dice = random.new(each(0..nights)), office = Office {}
  for _ in 0..2 { office.make(tabs[0], :ask) }
  for _ in 0..25 {
    office.make(tabs[office.current], Move.all[dice.below(Move.all.size)])
    for tab in tabs { expect owed(tab).sorted() == office.owed.sorted() }
  }
}
