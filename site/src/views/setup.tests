import json
import random
import test_tabs { BrowserTab, css, open_tab, role, wait }
import ../lead { come_back_after, end_shift, name_team, open_board }
import ../other_tab { make_last_tap_unheard, save_elsewhere, saved_text }
import ../rules/board { Board, Change }

with test_tabs

test "a shift needs four different names" {
  tab = open_board()
  expect tab.count(role(:alert)) == 0
  name_team(tab, ["Ann", "Bo", "  ", "Di"])
  expect tab.is_visible("Give all four counselors a name.")
  name_team(tab, ["Ann", "Bo", " ANN", "Di"])
  expect tab.is_visible("Two names are the same. Add an initial to tell them apart.")
  name_team(tab, ["Ann", "Bo", " Ann K ", "Di"])
  expect tab.texts(css(".counselor h2")) == ["Ann", "Bo", "Ann K", "Di"]
}

const lookalikes: List<Text> = ["Mary  Jo", "Mary\u{a0}Jo", "AYDIN", "Di\u{200b}"]
const taken = "Two names are the same. Add an initial to tell them apart."

test "neither form takes a name that only looks like another, or has nothing visible" {
  tab = open_board()
  for name in lookalikes {
    name_team(tab, ["Mary Jo", "Aydın", name, "Di"])
    expect tab.texts(role(:alert)) == [taken]
  }

  name_team(tab, ["Mary Jo", "Aydın", "\u{200b}", "Di"])
  expect tab.texts(role(:alert)) == ["Give all four counselors a name."]

  name_team(tab, ["Mary Jo", "Aydın", "Cy", "Di"])
  lead.choose(tab, "Cy", "Correct the name")
  for name in lookalikes + ["\u{200b}"] {
    tab.type("Name", name)
    tab.click("Save")
    expect tab.texts(css("dialog [role=alert]"))
      == [if lookalikes.has(name) { taken } else { "A name can’t be empty." }]
  }

  tab.type("Name", "MaryJo")
  tab.click("Save")
  expect tab.texts(css(".counselor h2")) == ["Mary Jo", "Aydın", "MaryJo", "Di"]
}

fn fields(tab: BrowserTab) -> List<Text> { [1, 2, 3, 4].map(i => tab.value("Counselor {i}")) }

test "a tab that slept through a shift offers that shift's names" {
  set_time_limit(120s)
  tab = lead.start_shift()
  end_shift(tab)
  tab.click("Board")

  // The other tab has a browser of its own, so that this one hears nothing until it wakes.
  other = open_tab("/", browser: "other")
  name_team(other, lead.team)
  lead.rename(other, "Ann", "Anna")
  lead.take_call(other, "Anna", 10m, "Heavy")
  end_shift(other)
  come_back_after(other, 1m)
  is_heard = each(true, false)
  save_elsewhere(tab, saved_text(other), is_heard: is_heard)
  if not is_heard {
    tab.click("Start the shift")
    expect tab.texts(role(:alert))
      == ["This form was out of date, so nothing was started. The last shift had Anna, Bo, Cy, Di."]
  }

  expect fields(tab) == ["Anna", "Bo", "Cy", "Di"]
  tab.click("Start the shift")
  expect tab.texts(css(".counselor h2, .doing, .timer, .points"))[..4]
    == ["Anna", "Recovering", "9:00 until 22:20", "Strain 27"]
}

// Saves a whole shift of these names, as another tab would have.
fn run_elsewhere(tab: BrowserTab, names: Names, is_heard: Bool) {
  var board = Board()
  for change in [Change.start_shift(names), :end_shift] {
    board.apply(change, Clock.now().seconds())
  }

  save_elsewhere(tab, json.encode(board), is_heard: is_heard)
}

test "a shift starts only with the names on show, which are those typed or else the latest" {
  set_time_limit(120s)
  tab = open_board()
  var dice = random.new(each(0..8)), edits: List<Text?> = [none, none, none, none]
  var latest = List.filled(4, Text("")), shown = copy latest
  for turn in 0..20 {
    wait(2s)
    match dice.below(3) {
      0 => {
        seat = dice.below(4)
        tab.type("Counselor {seat + 1}", "Typed {turn}")
        edits[seat] = "Typed {turn}"
      }
      1 => {
        latest = lead.team.map(name => "{name} {turn}")
        is_heard = dice.below(2) == 0
        run_elsewhere(tab, latest, is_heard)
        if is_heard { shown = latest }
      }
      else => {
        offered = fields(tab)
        tab.click("Start the shift")
        if shown == latest and not offered.has("") {
          expect tab.texts(css(".counselor h2")) == offered
          end_shift(tab)
          tab.click("Board")
          (latest, edits) = (offered, [none, none, none, none])
        } else {
          expect tab.has_text(
            role(:alert),
            if shown == latest { "all four" } else { "out of date" },
          )
        }

        shown = latest
      }
    }

    expect fields(tab) == [0, 1, 2, 3].map(seat => edits[seat] else shown[seat])
  }
}

test "the form follows the latest shift as soon as its tab wakes" {
  tab = open_board()
  tab.type("Counselor 2", "Flo")
  tab.hide()
  run_elsewhere(tab, lead.team, false)
  tab.show()
  expect fields(tab) == ["Ann", "Flo", "Cy", "Di"]
}

test "Start says so if another tab's shift is still running, and leaves it alone" {
  tab = lead.start_shift()
  _ = make_last_tap_unheard(tab)
  name_team(tab, ["Ed", "Flo", "Gus", "Hal"])
  expect tab.is_visible("A shift is already running.")
  expect tab.texts(css(".counselor h2")) == lead.team
}
