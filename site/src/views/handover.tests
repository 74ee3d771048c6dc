import json
import test_tabs { BrowserTab, css, open_tab }
import ../lead {
  choose, come_back_after, copy_handover, end_shift, open_board, owed, start_shift, take_call,
  width_of,
}
import ../other_tab { save_elsewhere }
import ../rules/board { Board }
import ../rules/shift { seats }

with test_tabs

// Nobody is free from 22:35 until Bo has recovered at 22:55, or for 95 seconds from 23:00.
fn work_a_night() -> BrowserTab {
  tab = start_shift()
  choose(tab, "Di", "Mark as away")
  take_call(tab, "Ann", 5m, "Light")
  take_call(tab, "Bo", 30m, "Harrowing")
  tab.click("Start break, Cy")
  take_call(tab, "Ann", 25m, "Heavy")
  take_call(tab, "Bo", 95s, "Steady")
  tab.click("Back now, Cy")
  take_call(tab, "Bo", 4m, "Light")
  tab.click("Handover")
  tab
}

test "the handover has the uncovered periods, the loads and the debriefs" {
  tab = work_a_night()
  expect tab.is_visible("Mar 1, 22:00–23:05, still running")
  expect tab.texts(css(".totals dd")) == ["5", "2", "21 min 35 s", "1"]
  expect tab.texts(css(".gaps li > *")) == ["22:35–22:55", "20 min", "23:00–23:01", "1 min 35 s"]
  expect owed(tab) == ["Bo"]
  expect width_of(tab, ".loads tbody tr:first-child .track span") == "53%"
  expect tab.texts(css(".loads tbody tr > *")).chunks(8).map(row => row.join("|")) == [
    "Ann|2|1|30 min|5 min|0 min|0 min|35",
    "Bo|3|1|35 min|20 min|0 min|0 min|65",
    "Cy|0|0|0 min|0 min|26 min|0 min|0",
    "Di|0|0|0 min|0 min|0 min|0 min|0",
  ]
}

test "a night with nothing in it has a handover too" {
  tab = start_shift()
  tab.click("Handover")
  expect tab.texts(css(".totals dd")) == ["0", "0", "0 min", "0"]
  expect tab.is_visible("Someone was free the whole time.")
}

test "ending the shift stops its figures, and they can be copied" {
  tab = work_a_night()
  end_shift(tab)
  come_back_after(tab, 2h)
  expect copy_handover(tab) == """
    Night Line handover: Mar 1, 22:00–23:05

    Nobody free (21 min 35 s):
    - 22:35–22:55 (20 min)
    - 23:00–23:01 (1 min 35 s)

    Load:
    - Ann: 35, from 2 calls (1 hard) in 30 min; 0 min in debriefs
    - Bo: 65, from 3 calls (1 hard) in 35 min; 0 min in debriefs
    - Cy: 0, from 0 calls (0 hard) in 0 min; 0 min in debriefs
    - Di: 0, from 0 calls (0 hard) in 0 min; 0 min in debriefs

    Debriefs owed:
    - Bo: Harrowing call, 22:05 on Mar 1
    """
}

test "a shift doesn't end if the lead thinks better of it, or during a call" {
  tab = start_shift()
  tab.click("Handover")
  tab.click("End the shift")
  tab.press("escape")
  tab.click("Board")
  tab.click("Start call, Cy")
  end_shift(tab)
  expect tab.is_visible("End the calls in progress first.") and tab.is_visible("End the shift")
}

test "the next shift counts its calls from none, and still lists the debriefs that are owed" {
  tab = work_a_night()
  end_shift(tab)
  come_back_after(tab, 23h)
  tab.click("Board")
  expect owed(tab) == ["Bo"] and tab.value("Counselor 2") == "Bo"
  tab.type("Counselor 2", "Ed")
  tab.click("Start the shift")
  expect tab.texts(css(".strain .muted")) == ["0 calls", "0 calls", "0 calls", "0 calls"]
  expect owed(tab) == ["Bo"] and tab.is_visible("Harrowing call, 22:05 on Mar 1")
}

test "a real shift can't be started by mistake inside the sample, where it wouldn't be saved" {
  tab = open_board()
  tab.click("Try a sample night")
  tab.click("End call as Light, Tom")
  end_shift(tab)
  tab.click("Board")
  expect not tab.is_visible("Start the shift")
  tab.click("Set up a real shift")
  expect tab.is_visible("Start the shift") and tab.value("Counselor 1") == ""
}

test "a night of 400 calls adds up" {
  tab = open_board()
  start = Clock.now().seconds() - 100 * 360

  // Every six minutes they each take a five-minute call, ten seconds apart.
  var busy = Board()
  busy.apply(:start_shift(["Ann", "Bo", "Cy", "Di"]), start)
  for round in 0..100 {
    for seat in seats {
      busy.apply(:enter(seat, :start(:call)), start + round * 360 + seat * 10)
    }

    for seat in seats {
      busy.apply(:enter(seat, :end_call(:light)), start + round * 360 + seat * 10 + 300)
    }
  }

  save_elsewhere(tab, json.encode(busy))
  tab.click("Handover")
  expect tab.texts(css(".totals dd")) == ["400", "0", "7 h 30 min", "0"]
}

test "a question that's left open in one tab can't end the next shift" {
  tab = start_shift()
  tab.click("Handover")
  tab.click("End the shift")
  other = open_tab("/")
  end_shift(other)
  come_back_after(other, 1m)
  other.click("Board")
  other.click("Start the shift")
  if tab.count(css("dialog")) > 0 { tab.click("End it") }
  expect other.is_visible("Ann answers next")
}

test "the load isn't pushed out of its panel by the time in debriefs" {
  set_time_limit(120s)
  tab = open_board()
  lead.name_team(tab, ["Alexandra M", "Bo", "Cy", "Di"])
  take_call(tab, "Bo", 130m, "Harrowing")
  tab.click("Start debrief, Bo")
  come_back_after(tab, 65m)
  for label in ["Finish debrief, Bo", "Handover"] { tab.click(label) }
  for width in [700, 1220, 1280, 1350] {
    tab.resize(width, 800)
    expect tab.bounding_box(css(".loads table")).width < tab.bounding_box(css(".loads")).width - 30
  }
}
