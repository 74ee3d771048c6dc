import json
import test_tabs { css, open_tab }
import ./lead { come_back_after, doing, start_shift, take_call }
import ./other_tab { make_last_tap_unheard, save_elsewhere, saved_text }
import ./rules/shift { seats }

with test_tabs

test "Undo takes back one tap at a time, and a call that it resumes keeps its start" {
  tab = start_shift()
  tab.click("Start call, Ann")
  take_call(tab, "Bo", 10m, "Heavy")
  come_back_after(tab, 1m)
  tab.click("Undo")
  expect tab.is_visible("Undid the end of a call for Bo.")
  expect tab.texts(css(".timer"))[1] == "11:00 since 22:00"
  tab.click("Undo")
  expect doing(tab) == ["On a call", "Free", "Free", "Free"]
}

test "Undo never takes a debrief off the list, even back past the start of the shift" {
  tab = start_shift()
  take_call(tab, "Bo", 10m, "Harrowing")
  tab.click("Mark done: Bo, Harrowing call")
  for _ in 0..4 {
    tab.click("Undo")
    expect lead.owed(tab) == ["Bo"]
  }

  expect tab.is_visible(
    "Undid the start of the shift. A debrief stays listed until it’s marked done."
  )
  expect tab.is_disabled("Undo")
}

test "Undo can't erase what another tab has done" {
  tab = start_shift()
  tab.click("Start call, Ann")
  open_tab("/").click("Start call, Di")
  expect tab.is_disabled("Undo")
}

test "Undo can't erase another tab's save that hasn't been heard of yet" {
  tab = start_shift()
  tab.click("Start call, Di")
  _ = make_last_tap_unheard(tab)
  if each(false, true) { tab.click("Start call, Ann") }
  tab.click("Undo")
  expect doing(tab) == ["Free", "Free", "Free", "On a call"]
  expect tab.is_disabled("Undo")
}

test "the page says so if what was saved can't be read" {
  tab = start_shift()
  expect tab.count(css(".alert")) == 0
  save_elsewhere(tab, `{"shift": {"team": []}}`)
  tab.reload()
  expect tab.has_text(css(".alert"), "couldn’t be read")
}

test "the board keeps working while the browser can't save, and catches up afterward" {
  tab = start_shift()
  tab.set_storage_full(true)
  tab.click("Request support, Bo")
  tab.click("Start call, Ann")
  come_back_after(tab, 1m)
  expect lead.owed(tab) == ["Bo"] and doing(tab)[0] == "On a call"
  expect tab.has_text(css("body"), "Your changes couldn't be saved on this device.")
  tab.set_storage_full(false)
  tab.click("Start call, Cy")
  tab.reload()
  expect lead.owed(tab) == ["Bo"] and doing(tab) == ["On a call", "Free", "On a call", "Free"]
}

test "a tap keeps a debrief that another tab has saved, before it's heard of" {
  // Undo would leave Di's debrief listed, so the page is put back by a save that it does hear.
  tab = start_shift()
  ours = saved_text(tab)
  tab.click("Request support, Di")
  theirs = saved_text(tab)
  save_elsewhere(tab, ours)
  save_elsewhere(tab, theirs, is_heard: false)
  expect lead.owed(tab).is_empty()
  tab.click("Request support, Ann")
  tab.reload()
  expect lead.owed(tab) == ["Di", "Ann"]
}

test "a tap on a card that another tab has just changed is refused, and saves nothing" {
  tab = start_shift()
  tab.click("Start call, Di")
  theirs = make_last_tap_unheard(tab)
  tab.click("Start break, Di")
  expect tab.is_visible("They’re on a call.") and doing(tab)[3] == "On a call"
  expect saved_text(tab) == theirs and tab.is_disabled("Undo")
}

test "the board's time waits at the last tap, if the device's clock is behind it" {
  tab = lead.open_board()
  ahead = Clock.now().seconds() + 3600
  var made = Board()
  made.apply(:start_shift(["Ann", "Bo", "Cy", "Di"]), ahead - 60)
  made.apply(:enter(0, :start(:call)), ahead - 60)
  made.apply(:enter(0, :end_call(:heavy)), ahead)
  save_elsewhere(tab, json.encode(made))
  for name in ["Bo", "Cy", "Di"] { tab.click("{name} picked up") }
  come_back_after(tab, 30m)
  expect tab.is_visible("Nobody is free") and tab.texts(css(".timer"))[0] == "10:00 until 23:10"
  come_back_after(tab, 45m)
  expect tab.is_visible("Ann answers next")
  tab.click("Handover")
  expect tab.texts(css(".gaps li > *")) == ["23:00–23:10", "10 min"]
}

test "the page says so while the board's time is waiting for the device's clock" {
  tab = lead.open_board()
  var made = Board()
  made.apply(:start_shift(["Ann", "Bo", "Cy", "Di"]), Clock.now().seconds())
  made.apply(:enter(0, :start(:call)), Clock.now().seconds() + 24 * 3600)
  save_elsewhere(tab, json.encode(made))
  expect tab.count(css(".alert")) == 1
  expect tab.has_text(css(".alert"), "has stopped until 22:00 on Mar 2")
}

test "a running board loses a minute only with a warning, and doesn't warn while it keeps time" {
  set_time_limit(120s)
  tab = lead.open_board()
  for ahead in [-3600, 0, 1, 59, 60, 61, 3600, 400 * 24 * 3600] {
    var made = Board()
    made.apply(:start_shift(["Ann", "Bo", "Cy", "Di"]), Clock.now().seconds() + ahead)
    for seat in seats { made.apply(:enter(seat, :start(:call)), 0) }
    save_elsewhere(tab, json.encode(made))
    warnings = ["Board", "Log", "Handover"].map(section => {
      tab.click(section)
      tab.count(css(".alert"))
    })

    // Nobody is free, so the uncovered time shows how much the board has counted.
    before = tab.texts(css(".totals dd"))[2]
    come_back_after(tab, 1m)
    has_stood_still = tab.texts(css(".totals dd"))[2] == before
    expect warnings == List.filled(3, if has_stood_still { 1 } else { 0 })
  }
}
