import test_tabs { css, open_tab }
import ./lead { come_back_after, doing, start_shift, take_call }

with test_tabs

test "Undo takes back one tap at a time, and a call that it resumes keeps its start" {
  tab = start_shift()
  tab.click("Start call, Ann")
  take_call(tab, "Bo", 10m, "Heavy")
  come_back_after(tab, 1m)
  tab.click("Undo")
  expect tab.is_visible("Undid the end of a call for Bo.")
  expect tab.texts(css(".timer"))[1] == "11:00 since 22:00"
  tab.click("Undo")
  expect doing(tab) == ["On a call", "Free", "Free", "Free"]
}

test "Undo never takes a debrief off the list, even back past the start of the shift" {
  tab = start_shift()
  take_call(tab, "Bo", 10m, "Harrowing")
  tab.click("Mark done: Bo, Harrowing call")
  for _ in 0..4 {
    tab.click("Undo")
    expect lead.owed(tab) == ["Bo"]
  }

  expect tab.is_visible(
    "Undid the start of the shift. A debrief stays listed until it’s marked done."
  )
  expect tab.is_disabled("Undo")
}

test "Undo can't erase what another tab has done" {
  tab = start_shift()
  tab.click("Start call, Ann")
  open_tab("/").click("Start call, Di")
  expect tab.is_disabled("Undo")
}

test "nor can it if the other tab's save hasn't been heard of yet" {
  tab = start_shift()
  tab.click("Start call, Di")
  theirs = tab.stored(:unsent, "night-line-board")
  tab.click("Undo")
  tab.store(:unsent, "night-line-board", theirs, is_heard: false)
  if each(false, true) { tab.click("Start call, Ann") }
  tab.click("Undo")
  expect doing(tab) == ["Free", "Free", "Free", "On a call"]
  expect tab.is_disabled("Undo")
}

test "the page says so if what was saved can't be read" {
  tab = start_shift()
  expect tab.count(css(".alert")) == 0
  tab.store(:unsent, "night-line-board", `{"shift": {"team": []}}`)
  tab.reload()
  expect tab.has_text(css(".alert"), "couldn’t be read")
}

test "the board keeps working while the browser can't save, and catches up afterward" {
  tab = start_shift()
  tab.set_storage_full(true)
  tab.click("Request support, Bo")
  tab.click("Start call, Ann")
  expect lead.owed(tab) == ["Bo"] and doing(tab)[0] == "On a call"
  tab.set_storage_full(false)
  tab.click("Start call, Cy")
  tab.reload()
  expect lead.owed(tab) == ["Bo"] and doing(tab) == ["On a call", "Free", "On a call", "Free"]
}
