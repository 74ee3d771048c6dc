import test_tabs { BrowserTab, css, wait }
import ../lead { choose, come_back_after, owed, start_shift, take_call }

with test_tabs

// Nobody is free from 22:35 until Bo has recovered at 22:55, or for 95 seconds from 23:00.
fn work_a_night() -> BrowserTab {
  tab = start_shift()
  choose(tab, "Di", "Mark as away")
  take_call(tab, "Ann", 5m, "Light")
  take_call(tab, "Bo", 30m, "Harrowing")
  tab.click("Start break, Cy")
  take_call(tab, "Ann", 25m, "Heavy")
  take_call(tab, "Bo", 95s, "Steady")
  tab.click("Back now, Cy")
  take_call(tab, "Bo", 4m, "Light")
  tab.click("Handover")
  tab
}

test "the handover has the uncovered periods, the loads and the debriefs" {
  tab = work_a_night()
  expect tab.is_visible("Mar 1, 22:00–23:05, still running")
  expect tab.texts(css(".totals dd")) == ["5", "2", "21 min 35 s", "1"]
  expect tab.texts(css(".gaps li > *")) == ["22:35–22:55", "20 min", "23:00–23:01", "1 min 35 s"]
  expect owed(tab) == ["Bo"]
  expect tab.texts(css(".loads tbody tr > *")).chunks(7).map(row => row.join("|")) == [
    "Ann|2|1|30 min|5 min|0 min|35",
    "Bo|3|1|35 min|20 min|0 min|65",
    "Cy|0|0|0 min|0 min|26 min|0",
    "Di|0|0|0 min|0 min|0 min|0",
  ]
}

test "a night with nothing in it has a handover too" {
  tab = start_shift()
  tab.click("Handover")
  expect tab.texts(css(".totals dd")) == ["0", "0", "0 min", "0"]
  expect tab.is_visible("Someone was free the whole time.")
}
