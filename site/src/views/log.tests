import test_tabs
import ../lead { log_lines, start_shift, take_call }

with test_tabs

test "the log lists what has happened, latest first" {
  tab = start_shift()
  tab.click("Log")
  expect tab.is_visible("Nothing has been recorded yet.")
  tab.click("Board")
  tab.click("Start break, Di")
  lead.come_back_after(tab, 1m)
  take_call(tab, "Bo", 12m, "Heavy")
  tab.click("Back now, Di")
  tab.click("Log")
  expect log_lines(tab) == [
    "Recovery, Bo, 22:13, 22:23, 10 min",
    "Heavy call, Bo, 22:01, 22:13, 12 min",
    "Break, Di, 22:00, 22:13, 13 min",
  ]
}
