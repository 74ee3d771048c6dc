import test_tabs { BrowserTab, css, role }
import ../lead {
  choose, come_back_after, log_lines, name_team, open_board, owed, reasons, save_times, start_shift,
  take_call, team,
}

with test_tabs

fn begin_adding(tab: BrowserTab) {
  tab.click("Log")
  tab.click("Add a missed entry")
}

test "a missed call across midnight changes the uncovered time" {
  tab = start_shift()
  for name in ["Ann", "Bo", "Di"] { choose(tab, name, "Mark as away") }
  come_back_after(tab, 15h)
  begin_adding(tab)
  tab.type("Who", "Cy")
  tab.type("What it was", "Steady call")
  save_times(tab, "23:50", "00:15")
  expect log_lines(tab) == ["Steady call, Cy, 23:50, 00:15, 25 min"]
  tab.click("Handover")
  expect tab.texts(css(".gaps li > *")) == ["23:50–00:15", "25 min"]
}

test "a call that was worse than it seemed earns the rest of its recovery, which removing it leaves" {
  tab = start_shift()
  take_call(tab, "Bo", 330s, "Light")
  come_back_after(tab, 2m)
  tab.click("Log")
  tab.click("Correct: Light call, Bo, 22:00")
  tab.type("What it was", "Harrowing call")
  tab.click("Save")
  tab.click("Correct: Harrowing call, Bo, 22:00")
  tab.click("Remove")
  expect log_lines(tab) == ["Recovery, Bo, 22:07, 22:25, 18 min"]
  tab.click("Board")
  expect owed(tab) == ["Bo"]
}

test "times that can't be right are explained, and canceling changes nothing" {
  tab = start_shift()
  take_call(tab, "Ann", 10m, "Light")
  come_back_after(tab, 20m)
  begin_adding(tab)
  for (from, to, problem) in [
    ("22:15", "", "Give the time that it started and the time that it ended."),
    ("22:20", "22:15", "It has to end after it starts."),
    ("22:20", "22:31", "Those times aren’t within the shift so far."),
    ("22:09", "22:15", "That overlaps another call, break or debrief of theirs."),
    ("21:50", "21:55", "Those times aren’t within the shift so far."),
  ] {
    save_times(tab, from, to)
    expect tab.texts(css("dialog [role=alert]")) == [problem]
  }

  tab.click("Cancel")
  expect log_lines(tab) == ["Light call, Ann, 22:00, 22:10, 10 min"]
}

test "an entry can start in the minute that the last one ended" {
  tab = start_shift()
  take_call(tab, "Ann", 10m + 40s, "Light")
  come_back_after(tab, 20m)
  begin_adding(tab)
  save_times(tab, "22:10", "22:11")
  expect log_lines(tab)[0] == "Light call, Ann, 22:10, 22:11, 20 s"
}

test "lengths are right on the night that the clocks go forward" {
  tab = open_board(at: "2027-03-14T03:00:00Z")
  name_team(tab, team)
  come_back_after(tab, 6h)
  begin_adding(tab)
  save_times(tab, "01:50", "03:10")
  expect log_lines(tab) == ["Light call, Ann, 01:50, 03:10, 20 min"]
}

test "a call can end before it starts, by the clock, on the night that the clocks go back" {
  tab = open_board(at: "2027-11-07T05:50:00Z")
  name_team(tab, team)
  take_call(tab, "Ann", 30m, "Light")
  tab.click("Log")
  tab.click("Correct: Light call, Ann, 01:50")
  save_times(tab, "01:55", "01:10")
  expect log_lines(tab) == ["Light call, Ann, 01:55, 01:10, 15 min"]
}

test "a missed call keeps its length on the night that the clocks go back" {
  tab = open_board(at: "2027-11-07T02:00:00Z")
  name_team(tab, team)
  come_back_after(tab, 7h)
  begin_adding(tab)
  (from, to) = each(("00:50", "01:10"), ("01:50", "01:10"))
  save_times(tab, from, to)
  expect log_lines(tab) == ["Light call, Ann, {from}, {to}, 20 min"]
}

test "a call that was left running for two days can be given its real end" {
  tab = start_shift()
  take_call(tab, "Ann", 47h, "Light")
  tab.click("Log")
  tab.click("Correct: Light call, Ann, 22:00")
  save_times(tab, "22:00", "22:20")
  expect log_lines(tab) == ["Light call, Ann, 22:00, 22:20, 20 min"]
}

test "a call that's moved to the minute when recovery ended didn't break into it" {
  tab = start_shift()
  take_call(tab, "Ann", 10m + 40s, "Heavy")
  come_back_after(tab, 15m)
  take_call(tab, "Ann", 5m, "Light")
  tab.click("Log")
  tab.click("Correct: Light call, Ann, 22:25")
  save_times(tab, "22:20", "22:30")
  expect log_lines(tab)[..2]
    == ["Light call, Ann, 22:20, 22:30, 10 min", "Recovery, Ann, 22:10, 22:20, 10 min"]
  tab.click("Board")
  expect owed(tab).is_empty()
}

test "correcting a call's start doesn't move it past the next call" {
  tab = start_shift()
  take_call(tab, "Ann", 10m + 20s, "Light")
  take_call(tab, "Ann", 20s, "Steady")
  tab.click("Log")
  tab.click("Correct: Light call, Ann, 22:00")
  save_times(tab, "22:10", "22:10")
  expect log_lines(tab)
    == ["Steady call, Ann, 22:10, 22:10, 20 s", "Light call, Ann, 22:10, 22:10, 20 s"]
}

// Corrects a call's times, and goes back to the board.
fn move_call(tab: BrowserTab, call: Str, from: Str, to: Str) {
  tab.click("Log")
  tab.click("Correct: {call}")
  save_times(tab, from, to)
  tab.click("Board")
}

test "a hard call that's moved close to a second one lists another debrief, and only once" {
  tab = start_shift()
  take_call(tab, "Ann", 10m, "Heavy")
  come_back_after(tab, 30m)
  take_call(tab, "Ann", 10m, "Heavy")
  come_back_after(tab, 10m)
  tab.click("Mark done: Ann, Two hard calls close together")
  come_back_after(tab, 110m)
  take_call(tab, "Ann", 10m, "Heavy")
  come_back_after(tab, 20m)
  expect owed(tab).is_empty()

  move_call(tab, "Heavy call, Ann, 22:40", "23:20", "23:30")
  expect owed(tab) == ["Ann"]
  expect reasons(tab) == ["Two hard calls close together, 23:20"]
  tab.click("Mark done: Ann, Two hard calls close together")
  move_call(tab, "Heavy call, Ann, 23:20", "23:20", "23:31")
  expect owed(tab).is_empty()
}

test "a call that's moved into the recovery that it earned didn't break into it" {
  tab = start_shift()
  take_call(tab, "Ann", 10m, "Heavy")
  come_back_after(tab, 20m)
  move_call(tab, "Heavy call, Ann, 22:00", "22:12", "22:25")
  expect owed(tab).is_empty() and tab.texts(css(".timer"))[0] == "5:00 until 22:35"

  // Both stretches of recovery are still its own, after a reload and however often it's moved.
  come_back_after(tab, 10m)
  tab.reload()
  move_call(tab, "Heavy call, Ann, 22:12", "22:31", "22:33")
  move_call(tab, "Heavy call, Ann, 22:31", "22:01", "22:03")
  move_call(tab, "Heavy call, Ann, 22:01", "22:15", "22:18")
  expect owed(tab).is_empty()
}

test "a call that's moved into another call's recovery did break into it" {
  tab = start_shift()
  take_call(tab, "Ann", 10m, "Heavy")
  come_back_after(tab, 20m)
  take_call(tab, "Ann", 5m, "Light")
  move_call(tab, "Light call, Ann, 22:30", "22:15", "22:35")
  expect owed(tab) == ["Ann"]
  expect reasons(tab) == ["Answered during recovery, 22:15"]
}
