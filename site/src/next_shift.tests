// What the page remembers when one shift follows on from another. The first starts at 22:00.
import test_tabs { css }
import ./lead {
  breaks_listed, card, change_shift, choose, come_back_after, doing, log_lines, owed, prospects,
  reasons, start_shift, take_call, team,
}

with test_tabs

test "someone who asked for support in the last shift goes last until they've had it" {
  tab = start_shift()
  tab.click("Request support, Bo")
  come_back_after(tab, 30m)
  change_shift(tab, ["bo", "Ann", "Ed", "Di"])
  expect tab.is_visible("Ann answers next")
  expect tab.texts(css(".support"))[0] == "Waiting for support"
  for name in ["Ann", "Ed", "Di"] { tab.click("{name} picked up") }
  for _ in 0..3 { tab.click("Undo") }
  tab.click("Mark done: Bo, Asked for support")
  expect tab.is_visible("bo answers next")
}

test "a call from the last shift counts toward strain and a debrief, but isn't this shift's load" {
  tab = start_shift()
  take_call(tab, "Ann", 10m, "Heavy")
  come_back_after(tab, 20m)
  change_shift(tab, ["Ann", "Bo", "Cy", "Ed"])
  tab.reload()
  expect tab.texts(css(".strain > span"))[..2] == ["Strain 24", "0 calls"]
  expect tab.is_visible("Bo answers next")
  tab.click("Log")
  expect tab.is_visible("Nothing has been recorded yet.")
  tab.click("Handover")
  expect tab.texts(css(".loads tbody tr > *"))[..8].join("|") == "Ann|0|0|0 min|0 min|0 min|0 min|0"

  tab.click("Board")
  take_call(tab, "Ann", 10m, "Heavy")
  expect owed(tab) == ["Ann"]
  expect reasons(tab) == ["Two hard calls close together, 22:30"]
}

test "hard calls count as close through two changes of shift, for up to 90 minutes" {
  tab = start_shift()
  take_call(tab, "Ann", 10m, "Heavy")
  for pause in [20m, 30m] {
    come_back_after(tab, pause)
    change_shift(tab, team)
  }

  (pause, debriefs) = each((40m, 1), (41m, 0))
  come_back_after(tab, pause)
  take_call(tab, "Ann", 50m - pause, "Heavy")
  expect owed(tab).size == debriefs
}

test "a break that's nearly due is still due in the next shift" {
  tab = start_shift()
  come_back_after(tab, 140m)
  change_shift(tab, ["Ann", "Bo", "Cy", "Ed"], gap: 5m)
  expect breaks_listed(tab) == [
    "Ann due at 00:30", "Can go now, with Bo free",
    "Bo due at 00:30", "Likely opening at 00:40",
    "Cy due at 00:30", "Likely opening at 00:55",
  ]
  come_back_after(tab, 105m)
  expect tab.is_visible("Ed due at 02:55")
}

test "an hour between shifts starts the count toward a break again" {
  tab = start_shift()
  come_back_after(tab, 140m)
  change_shift(tab, ["Ann", "Bo", "Cy", "Ed"], gap: 1h)
  come_back_after(tab, 105m)
  expect tab.texts(css(".breaks p")) == ["Ann", "Bo", "Cy", "Ed"].map(it => "{it} due at 03:50")
}

test "someone who's away is still away in the next shift, and isn't counted as cover" {
  tab = start_shift()
  choose(tab, "Di", "Mark as away")
  come_back_after(tab, 90m)
  change_shift(tab, team)
  expect doing(tab) == ["Free", "Free", "Free", "Away"]
  for name in team[..3] { tab.click("Start call, {name}") }
  expect tab.is_visible("Nobody is free")
  come_back_after(tab, 20m)
  for name in team[..3] { tab.click("End call as Light, {name}") }
  tab.click("Handover")
  expect tab.texts(css(".gaps li > *")) == ["23:30–23:50", "20 min"]
}

test "time away is carried over a gap of less than an hour, and a break never is" {
  tab = start_shift()
  choose(tab, "Di", "Mark as away")
  tab.click("Start break, Cy")
  come_back_after(tab, 90m)
  (gap, expected) = each((59m, "Away"), (60m, "Free"))
  change_shift(tab, team, gap: gap)
  expect doing(tab) == ["Free", "Free", "Free", expected]
}

test "someone stays on though their name is typed with other spaces, or another I" {
  tab = lead.open_board()
  lead.name_team(tab, ["Mary Jo", "Aydın", "Cy", "Di"])
  for name in ["Mary Jo", "Aydın"] { tab.click("Start call, {name}") }
  come_back_after(tab, 10m)
  for name in ["Mary Jo", "Aydın"] { tab.click("End call as Heavy, {name}") }
  change_shift(tab, ["Mary  Jo", "AYDIN", "Cy", "Di"], gap: 1m)
  expect doing(tab) == ["Recovering", "Recovering", "Free", "Free"]
  expect tab.texts(css(".timer"))[..2] == ["9:00 until 22:20", "9:00 until 22:20"]
  expect tab.texts(css(".points"))[..2] == ["Strain 27", "Strain 27"]
  expect tab.is_visible("Cy answers next")
}

test "someone who starts a shift away has their recovery and strain when they come back" {
  tab = start_shift()
  take_call(tab, "Di", 10m, "Harrowing")
  choose(tab, "Di", "Mark as away")
  come_back_after(tab, 5m)
  change_shift(tab, team, gap: 5m)
  expect card(tab, 3) == "Di, Away, 0:00 since 22:20, Strain 45, 0 calls"
  expect prospects(tab) == ["Di", "No opening while they’re away"]

  come_back_after(tab, 5m)
  tab.click("Back now, Di")
  expect card(tab, 3) == "Di, Recovering, 5:00 until 22:30, Strain 44, 0 calls"
  tab.click("Log")
  expect log_lines(tab) == ["Away, Di, 22:20, 22:25, 5 min", "Recovery, Di, 22:20, 22:30, 10 min"]
}

test "time away on each side of a change of shift doesn't add up to an hour's rest" {
  tab = start_shift()
  choose(tab, "Di", "Mark as away")
  come_back_after(tab, 40m)
  change_shift(tab, team)
  come_back_after(tab, 40m)
  tab.click("Back now, Di")
  come_back_after(tab, 25m)
  expect tab.texts(css(".breaks p")) == team.map(name => "{name} due at 00:30")
}

test "a request for support from the last shift goes ahead of the breaks that were overdue" {
  tab = start_shift()
  tab.click("Request support, Bo")
  come_back_after(tab, 160m)
  change_shift(tab, team)
  expect prospects(tab) == ["Bo", "Can start now, with Ann free"]
  expect breaks_listed(tab) == [
    "Ann overdue by 10 min", "Likely opening at 00:55",
    "Bo overdue by 10 min", "Likely opening at 01:10",
    "Cy overdue by 10 min", "Likely opening at 01:25",
    "Di overdue by 10 min", "Likely opening at 01:40",
  ]
}
