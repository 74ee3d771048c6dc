// Holding a debrief on the page. Each shift starts at 22:00.
import test_tabs { BrowserTab, css, open_tab }
import ./lead {
  breaks_listed, choose, come_back_after, copy_handover, doing, end_shift, log_lines, owed,
  prospects, reasons, save_times, start_shift, take_call,
}
import ./other_tab { make_last_tap_unheard }

with test_tabs

fn logged_debriefs(tab: BrowserTab) -> List<Text> {
  tab.click("Log")
  log_lines(tab).filter(line => line.starts_with("Debrief"))
}

test "a request during a debrief stays owed, and recovery runs on through it" {
  tab = start_shift()
  take_call(tab, "Ann", 10m, "Harrowing")
  come_back_after(tab, 2m)
  tab.click("Start debrief, Ann")
  come_back_after(tab, 3m)
  expect doing(tab)[0] == "In a debrief" and tab.texts(css(".timer"))[0] == "3:00 since 22:12"
  tab.click("Request support, Ann")
  come_back_after(tab, 5m)
  tab.click("Finish debrief, Ann")
  expect reasons(tab) == ["Asked for support, 22:15"]
  expect doing(tab)[0] == "Recovering" and tab.texts(css(".timer"))[0] == "10:00 until 22:30"
}

test "someone in a debrief is no cover, and a call that they answer anyway cuts it short" {
  tab = start_shift()
  for label in ["Request support, Bo", "Start debrief, Bo"] { tab.click(label) }
  come_back_after(tab, 5m)
  for name in ["Ann", "Cy", "Di"] { tab.click("Start call, {name}") }
  expect tab.is_visible("Nobody is free")
  come_back_after(tab, 5m)
  choose(tab, "Bo", "Answered a call anyway")
  come_back_after(tab, 10m)
  for name in lead.team { tab.click("End call as Light, {name}") }
  expect reasons(tab) == ["Asked for support, 22:00"]
  expect logged_debriefs(tab) == ["Debrief, Bo, 22:00, 22:10, 10 min"]
  tab.click("Handover")
  expect tab.texts(css(".gaps li > *")) == ["22:05–22:20", "15 min"]
}

test "the end of the shift cuts a debrief short, and someone who has left can't start another" {
  tab = start_shift()
  tab.click("Request support, Bo")
  come_back_after(tab, 10m)
  tab.click("Start debrief, Bo")
  come_back_after(tab, 10m)
  end_shift(tab)
  expect owed(tab) == ["Bo"] and not tab.is_visible("Start debrief, Bo")
  expect logged_debriefs(tab) == ["Debrief, Bo, 22:10, 22:20, 10 min"]

  tab.click("Board")
  lead.name_team(tab, ["Ann", "Cy", "Di", "Ed"])
  expect prospects(tab) == ["Bo", "No opening, as they aren’t on this shift"]
  expect owed(tab) == ["Bo"] and not tab.is_visible("Start debrief, Bo")
  tab.click("Mark done: Bo, Asked for support")
  expect owed(tab).is_empty()
}

test "a debrief isn't ended by marking its reasons done, but is by being marked away" {
  tab = start_shift()
  for label in ["Request support, Cy", "Start debrief, Cy", "Mark done: Cy, Asked for support"] {
    tab.click(label)
  }

  come_back_after(tab, 4m)
  expect doing(tab)[2] == "In a debrief" and owed(tab).is_empty()
  for label in ["1 done", "Reopen: Cy, Asked for support"] { tab.click(label) }
  choose(tab, "Cy", "Mark as away")
  expect doing(tab)[2] == "Away" and owed(tab) == ["Cy"]
  expect prospects(tab) == ["Cy", "No opening while they’re away"]
  expect logged_debriefs(tab) == ["Debrief, Cy, 22:00, 22:04, 4 min"]
}

test "one Undo takes back a debrief's start or end, with all that it marked done" {
  tab = start_shift()
  take_call(tab, "Ann", 10m, "Harrowing")
  for label in ["Request support, Ann", "Start debrief, Ann"] { tab.click(label) }
  come_back_after(tab, 5m)
  for (label, left, undone) in [
    ("Cut short, Ann", 2, "Undid cutting Ann’s debrief short."),
    ("Finish debrief, Ann", 0, "Undid finishing Ann’s debrief."),
  ] {
    tab.click(label)
    expect doing(tab)[0] == "Recovering" and owed(tab).size == left
    tab.click("Undo")
    expect tab.is_visible(undone) and owed(tab) == ["Ann", "Ann"] and not tab.is_visible("2 done")
    expect doing(tab)[0] == "In a debrief" and tab.texts(css(".timer"))[0] == "5:00 since 22:10"
  }

  tab.click("Undo")
  expect tab.is_visible("Undid the start of a debrief for Ann.") and doing(tab)[0] == "Recovering"
  expect logged_debriefs(tab).is_empty()
}

test "two tabs can't start a debrief each, even before one has heard of the other's" {
  tab = start_shift()
  for label in ["Request support, Ann", "Request support, Bo", "Start debrief, Ann"] {
    tab.click(label)
  }

  _ = make_last_tap_unheard(tab)
  tab.click("Start debrief, Bo")
  expect tab.is_visible("Another debrief is running.")
  expect doing(tab) == ["In a debrief", "Free", "Free", "Free"]
  open_tab("/").click("Finish debrief, Ann")
  expect owed(tab) == ["Bo"]
}

test "a missed debrief marks nothing done, and a reload keeps one that's in progress" {
  tab = start_shift()
  take_call(tab, "Ann", 10m, "Harrowing")
  come_back_after(tab, 50m)
  for label in ["Log", "Add a missed entry"] { tab.click(label) }
  tab.type("What it was", "Debrief")
  save_times(tab, "22:05", "22:15")
  expect tab.is_visible("That overlaps another call, break or debrief of theirs.")
  save_times(tab, "22:30", "22:45")
  expect logged_debriefs(tab) == ["Debrief, Ann, 22:30, 22:45, 15 min"]
  tab.click("Board")
  expect reasons(tab) == ["Harrowing call, 22:00"]

  tab.click("Start debrief, Ann")
  tab.reload()
  come_back_after(tab, 10m)
  tab.click("Finish debrief, Ann")
  expect tab.is_visible("None are owed.")
  tab.click("Undo")
  expect doing(tab)[0] == "In a debrief" and tab.texts(css(".timer"))[0] == "10:00 since 23:00"
  expect reasons(tab) == ["Harrowing call, 22:00"]
}

// Bo's line in the handover's table.
fn bos_load(tab: BrowserTab) -> Text {
  tab.click("Handover")
  tab.texts(css(".loads tbody tr:nth-child(2) > *")).join("|")
}

test "correcting or removing a debrief changes the handover's time, and reopens nothing" {
  tab = start_shift()
  for label in ["Request support, Bo", "Start debrief, Bo"] { tab.click(label) }
  for (length, labels) in [
    (4m, ["Cut short, Bo", "Start debrief, Bo"]),
    (20m, ["Finish debrief, Bo", "Start break, Bo"]),
  ] {
    come_back_after(tab, length)
    for label in labels { tab.click(label) }
  }

  come_back_after(tab, 11m)
  tab.click("Back now, Bo")
  expect tab.attribute(css("[aria-label='Debrief, 22:04–22:24']"), "data-tone") == "debrief"
  expect bos_load(tab) == "Bo|0|0|0 min|0 min|11 min|24 min|0"
  expect copy_handover(tab).lines().first_where(line => line.starts_with("- Bo"))
    == "- Bo: 0, from 0 calls (0 hard) in 0 min; 24 min in debriefs"

  for label in ["Log", "Correct: Debrief, Bo, 22:04"] { tab.click(label) }
  save_times(tab, "22:10", "22:24")
  expect bos_load(tab) == "Bo|0|0|0 min|0 min|11 min|18 min|0"
  for label in ["Log", "Correct: Debrief, Bo, 22:10", "Remove"] { tab.click(label) }
  expect bos_load(tab) == "Bo|0|0|0 min|0 min|11 min|4 min|0"
  expect tab.is_visible("None are owed.") and tab.is_visible("1 done")
}

test "one debrief settles three reasons, and is neither load nor a break" {
  tab = start_shift()
  take_call(tab, "Ann", 10m, "Harrowing")
  come_back_after(tab, 30m)
  take_call(tab, "Ann", 10m, "Heavy")
  tab.click("Request support, Ann")
  expect reasons(tab)
    == ["Harrowing call, 22:00", "Two hard calls close together, 22:40", "Asked for support, 22:50"]
  expect tab.texts(css(".debriefs .badge")) == ["3"] and doing(tab)[0] == "Recovering"
  expect prospects(tab) == ["Ann", "Can start now, with Bo free"]

  tab.click("Start debrief, Ann")
  come_back_after(tab, 15m)
  tab.click("Finish debrief, Ann")
  expect tab.is_visible("None are owed.") and doing(tab)[0] == "Free"
  expect logged_debriefs(tab) == ["Debrief, Ann, 22:50, 23:05, 15 min"]
  tab.click("Handover")
  expect tab.texts(css(".loads th"))[5..8] == ["Breaks", "Debriefs", "Load"]
  expect tab.texts(css(".loads tbody tr > *"))[5..8] == ["0 min", "15 min", "74"]
  tab.click("Board")
  come_back_after(tab, 40m)
  expect tab.texts(css(".breaks p"))[0] == "Ann due at 00:30"
}

test "a debrief goes before breaks that are nearly due, and after overdue ones unless it's asked for" {
  tab = start_shift()
  take_call(tab, "Cy", 10m, "Harrowing")
  come_back_after(tab, 110m)
  expect prospects(tab) == ["Cy", "Can start now, with Ann free"]
  expect breaks_listed(tab) == [
    "Ann due at 00:30", "Likely opening at 00:15",
    "Bo due at 00:30", "Likely opening at 00:30",
    "Cy due at 00:30", "Likely opening at 00:45",
    "Di due at 00:30", "Likely opening at 01:00",
  ]
  expect tab.count(css(".breaks button")) == 0 and tab.is_visible("Start break, Ann")

  come_back_after(tab, 35m)
  tab.click("Request support, Bo")
  expect prospects(tab) == ["Bo", "Can start now, with Ann free", "Cy", "Likely opening at 01:50"]
  expect breaks_listed(tab) == [
    "Ann overdue by 5 min", "Likely opening at 00:50",
    "Bo overdue by 5 min", "Likely opening at 01:05",
    "Cy overdue by 5 min", "Likely opening at 01:20",
    "Di overdue by 5 min", "Likely opening at 01:35",
  ]
}

test "a second debrief waits for the first, which keeps its place if it's cut short" {
  tab = start_shift()
  for (label, pause) in [
    ("Request support, Cy", 1m),
    ("Request support, Bo", 1m),
    ("Start debrief, Cy", 3m),
  ] {
    tab.click(label)
    come_back_after(tab, pause)
  }

  expect prospects(tab) == ["Cy", "In a debrief now", "Bo", "Likely opening at 22:17"]
  expect not tab.is_visible("Start debrief, Bo")
  come_back_after(tab, 5m)
  tab.click("Cut short, Cy")
  expect reasons(tab) == ["Asked for support, 22:00", "Asked for support, 22:01"]
  expect prospects(tab) == ["Cy", "Can start now, with Ann free", "Bo", "Likely opening at 22:25"]
}

test "a debrief's opening needs cover, but it can be started without one" {
  tab = start_shift()
  (are_away, prospect) =
    each((false, "Likely opening at 22:25"), (true, "No opening while everyone else is away"))
  tab.click("Start call, Ann")
  come_back_after(tab, 5m)
  for name in ["Bo", "Cy", "Di"] {
    if are_away { choose(tab, name, "Mark as away") } else { tab.click("Start call, {name}") }
  }

  come_back_after(tab, 5m)
  tab.click("End call as Harrowing, Ann")
  expect prospects(tab) == ["Ann", prospect]
  tab.click("Start debrief, Ann")
  expect doing(tab)[0] == "In a debrief" and tab.is_visible("Nobody is free")
}

test "a break falls due during a debrief, and is listed even if it has no opening" {
  tab = start_shift()
  for name in ["Ann", "Bo", "Di"] { choose(tab, name, "Mark as away") }
  for label in ["Request support, Cy", "Start debrief, Cy"] { tab.click(label) }
  come_back_after(tab, 3h)
  expect breaks_listed(tab) == ["Cy overdue by 30 min", "No opening while everyone else is away"]
}
