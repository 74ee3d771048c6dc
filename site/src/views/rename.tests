// Each shift starts at 22:00.
import test_tabs { BrowserTab, css, open_tab, role }
import ../lead {
  breaks_listed, card, change_shift, choose, come_back_after, copy_handover, doing, end_shift,
  log_lines, owed, prospects, reasons, rename, start_shift, take_call,
}
import ../other_tab { make_last_tap_unheard, save_elsewhere, saved_text }

with test_tabs

fn cards(tab: BrowserTab) -> List<Text> { tab.texts(css(".counselor h2")) }

test "a corrected name has the whole shift's calls, everywhere, and a reload keeps it" {
  tab = start_shift()
  take_call(tab, "Ann", 10m, "Steady")
  rename(tab, "Ann", " Anna ")
  if each(false, true) { tab.reload() }
  expect card(tab, 0) == "Anna, Free, 0:00 since 22:10, Strain 12, 1 call"
  expect tab.texts(css(".names span")) == ["Anna", "Bo", "Cy", "Di", "Cover"]
  expect tab.attribute(css("[aria-label='Anna’s night'] .block"), "aria-label")
    == "Steady call, 22:00–22:10"

  tab.click("Log")
  expect log_lines(tab) == ["Steady call, Anna, 22:00, 22:10, 10 min"]
  expect copy_handover(tab).lines().filter(line => line.contains("Ann"))
    == ["- Anna: 12, from 1 call (0 hard) in 10 min; 0 min in debriefs"]
  expect tab.texts(css(".loads tbody strong")) == ["Anna", "12", "Bo", "0", "Cy", "0", "Di", "0"]
}

test "a call goes on as its counselor's name is corrected, which is all that the menu offers then" {
  tab = start_shift()
  tab.click("Start call, Bo")
  come_back_after(tab, 5m)
  tab.click("More for Bo")
  expect tab.texts(css("[role=menuitem]")) == ["Correct the name"]
  tab.press("escape")

  rename(tab, "Bo", "Beau")
  expect card(tab, 1) == "Beau, On a call, 5:00 since 22:00, Strain 0, 0 calls"
  come_back_after(tab, 5m)
  for label in ["End call as Light, Beau", "Log"] { tab.click(label) }
  expect log_lines(tab) == ["Light call, Beau, 22:00, 22:10, 10 min"]
}

test "recovery goes on as a name is corrected" {
  tab = start_shift()
  take_call(tab, "Cy", 10m, "Heavy")
  come_back_after(tab, 2m)
  rename(tab, "Cy", "Sy")
  expect card(tab, 2) == "Sy, Recovering, 8:00 until 22:20, Strain 27, 1 call"
  expect tab.is_visible("Ann answers next")
}

test "a name that's refused gets a reason, and neither that nor Cancel is a step for Undo" {
  tab = start_shift()
  tab.reload()  // Undo now has no steps.
  choose(tab, "Ann", "Correct the name")
  expect tab.value("Name") == "Ann" and tab.is_focused("Name")
  for (typed, reason) in [
    ("", "A name can’t be empty."),
    ("bo", "Two names are the same. Add an initial to tell them apart."),
    ("   ", "A name can’t be empty."),
  ] {
    tab.type("Name", typed)
    tab.click("Save")
    expect tab.texts(css("dialog [role=alert]")) == [reason]
  }

  tab.type("Name", "Anna")
  tab.click("Cancel")
  expect cards(tab) == lead.team and tab.is_disabled("Undo")
  expect doing(tab) == List.filled(4, Text("Free"))  // N is also the key that starts a call.
  rename(tab, "Ann", "ANN")
  expect tab.is_visible("ANN answers next") and not tab.is_disabled("Undo")
}

test "a corrected name can have 24 characters, as one can at the start of a shift" {
  tab = start_shift()
  rename(tab, "Ann", "W".repeat(25))
  expect cards(tab)[0] == "W".repeat(24)
}

test "one Undo takes back a corrected name, and saving the name as it was isn't a step" {
  tab = start_shift()
  come_back_after(tab, 5m)
  tab.click("Start break, Di")
  come_back_after(tab, 5m)
  rename(tab, "Di", "Dee")
  tab.click("Undo")
  expect tab.is_visible("Undid correcting Di’s name to Dee.")
  expect card(tab, 3) == "Di, On a break, 5:00 since 22:05, Strain 0, 0 calls"
  rename(tab, "Di", each("Di", " Di "))
  tab.click("Undo")
  expect tab.is_visible("Undid the start of a break for Di.") and doing(tab)[3] == "Free"
}

test "the next shift offers a corrected name, and that person stays on under it" {
  tab = start_shift()
  take_call(tab, "Ann", 10m, "Steady")
  rename(tab, "Ann", "Anna")
  end_shift(tab)
  tab.click("Board")
  expect [1, 2, 3, 4].map(i => tab.value("Counselor {i}")) == ["Anna", "Bo", "Cy", "Di"]
  tab.click("Start the shift")
  expect card(tab, 0) == "Anna, Free, 0:00 since 22:10, Strain 12, 0 calls"
  come_back_after(tab, 95m)
  expect tab.texts(css(".breaks p"))[0] == "Anna due at 00:30"
}

test "someone whose name is corrected keeps their place in the turns and the breaks" {
  tab = start_shift()
  come_back_after(tab, 2h)
  rename(tab, "Ann", "Zoe")
  expect tab.is_visible("Zoe answers next")
  expect breaks_listed(tab)[..2] == ["Zoe due at 00:30", "Can go now, with Bo free"]
}

test "someone whose name is corrected is still waiting for support, and isn't announced again" {
  tab = start_shift()
  tab.click("Request support, Ann")
  expect tab.is_visible("Ann is owed a debrief.")
  rename(tab, "Ann", "Anna")
  expect not tab.is_visible("Anna is owed a debrief.")
  expect tab.texts(css(".support"))[0] == "Waiting for support"
    and tab.is_visible("Bo answers next")
  expect prospects(tab) == ["Anna", "Can start now, with Bo free"]
  expect copy_handover(tab).lines().last() == "- Anna: Asked for support, 22:00 on Mar 1"
  tab.click("Undo")
  expect owed(tab) == ["Ann"]
}

test "a debrief that's in progress is finished under a corrected name, and can be reopened" {
  tab = start_shift()
  take_call(tab, "Ann", 10m, "Harrowing")
  tab.click("Start debrief, Ann")
  rename(tab, "Ann", "Anna")
  tab.reload()
  for label in ["Request support, Anna", "Finish debrief, Anna"] { tab.click(label) }
  expect tab.texts(css(".owed strong, .owed small")) == ["Anna", "Asked for support, 22:10"]
  rename(tab, "Anna", "Hanna")
  for label in ["1 done", "Reopen: Hanna, Harrowing call"] { tab.click(label) }
  expect owed(tab) == ["Hanna", "Hanna"]
}

test "a debrief that outlasts the Undo of a corrected name goes back to the old one" {
  tab = start_shift()
  rename(tab, "Ann", "Anna")
  for label in ["Request support, Anna", "Undo", "Undo"] { tab.click(label) }
  expect owed(tab) == ["Ann"] and tab.texts(css(".support"))[0] == "Waiting for support"
}

test "the form says so if a name would bring a debrief from an earlier shift" {
  tab = start_shift()
  for name in ["Ann", "Bo"] { tab.click("Request support, {name}") }
  change_shift(tab, ["Ann", "Bp", "Cy", "Di"])
  choose(tab, "Bp", "Correct the name")
  for typed in ["Ann", "Beau"] {
    tab.type("Name", typed)
    expect tab.count(css("dialog .warning")) == 0
  }

  tab.type("Name", "Bo")
  expect tab.texts(css("dialog .warning"))
    == ["Bo is owed a debrief from an earlier shift. With this name, it becomes theirs."]
  tab.click("Save")
  expect tab.texts(css(".support"))[1] == "Waiting for support"
  tab.click("Undo")
  expect owed(tab) == ["Ann", "Bo"] and tab.texts(css(".support"))[1] == "Request support"
}

test "two tabs can't give two people one name, even before one has heard of the other's" {
  tab = start_shift()
  rename(tab, "Bo", "Jo")
  theirs = make_last_tap_unheard(tab)
  rename(tab, "Cy", "jo")
  expect tab.has_text(role(:alert), "Two names are the same.")
  expect saved_text(tab) == theirs
}

test "a form that's left open doesn't overwrite another tab's correction" {
  (other, tab) = (start_shift(), open_tab("/"))
  choose(tab, "Ann", "Correct the name")
  rename(other, "Ann", "Anna")
  tab.type("Name", "Anne")
  tab.click("Save")
  expect tab.is_visible("That name has been changed since you opened it.")
  expect cards(other)[0] == "Anna"
}

test "the form for a name closes if another shift replaces this one, though its end wasn't seen" {
  tab = start_shift()
  come_back_after(tab, 1m)
  change_shift(tab, ["Ann", "Flo", "Gus", "Hal"])

  // Undo goes back to the first shift, and the second then arrives whole, as another tab's save.
  theirs = saved_text(tab)
  for _ in 0..2 { tab.click("Undo") }
  choose(tab, "Bo", "Correct the name")
  expect tab.count(css("dialog")) == 1
  save_elsewhere(tab, theirs)
  expect tab.count(css("dialog")) == 0
}

test "a name that's left in the form, and then corrected, keeps last night's debrief" {
  tab = start_shift()
  take_call(tab, "Di", 10m, "Harrowing")
  change_shift(tab, lead.team, gap: 23h + 50m)
  rename(tab, "Di", "Flo")
  expect owed(tab) == ["Di"]
}

test "last night's reasons keep their name through a correction, and tonight's take the new one" {
  tab = start_shift()
  take_call(tab, "Di", 10m, "Harrowing")
  tab.click("Request support, Di")
  change_shift(tab, lead.team, gap: 23h + 50m)
  come_back_after(tab, 5m)
  tab.click("Request support, Di")
  expect not tab.is_visible("Request support, Di")
  come_back_after(tab, 1m)
  choose(tab, "Di", "Correct the name")
  tab.type("Name", "Flo")
  expect tab.texts(css("dialog .warning"))
    == ["Di’s debriefs from earlier shifts stay under that name."]
  tab.click("Save")
  expect tab.texts(css(".owed strong, .owed .opening, .owed small")) == [
    "Di",
    "No opening, as they aren’t on this shift",
    "Harrowing call, 22:00 on Mar 1",
    "Asked for support, 22:10 on Mar 1",
    "Flo",
    "Can start now, with Ann free",
    "Asked for support, 22:05",
  ]

  for label in ["Start debrief, Flo", "Finish debrief, Flo"] { tab.click(label) }
  expect owed(tab) == ["Di", "Di"]
  expect copy_handover(tab).lines().last()
    == "- Di: Harrowing call, 22:00 on Mar 1; Asked for support, 22:10 on Mar 1"
}

test "a debrief that began before a name was corrected is finished whole, and the form says so" {
  tab = start_shift()
  tab.click("Request support, Di")
  change_shift(tab, lead.team)
  tab.click("Start debrief, Di")
  choose(tab, "Di", "Correct the name")
  expect tab.has_text(css("dialog .warning"), "Finish will still mark done all that was owed")
  tab.type("Name", "Flo")
  tab.click("Save")
  expect owed(tab) == ["Di"]
  tab.click("Finish debrief, Flo")
  expect tab.is_visible("None are owed.")
}

// Bo's heavy call ended at 22:10. It's 22:11, and the next shift has him as "Bp".
fn start_with_a_slip() -> BrowserTab {
  tab = start_shift()
  take_call(tab, "Bo", 10m, "Heavy")
  change_shift(tab, ["Ann", "Bp", "Cy", "Di"], gap: 1m)
  tab
}

test "someone whose name is mended to the one that they had in the last shift stays on" {
  tab = start_with_a_slip()
  tab.reload()
  come_back_after(tab, 1m)
  rename(tab, "Bp", "Bo")
  expect card(tab, 1) == "Bo, Recovering, 8:00 until 22:20, Strain 27, 0 calls"
  expect copy_handover(tab)
    .lines()
    .has("- Bo: 0, from 0 calls (0 hard) in 0 min; 0 min in debriefs")
  for label in ["Board", "Undo"] { tab.click(label) }
  expect card(tab, 1) == "Bp, Free, 1:00 since 22:11, Strain 0, 0 calls"

  rename(tab, "Bp", "Bo")
  expect owed(tab).is_empty()
  come_back_after(tab, 18m)
  take_call(tab, "Bo", 10m, "Heavy")
  expect tab.texts(css(".owed strong, .owed small"))
    == ["Bo", "Two hard calls close together, 22:30"]
  come_back_after(tab, 65m)
  expect tab.texts(css(".breaks p")).has("Bo due at 00:30")
}

test "someone whose name is mended stays on only from that moment, and nothing counts twice" {
  tab = start_with_a_slip()
  for name in ["Ann", "Cy", "Di"] { tab.click("Start call, {name}") }
  come_back_after(tab, 4m)
  rename(tab, "Bp", "Bo")
  expect tab.is_visible("Nobody is free")
  come_back_after(tab, 15m)
  tab.click("Handover")
  expect tab.texts(css(".gaps li > *")) == ["22:15–22:20", "5 min"]
  tab.click("Board")
  for (wrong, right) in [("Bo", "Bo"), ("Bo", "Beau"), ("Beau", "Bo")] {
    rename(tab, wrong, right)
    expect card(tab, 1) == "{right}, Free, 10:00 since 22:20, Strain 24, 0 calls"
  }
}

test "two cards that swap names lose no recovery, and three Undos swap them back" {
  tab = start_shift()
  for name in ["Ann", "Bo"] { tab.click("Start call, {name}") }
  come_back_after(tab, 10m)
  for label in ["End call as Harrowing, Ann", "End call as Heavy, Bo"] { tab.click(label) }
  change_shift(tab, ["Bo", "Ann", "Cy", "Di"], gap: 1m)
  for (wrong, right) in [("Bo", "X"), ("Ann", "Bo"), ("X", "Ann")] { rename(tab, wrong, right) }
  expect card(tab, 0) == "Ann, Recovering, 19:00 until 22:30, Strain 47, 0 calls"
  expect card(tab, 1) == "Bo, Recovering, 19:00 until 22:30, Strain 27, 0 calls"
  expect owed(tab) == ["Ann"] and reasons(tab) == ["Harrowing call, 22:00 on Mar 1"]

  for _ in 0..3 { tab.click("Undo") }
  expect card(tab, 0) == "Bo, Recovering, 9:00 until 22:20, Strain 27, 0 calls"
  expect card(tab, 1) == "Ann, Recovering, 19:00 until 22:30, Strain 47, 0 calls"
  expect owed(tab) == ["Ann"] and reasons(tab) == ["Harrowing call, 22:00 on Mar 1"]
}

test "a request from the last shift's final second keeps its name, and is listed with no date" {
  tab = start_shift()
  come_back_after(tab, 10m)
  tab.click("Request support, Di")
  change_shift(tab, lead.team)
  rename(tab, "Di", "Flo")
  expect prospects(tab) == ["Di", "No opening, as they aren’t on this shift"]
  expect reasons(tab) == ["Asked for support, 22:10"]
  expect copy_handover(tab).lines().last() == "- Di: Asked for support, 22:10 on Mar 1"
}
