import test_tabs { css }
import ../lead {
  change_shift, choose, come_back_after, copy_handover, owed, reasons, start_shift, take_call,
}

with test_tabs

test "the board notices hard calls, and says why each debrief is owed" {
  tab = start_shift()
  take_call(tab, "Ann", 10m, "Heavy")
  expect tab.is_visible("None are owed.")
  take_call(tab, "Bo", 15m, "Harrowing")
  expect tab.is_visible("Bo is owed a debrief.")
  take_call(tab, "Ann", 5m, "Heavy")
  choose(tab, "Bo", "Answered a call anyway")
  come_back_after(tab, 9h)
  tab.reload()
  expect owed(tab) == ["Bo", "Bo", "Ann"]
  expect reasons(tab) == [
    "Harrowing call, 22:10",
    "Answered during recovery, 22:30",
    "Two hard calls close together, 22:25",
  ]
}

test "someone who asks for support goes last until they've had it" {
  tab = start_shift()
  tab.click("Request support, Ann")
  expect tab.is_visible("Bo answers next") and tab.is_visible("Waiting for support")
  tab.click("Mark done: Ann, Asked for support")
  expect tab.is_visible("Ann answers next") and not tab.is_visible("Waiting for support")
}

test "the banner warns if the only people who are free have asked for support" {
  tab = start_shift()
  for name in ["Ann", "Bo", "Cy"] { tab.click("Request support, {name}") }
  expect tab.is_visible("Everyone else who’s free has asked for support.")
  tab.click("Di picked up")
  expect tab.is_visible("Everyone who’s free has asked for support. Check in first if you can.")
}

test "a double tap marks only one debrief done, and it can be reopened" {
  tab = start_shift()
  for name in ["Ann", "Bo", "Cy"] { tab.click("Request support, {name}") }
  come_back_after(tab, 7m)
  tab.double_click("Mark done: Bo, Asked for support")
  expect owed(tab) == ["Ann", "Cy"]
  tab.click("1 done")
  expect tab.is_visible("Asked for support, done at 22:07")
  tab.click("Reopen: Bo, Asked for support")
  expect owed(tab) == ["Ann", "Cy", "Bo"]
}

test "each person has one row, and those who are waiting for support come first" {
  tab = start_shift()
  take_call(tab, "Di", 5m, "Harrowing")
  take_call(tab, "Bo", 5m, "Harrowing")
  take_call(tab, "Ann", 5m, "Harrowing")
  tab.click("Request support, Ann")
  change_shift(tab, ["Ann", "BO", "Cy", "Di"], gap: 5m)
  tab.click("Request support, BO")
  expect tab.texts(css(".owed strong")) == ["Bo", "Ann", "Di"]
  expect tab.texts(css(".debriefs .badge")) == ["5"]

  copied = copy_handover(tab)
  expect tab.texts(css(".owed strong")) == ["Bo", "Ann", "Di"]
  expect tab.texts(css(".totals dd"))[3] == "5"
  expect copied.ends_with("""
    Debriefs owed:
    - Bo: Harrowing call, 22:05 on Mar 1; Asked for support, 22:20 on Mar 1
    - Ann: Harrowing call, 22:10 on Mar 1; Asked for support, 22:15 on Mar 1
    - Di: Harrowing call, 22:00 on Mar 1
    """)

  tab.click("Mark done: BO, Asked for support")
  expect owed(tab) == ["Ann", "Ann", "Di", "Bo"]
}
