import test_tabs { BrowserTab, css }
import ../lead { change_shift, choose, come_back_after, start_shift, take_call, team }

with test_tabs

// Where a block starts and how wide it is, in percent.
fn place(tab: BrowserTab, lane: Str, label: Str) -> Text {
  style = tab.attribute(css("[aria-label='{lane}'] [aria-label='{label}']"), "style")
  (style else "").replace(" ", "").replace(";", " ").trim()
}

test "each thing is drawn in its own lane, at its own time" {
  tab = start_shift()
  choose(tab, "Di", "Mark as away")
  come_back_after(tab, 12m)
  take_call(tab, "Bo", 30m, "Heavy")
  tab.click("Start call, Ann")
  come_back_after(tab, 6m)
  tab.click("Start break, Cy")
  come_back_after(tab, 3m)
  tab.click("Back now, Cy")
  come_back_after(tab, 9m)

  // The window is two hours wide.
  expect tab.texts(css(".hours small")) == ["22:00", "23:00"]
  expect place(tab, "Ann’s night", "On a call, 22:42–23:00") == "left:35% width:15%"
  expect place(tab, "Bo’s night", "Heavy call, 22:12–22:42") == "left:10% width:25%"
  expect place(tab, "Bo’s night", "Recovery, 22:42–22:52").starts_with("left:35% width:8.33")
  expect place(tab, "Cy’s night", "Break, 22:48–22:51") == "left:40% width:2.5%"
  expect place(tab, "Di’s night", "Away, 22:00–23:00") == "left:0% width:50%"
  expect place(tab, "Cover", "Nobody free, 22:48–22:51") == "left:40% width:2.5%"
  expect tab.count(css(".block")) == 6

  // Bo's strain jumps to 31, and has lost a tenth of that by now. The lane's floor is at 70.
  outline = tab.attribute(css("[aria-label='Bo’s night'] polygon"), "points")
  expect outline == "0.0,70 35.0,70 35.0,39 50.0,42 50.0,70"
}

test "strain from the last shift is drawn as it fades, but not the call that it came from" {
  tab = start_shift()
  take_call(tab, "Bo", 25m, "Heavy")
  change_shift(tab, team, gap: 2h)
  come_back_after(tab, 72m)
  outline = tab.attribute(css("[aria-label='Bo’s night'] polygon"), "points")
  expect outline == "0.0,70 0.0,60 0.0,60 50.0,70 60.0,70 60.0,70"
  expect tab.count(css(".block[data-tone=heavy]")) == 0
}

test "the openings for breaks are drawn ahead of now" {
  tab = start_shift()
  come_back_after(tab, 140m)
  expect place(tab, "Di’s night", "Opening for a break, 01:05–01:20") == "left:92.5% width:7.5%"
}

test "a shift that was left running for days still has only a few labels" {
  tab = start_shift()
  come_back_after(tab, 99h)
  expect tab.count(css(".hours small")) == 10
}

test "someone can have an opening for a debrief and another for a break" {
  tab = start_shift()
  come_back_after(tab, 125m)
  tab.click("Request support, Di")
  expect place(tab, "Di’s night", "Opening for a debrief, 00:05–00:20") == "left:62.5% width:7.5%"
  expect place(tab, "Di’s night", "Opening for a break, 01:05–01:20") == "left:92.5% width:7.5%"
}
