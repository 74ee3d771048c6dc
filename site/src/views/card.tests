import test_tabs { BrowserTab, css, wait }
import ../lead {
  change_shift, choose, come_back_after, doing, reasons, rename, start_shift, take_call, width_of,
}

with test_tabs

test "each card shows what its counselor is doing, and for how long" {
  tab = start_shift()
  choose(tab, "Di", "Mark as away")
  take_call(tab, "Ann", 25m, "Heavy")
  tab.click("Start call, Bo")
  wait(5s)
  tab.click("Start break, Cy")
  wait(60s)
  expect doing(tab) == ["Recovering", "On a call", "On a break", "Away"]
  expect tab.texts(css(".timer"))
    == ["8:55 until 22:35", "1:05 since 22:25", "1:00 since 22:25", "26:05 since 22:00"]
  expect tab.texts(css(".points")) == ["Strain 30", "Strain 0", "Strain 0", "Strain 0"]
  expect tab.texts(css(".strain .muted")) == ["1 call", "0 calls", "0 calls", "0 calls"]
  expect width_of(tab, "[aria-label=Ann] .meter div") == "30%"
}

test "recovery can be lengthened, and ends by itself" {
  tab = start_shift()
  take_call(tab, "Bo", 5m, "Harrowing")
  tab.click("Add 10 min, Bo")
  come_back_after(tab, 30m - 1s)
  expect doing(tab)[1] == "Recovering"
  wait(1s)
  expect doing(tab)[1] == "Free"
}

test "a double tap adds recovery only once" {
  tab = start_shift()
  choose(tab, "Ann", "Give 10 min of recovery")
  tab.double_click("Add 10 min, Ann")
  expect tab.texts(css(".timer"))[0] == "20:00 until 22:20"
}

test "a phone shows the initial that tells two names apart" {
  tab = lead.open_board()
  lead.name_team(tab, ["Christopher A", "Christopher B", "Alexandra M", "Alexandra K"])
  tab.resize(360, 800)
  expect not tab.overflows_horizontally(css(".counselor h2"))
}

test "a card in a debrief has a tone of its own, and its buttons stay level with the others" {
  tab = start_shift()
  for label in ["Request support, Bo", "Start debrief, Bo"] { tab.click(label) }
  expect tab.attribute(css(".counselor[aria-label=Bo]"), "data-tone") == "debrief"
  tab.resize(360, 800)
  expect tab.bounding_box("Finish debrief, Bo").y == tab.bounding_box("Start call, Ann").y
}

// What the last card says of support, and whether it has the + that requests it again.
fn support(tab: BrowserTab) -> (Text, Bool) {
  (tab.texts(css(".support"))[3], tab.count(css(".support .again")) == 1)
}

test "a card has a + while it's waiting for support only from an earlier shift" {
  tab = start_shift()
  tab.click("Request support, Di")
  come_back_after(tab, 10m)
  change_shift(tab, lead.team)
  come_back_after(tab, 5m)
  rename(tab, "Di", "DI")
  expect support(tab) == ("Waiting for support", true)

  tab.click("Request support, DI")
  expect tab.texts(css(".owed strong")) == ["Di"]
  expect reasons(tab) == ["Asked for support, 22:00 on Mar 1", "Asked for support, 22:15"]
  expect support(tab) == ("Waiting for support", false)

  tab.click("Mark done: DI, Asked for support")
  expect reasons(tab) == ["Asked for support, 22:00 on Mar 1"]
  expect support(tab) == ("Waiting for support", true)
}
