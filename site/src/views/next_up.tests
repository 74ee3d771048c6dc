import test_tabs { BrowserTab, css, wait }
import ../lead { choose, come_back_after, doing, start_shift, take_call }

with test_tabs

fn banner(tab: BrowserTab) -> List<Text> { tab.texts(css(".verdict > *")) }

test "the banner suggests someone, says why, and starts their call" {
  tab = start_shift()
  expect banner(tab) == ["Ann answers next", "Level with Bo, who’s second in line."]
  tab.click("Start break, Bo")
  take_call(tab, "Ann", 10m, "Steady")
  tab.click("Back now, Bo")
  tab.click("Cy picked up")
  expect banner(tab) == ["Di answers next", "Level with Bo on strain, and free for longer."]
  tab.click("Di picked up")
  expect banner(tab) == ["Bo answers next", "Strain 0, against 12 for Ann, who’s second in line."]
  expect tab.texts(css(".counselor.next h2")) == ["Bo"]
  tab.click("Bo picked up")
  expect banner(tab) == ["Ann answers next", "Nobody else is free."]
}

test "someone in recovery isn't suggested, even when that leaves nobody" {
  tab = start_shift()
  tab.click("Start call, Ann")
  tab.click("Start break, Bo")
  come_back_after(tab, 1m)
  choose(tab, "Cy", "Mark as away")
  take_call(tab, "Di", 5m, "Heavy")
  come_back_after(tab, 10m - 1s)
  expect banner(tab)
    == ["Nobody is free", "The line has been uncovered for 14:59. Di’s recovery ends at 22:16."]
  expect tab.count(css(".next-up button, .counselor.next")) == 0
  wait(1s)
  expect banner(tab)[0] == "Di answers next"
}

test "a double tap doesn't start the next person's call too" {
  tab = start_shift()
  tab.double_click("Ann picked up")
  expect doing(tab) == ["On a call", "Free", "Free", "Free"]
}
