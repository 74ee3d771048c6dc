import test_tabs { css }
import ../lead { breaks_listed, choose, come_back_after, doing, start_shift }

with test_tabs

test "overdue breaks get openings one at a time, around a call" {
  tab = start_shift()
  expect breaks_listed(tab) == ["None are due. The next is due at 00:30."]
  tab.click("Start break, Di")
  come_back_after(tab, 20m)
  tab.click("Back now, Di")
  come_back_after(tab, 140m)
  tab.click("Start call, Ann")
  expect breaks_listed(tab) == [
    "Bo overdue by 10 min", "Can go now, with Cy free",
    "Cy overdue by 10 min", "Likely opening at 00:55",
    "Ann overdue by 10 min", "Likely opening at 01:10",
    "Di due at 00:50", "Likely opening at 01:25",
  ]
  expect tab.is_visible("Di answers next")

  tab.click("Send Bo on a break")
  expect doing(tab) == ["On a call", "On a break", "Free", "Free"]
  expect breaks_listed(tab)[..2] == ["Cy overdue by 10 min", "Likely opening at 00:55"]
  expect tab.count(css(".breaks button")) == 0
}

test "an overdue break is listed even if it has no opening" {
  tab = start_shift()
  for name in ["Ann", "Bo", "Di"] { choose(tab, name, "Mark as away") }
  come_back_after(tab, 3h)
  expect breaks_listed(tab) == ["Cy overdue by 30 min", "No opening while everyone else is away"]
}
