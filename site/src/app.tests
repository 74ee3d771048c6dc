import test_tabs { css, open_tab }
import ./lead { doing, start_shift }

with test_tabs

test "two tabs share one board, and a reload keeps it" {
  first = start_shift()
  second = open_tab("/")
  first.click("Start call, Ann")
  second.click("Start break, Cy")
  first.reload()
  expect doing(first) == ["On a call", "Free", "On a break", "Free"]
  expect doing(second) == doing(first)
  expect first.texts(css(".clock")) == ["22:00"]
}
