// What the page remembers when one shift follows on from another. The first starts at 22:00.
import test_tabs { css }
import ./lead { change_shift, come_back_after, start_shift }

with test_tabs

test "someone who asked for support in the last shift goes last until they've had it" {
  tab = start_shift()
  tab.click("Request support, Bo")
  come_back_after(tab, 30m)
  change_shift(tab, ["bo", "Ann", "Ed", "Di"])
  expect tab.is_visible("Ann answers next")
  expect tab.texts(css(".support"))[0] == "Waiting for support"
  for name in ["Ann", "Ed", "Di"] { tab.click("{name} picked up") }
  for _ in 0..3 { tab.click("Undo") }
  tab.click("Mark done: Bo, Asked for support")
  expect tab.is_visible("bo answers next")
}
