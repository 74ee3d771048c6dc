import test_tabs { css, open_tab, wait }
import ./lead { copy_handover, doing, end_shift, name_team, open_board, owed, start_shift, team }
import ./other_tab { saved_text }

with test_tabs

test "the sample opens in the small hours, and its time can be wound on" {
  tab = open_board()
  tab.click("Try a sample night")
  expect tab.texts(css(".clock")) == ["03:40"]
  expect doing(tab) == ["Recovering", "On a call", "Free", "Free"]
  expect owed(tab) == ["Tom", "Maya"]
  for _ in 0..3 { tab.click("Skip 5 min") }
  wait(1s)
  expect tab.texts(css(".clock")) == ["03:55"] and doing(tab)[0] == "Free"
}

test "the sample has a suggestion, and a handover with gaps, loads and debriefs" {
  tab = open_board()
  tab.click("Try a sample night")
  expect tab.is_visible("Kofi answers next")
  expect tab.texts(css(".points")) == ["Strain 57", "Strain 50", "Strain 42", "Strain 11"]
  tab.click("Handover")
  expect tab.texts(css(".totals dd")) == ["20", "5", "31 min", "2"]
  expect tab.texts(css(".gaps li > div")) == ["23:14–23:19", "01:20–01:41", "03:05–03:10"]
  expect tab.texts(css(".loads tbody strong"))
    == ["Maya", "118", "Tom", "96", "Ines", "87", "Kofi", "48"]
}

test "nothing that's done in the sample reaches the real board" {
  tab = start_shift()
  tab.click("Request support, Cy")
  for _ in 0..2 { tab.click("Undo") }
  real = saved_text(tab)

  tab.click("Try a sample night")
  tab.click("Request support, Kofi")
  tab.click("Start call, Kofi")
  tab.click("Undo")
  expect doing(tab)[3] == "Free"
  tab.click("Leave the sample")
  expect saved_text(tab) == real and owed(tab) == ["Cy"]
  expect tab.texts(css(".clock")) == ["22:00"] and tab.is_disabled("Undo")
}

test "a debrief that another tab raises during the sample is listed afterward" {
  tab = open_board()
  tab.click("Try a sample night")
  other = open_tab("/")
  name_team(other, team)
  other.click("Request support, Bo")
  tab.click("Mark done: Maya, Harrowing call")
  expect owed(tab) == ["Tom"] and owed(other) == ["Bo"]
  if each(false, true) { tab.reload() } else { tab.click("Leave the sample") }
  expect owed(tab) == ["Bo"]
}

test "the sample's copied handover says that it's a sample, and a real one after it doesn't" {
  tab = open_board()
  tab.click("Try a sample night")
  expect copy_handover(tab).lines()[0].contains("sample")

  tab.click("Leave the sample")
  name_team(tab, team)
  real = copy_handover(tab)
  expect real.starts_with("Night Line handover:") and not real.contains("sample")
}

test "whatever leaves the page, on paper or as text, says that it's a sample just when it is" {
  set_time_limit(120s)
  (tab, is_sample) = (open_board(), each(false, true))
  if is_sample {
    for label in ["Try a sample night", "End call as Light, Tom"] { tab.click(label) }
  } else {
    name_team(tab, team)
  }

  if each(false, true) { end_shift(tab) }

  for section in ["Board", "Log", "Handover"] {
    tab.click(section)
    tab.set_printing(true)
    expect tab.is_visible("This is a sample night.") == is_sample
    tab.set_printing(false)
  }

  expect copy_handover(tab).lines()[0].contains("sample") == is_sample
}
