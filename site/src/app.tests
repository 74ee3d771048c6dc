import test_tabs { css, open_tab }
import ./lead { doing, end_shift, name_team, open_board, start_shift, take_call }

with test_tabs

test "two tabs share one board, and a reload keeps it" {
  first = start_shift()
  second = open_tab("/")
  first.click("Start call, Ann")
  second.click("Start break, Cy")
  first.reload()
  expect doing(first) == ["On a call", "Free", "On a break", "Free"]
  expect doing(second) == doing(first)
  expect first.texts(css(".clock")) == ["22:00"]
}

test "the keys start the suggested call once, undo it and change the section" {
  tab = start_shift()
  tab.key_down("n")
  tab.key_repeat("n")
  tab.key_up("n")
  expect doing(tab) == ["On a call", "Free", "Free", "Free"]
  tab.press("ctrl+z")
  tab.press("h")
  expect tab.is_visible("Morning handover")

  // The lead can't see who's suggested from here, so this does nothing.
  tab.press("n")
  tab.press("b")
  expect doing(tab) == ["Free", "Free", "Free", "Free"]
  tab.press("?")
  expect tab.has_text(css("dialog"), "light 4, steady 10, heavy 25, harrowing 45")
  expect tab.has_text(css("dialog"), "Each person who’s owed a debrief gets 15 min for it")
  expect tab.has_text(css("dialog"), "Choose “Correct the name”")
  expect tab.has_text(css("dialog"), "A debrief from an earlier shift stays under its old name.")
}

test "nothing is cut off, on a phone, a tablet or a laptop" {
  set_time_limit(120s)
  tab = open_board()
  tab.click("Try a sample night")
  for width in [360, 820, 1280] {
    tab.resize(width, 800)
    for name in ["Board", "Log", "Handover"] {
      tab.click(name)
      expect not tab.overflows_horizontally(css("html"))
    }

    expect tab.bounding_box(css(".loads table")).width < tab.bounding_box(css(".loads")).width
  }
}

test "whatever is tapped, the suggested counselor's card says that they're free" {
  set_time_limit(120s)
  tab = start_shift()
  take_call(tab, "Ann", 5m, "Heavy")
  tab.reload()  // After this, a random Undo can't take back the whole shift.
  for _ in 0..60 {
    tab.run_random_steps(2)
    expect tab.texts(css(".counselor.next .doing")).all(text => text == "Free")
  }
}

test "nothing that's opened for one shift is still open once another has replaced it" {
  set_time_limit(120s)
  (other, tab) = (start_shift(), open_tab("/"))
  take_call(other, "Ann", 5m, "Light")
  (screen, opener) = each(
    ("Handover", css(".screen-title .primary")),
    ("Log", css(".screen-title button")),
    ("Log", css(".log tbody button")),
  )

  tab.click(screen)
  tab.click(opener)
  expect tab.count(css("dialog")) == 1

  // The other tab ends the shift, or takes it back altogether.
  if each(true, false) {
    end_shift(other)
    other.click("Board")
  } else {
    for _ in 0..3 { other.click("Undo") }
  }

  name_team(other, ["Ed", "Flo", "Gus", "Hal"])
  expect tab.count(css("dialog")) == 0
}

test "every name that can be typed is shown whole, wherever the board has it" {
  set_time_limit(120s)
  tab = open_board()
  names: List<Text> = ["W".repeat(24), "Alexandra Montgomery A", "Mary-Catherine O’Donnell", "Bo"]
  name_team(tab, names)
  for name in names { tab.click("Request support, {name}") }
  lead.come_back_after(tab, 3h)
  for width in [360, 820, 1280] {
    tab.resize(width, 800)
    for place in [
      ".counselor h2", ".next-up button", ".verdict", ".items li", ".names span", "html",
    ] {
      expect (width, place, tab.overflows_horizontally(css(place))) == (width, place, false)
    }

    // The timeline's names stay level with their lanes.
    for i, lane in tab.bounding_boxes(css(".lane")) {
      label = tab.bounding_boxes(css(".names span"))[i]
      expect (label.y, label.height) == (lane.y, lane.height)
    }
  }
}
