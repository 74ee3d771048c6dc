// What a shift lead does and reads, for the page tests to share.
import test_tabs { BrowserTab, css, open_blank_tab, wait }
import time

pub const team: List<Text> = ["Ann", "Bo", "Cy", "Di"]

// By default it's 22:00 on March 1, in a zone that isn't UTC.
pub fn open_board(at: Str = "2027-03-02T03:00:00Z") -> BrowserTab {
  tab = open_blank_tab()
  tab.set_time_zone("America/New_York")
  wait((time.parse(at) else panic("not a time")) - Clock.now().round_down(1s))
  tab.visit("/")
  tab
}

pub fn name_team(tab: BrowserTab, names: [Text]) {
  for i, name in names { tab.type("Counselor {i + 1}", name) }
  tab.click("Start the shift")
}

pub fn start_shift() -> BrowserTab {
  tab = open_board()
  name_team(tab, team)
  tab
}

// This leaves the tab on the handover.
pub fn end_shift(tab: BrowserTab) {
  for label in ["Handover", "End the shift", "End it"] { tab.click(label) }
}

// Ends the shift, and starts another once `gap` has passed.
pub fn change_shift(tab: BrowserTab, names: [Text], gap: Duration = 0s) {
  end_shift(tab)
  tab.click("Board")
  come_back_after(tab, gap)
  name_team(tab, names)
}

// Lets time pass with the page hidden, which is quicker than drawing every second of it.
pub fn come_back_after(tab: BrowserTab, length: Duration) {
  tab.hide()
  wait(length)
  tab.show()
}

pub fn take_call(tab: BrowserTab, name: Str, length: Duration, drain: Str) {
  tab.click("Start call, {name}")
  come_back_after(tab, length)
  tab.click("End call as {drain}, {name}")
}

pub fn choose(tab: BrowserTab, name: Str, item: Str) {
  tab.click("More for {name}")
  tab.click(item)
}

pub fn rename(tab: BrowserTab, wrong: Str, right: Str) {
  choose(tab, wrong, "Correct the name")
  tab.type("Name", right)
  tab.click("Save")
}

// Fills in the open form for a missed or corrected entry.
pub fn save_times(tab: BrowserTab, from: Str, to: Str) {
  tab.type("Started", from)
  tab.type("Ended", to)
  tab.click("Save")
}

// This leaves the tab on the handover.
pub fn copy_handover(tab: BrowserTab) -> Text {
  for label in ["Handover", "Copy as text"] { tab.click(label) }
  tab.copied() else panic("nothing was copied")
}

// A card's name, what they're doing, the timer, the strain and the count of calls.
pub fn card(tab: BrowserTab, seat: Int) -> Text {
  tab.texts(css(".counselor h2, .doing, .timer, .strain > span"))[seat * 5..][..5].join(", ")
}

pub fn doing(tab: BrowserTab) -> List<Text> { tab.texts(css(".doing")) }

// The name on each row, once for each of its reasons.
pub fn owed(tab: BrowserTab) -> List<Text> {
  var names = List<Text>()
  for i, name in tab.texts(css(".owed strong")) {
    names += List.filled(tab.count(css(".person:nth-child({i + 1}) .reasons li")), name)
  }

  names
}

pub fn reasons(tab: BrowserTab) -> List<Text> { tab.texts(css(".owed small")) }

// Each row's name, and what it says of an opening.
pub fn prospects(tab: BrowserTab) -> List<Text> { tab.texts(css(".owed strong, .owed .opening")) }

// When each break is due, and what's said of its opening.
pub fn breaks_listed(tab: BrowserTab) -> List<Text> { tab.texts(css(".breaks p, .breaks small")) }

// The log's rows, with a comma between the cells and without the buttons.
pub fn log_lines(tab: BrowserTab) -> List<Text> {
  tab.texts(css(".log tbody tr > *")).chunks(6).map(cells => cells[..5].join(", "))
}

// The width in a bar's style, such as "30%".
pub fn width_of(tab: BrowserTab, selector: Str) -> Text {
  (tab.attribute(css(selector), "style") else "").replace("width:", "").replace(";", "").trim()
}
