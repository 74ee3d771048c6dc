// Lets a page test read the saved board, and write it as another tab would.
import test_tabs { BrowserTab }

// This isn't taken from desk.stet, so that the tests fail if the page stops looking here.
const storage_key = "night-line-board"

pub fn saved_text(tab: BrowserTab) -> Text? { tab.stored(:unsent, storage_key) }

// The page takes this for another tab's save. If it isn't heard, the page finds out only when it
// next reads the board, as a tab that was frozen does.
pub fn save_elsewhere(tab: BrowserTab, text: Text?, is_heard: Bool = true) {
  tab.store(:unsent, storage_key, text, is_heard: is_heard)
}

// Turns the last tap into another tab's, of which this one hasn't heard, and returns what's saved.
//
// A real second tab won't do, since the first hears of its taps at once. So the test makes the tap
// itself, and this keeps what it saved. Undo then puts the page back as it was, and the kept board
// is stored again behind the page's back. The tap mustn't list a debrief, as Undo would keep that.
pub fn make_last_tap_unheard(tab: BrowserTab) -> Text? {
  theirs = saved_text(tab)
  tab.click("Undo")
  save_elsewhere(tab, theirs, is_heard: false)
  theirs
}
