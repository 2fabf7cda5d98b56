// What page tests read from the page, and the sentences that several of them expect. Nothing here
// presses anything.
import test_tabs { BrowserTab, css }
import ./rules/geometry { all_spots, spot_name }

pub const solved = "Solved! Your folds match at every allowed spot."
pub const hint_question = "A hint can cost a star. Take one?"
pub const start_up = "Start with: Fold up, between 6 and 7."
pub const cuts_are_right = "Your cuts are right. Open it out."
pub const fell_behind = "Another tab had played on, so that move wasn't made."
pub const not_saved = "Your changes couldn't be saved on this device."

// The spots that have an element which matches `selector`, in reading order.
pub fn marked(tab: BrowserTab, selector: Str) -> Text {
  names = all_spots().map(spot => spot_name(spot))
  names.filter(name => tab.count(css("{selector}[data-spot={name}]")) > 0).join(" ")
}

pub fn notice(tab: BrowserTab) -> Text { tab.texts(css(".status-bar p")).join("") }

// The spots that have been punched, in order. The log has entries such as "1 G6, 4 holes".
pub fn punched(tab: BrowserTab) -> List<Text> {
  tab.texts(css(".entry")).map(entry => "{entry.cut(',').0.words().list()[1]}")
}

pub fn cost(tab: BrowserTab) -> Text { tab.texts(css(".cost b"))[0].cut(' ').0 }

pub fn folds(tab: BrowserTab) -> List<Text> { tab.texts(css(".folds li")) }

// The stars in the status bar, or else in another part of the page, such as "#result".
pub fn stars(tab: BrowserTab, within: Str = ".score") -> Int { tab.count(css("{within} .earned")) }

pub fn hints(tab: BrowserTab) -> List<Text> { tab.texts(css(".hints span")) }

pub fn hint_label(tab: BrowserTab) -> Text { tab.name_of(css("button.hint")) }

// The titles of the snowflakes in the window, which has the newest first.
pub fn hung(tab: BrowserTab) -> List<Text> { tab.texts(css(".window a")) }
