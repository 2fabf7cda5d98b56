// Helpers with which page tests read the drawings back.
import test_tabs { BrowserTab, css }
import ./rules/geometry { all_spots, spot_name }

// The spots that have an element which matches `selector`, in reading order.
pub fn marked(tab: BrowserTab, selector: Str) -> Text {
  names = all_spots().map(spot => spot_name(spot))
  names.filter(name => tab.count(css("{selector}[data-spot={name}]")) > 0).join(" ")
}

pub fn notice(tab: BrowserTab) -> Text { tab.texts(css(".status-bar p")).join("") }

pub fn cost(tab: BrowserTab) -> Text { tab.texts(css(".cost b")).join("") }

pub fn folds(tab: BrowserTab) -> List<Text> { tab.texts(css(".folds li")) }

// Folds with the arrows and the slider. The smallest flap has size 1.
pub fn fold(tab: BrowserTab, way: Str, size: Int) {
  tab.click("Fold {way}")
  tab.type("Size of the flap", "{size}")
  tab.click("Fold")
}

// The first puzzle is folded up in half, and then to the right between columns E and F.
pub fn solve_first_puzzle(tab: BrowserTab) {
  fold(tab, "up", 6)
  fold(tab, "right", 5)
  tab.click("Check my folds")
}
