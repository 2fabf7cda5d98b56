// Helpers with which page tests read the drawings back.
import test_tabs { BrowserTab, css, wait }
import ./rules/cutting { Die }
import ./rules/geometry { all_spots, spot_name }

// The spots that have an element which matches `selector`, in reading order.
pub fn marked(tab: BrowserTab, selector: Str) -> Text {
  names = all_spots().map(spot => spot_name(spot))
  names.filter(name => tab.count(css("{selector}[data-spot={name}]")) > 0).join(" ")
}

pub fn notice(tab: BrowserTab) -> Text { tab.texts(css(".status-bar p")).join("") }

pub const fell_behind = "Another tab had played on, so that move wasn't made."
pub const not_saved = "Your changes couldn't be saved on this device."

// The spots that have been punched, in order. The log has entries such as "1 G6, 4 holes".
pub fn punched(tab: BrowserTab) -> List<Text> {
  tab.texts(css(".entry")).map(entry => "{entry.cut(',').0.words().list()[1]}")
}

pub fn cost(tab: BrowserTab) -> Text { tab.texts(css(".cost b"))[0].cut(' ').0 }

pub fn folds(tab: BrowserTab) -> List<Text> { tab.texts(css(".folds li")) }

// Folds with the arrows and the slider. The smallest flap has size 1.
pub fn fold(tab: BrowserTab, way: Str, size: Int) {
  tab.click("Fold {way}")
  tab.type("Size of the flap", "{size}")
  tab.click("Fold")
}

// The first puzzle is folded up in half, and then to the right between columns E and F.
pub fn solve_first_puzzle(tab: BrowserTab) {
  fold(tab, "up", 6)
  fold(tab, "right", 5)
  tab.click("Check my folds")
  wait(1s)
}

// In the first puzzle, the paper from F1 to L6 never moves. So copying that part of the request
// onto the folded sheet has to give the whole snowflake.
pub fn cut_first_snowflake(tab: BrowserTab) {
  for die in Die.all {
    tab.click(die.title)
    for spot in all_spots() {
      name = spot_name(spot)
      if spot.x > 10
          and spot.y < 12
          and tab.count(css(".wanted.{die.name}[data-spot={name}]")) > 0 {
        tab.click("Cut {name}")
      }
    }
  }
}

pub fn open_out(tab: BrowserTab) {
  tab.click("Open it out")
  wait(2s)
}

pub fn stars(tab: BrowserTab) -> Int { tab.count(css(".score .earned")) }

pub fn hints(tab: BrowserTab) -> List<Text> { tab.texts(css(".hints span")) }

pub const hint_question = "A hint can cost a star. Take one?"

// Presses Hint for an envelope's first, and says yes.
pub fn first_hint(tab: BrowserTab) -> Text {
  tab.click("Hint")
  expect tab.is_visible(hint_question)
  tab.click("Yes")
  notice(tab)
}

// These press the button where it shouldn't ask, and fail if it has the other label.
pub fn hint(tab: BrowserTab) -> Text { press_unasked(tab, "Hint") }
pub fn free_hint(tab: BrowserTab) -> Text { press_unasked(tab, "Free hint") }

fn press_unasked(tab: BrowserTab, label: Str) -> Text {
  tab.click(label)
  expect not tab.is_visible(hint_question)
  notice(tab)
}

pub fn hint_label(tab: BrowserTab) -> Text { tab.name_of(css("button.hint")) }

pub fn follow_last(tab: BrowserTab) { tab.click("Follow hint {hints(tab).size}") }
