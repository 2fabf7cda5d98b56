// The presses with which page tests play.
import test_tabs { BrowserTab, css, open_tab, wait }
import ./reading { hint_question, hints, notice }
import ./rules/cutting { Die }
import ./rules/geometry { all_spots, spot_name }

pub fn click_all(tab: BrowserTab, labels: [Str]) {
  for label in labels { tab.click(label) }
}

// Folds with the arrows and the slider. The smallest flap has size 1.
pub fn fold(tab: BrowserTab, way: Str, size: Int) {
  tab.click("Fold {way}")
  tab.type("Size of the flap", "{size}")
  tab.click("Fold")
}

pub fn give_up(tab: BrowserTab) { click_all(tab, ["Give up and open the envelope", "Open it"]) }

// The first puzzle is folded up in half, and then to the right between columns E and F.
pub fn solve_first_puzzle(tab: BrowserTab) {
  fold(tab, "up", 6)
  fold(tab, "right", 5)
  tab.click("Check my folds")
  wait(1s)
}

// A new tab, in which the first puzzle has just been solved.
pub fn ready_to_cut() -> BrowserTab {
  tab = open_tab("/")
  expect tab.count(css(".wanted")) == 0
  solve_first_puzzle(tab)
  expect tab.is_focused(css("#request"))
  tab
}

// In the first puzzle, the paper from F1 to L6 never moves. So copying that part of the request
// onto the folded sheet has to give the whole snowflake.
pub fn cut_first_snowflake(tab: BrowserTab) {
  for die in Die.all {
    tab.click(die.title)
    for spot in all_spots() {
      name = spot_name(spot)
      if spot.x > 10
          and spot.y < 12
          and tab.count(css(".wanted.{die.name}[data-spot={name}]")) > 0 {
        tab.click("Cut {name}")
      }
    }
  }
}

pub fn open_out(tab: BrowserTab) {
  tab.click("Open it out")
  wait(2s)
}

// Presses Hint for an envelope's first, and says yes.
pub fn first_hint(tab: BrowserTab) -> Text {
  tab.click("Hint")
  expect tab.is_visible(hint_question)
  tab.click("Yes")
  notice(tab)
}

// These press the button where it shouldn't ask, and fail if it has the other label.
pub fn hint(tab: BrowserTab) -> Text { press_unasked(tab, "Hint") }
pub fn free_hint(tab: BrowserTab) -> Text { press_unasked(tab, "Free hint") }

fn press_unasked(tab: BrowserTab, label: Str) -> Text {
  tab.click(label)
  expect not tab.is_visible(hint_question)
  notice(tab)
}

pub fn follow_last(tab: BrowserTab) { tab.click("Follow hint {hints(tab).size}") }

// A new tab, in which the first puzzle has been solved for two stars, and its snowflake cut.
pub fn ready_to_open() -> BrowserTab {
  tab = open_tab("/")
  for row in 1..=4 { tab.click("Punch G{row}") }
  solve_first_puzzle(tab)
  cut_first_snowflake(tab)
  tab
}
