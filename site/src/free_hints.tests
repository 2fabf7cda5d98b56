import test_tabs { BoundingBox, BrowserTab, css, open_tab, wait }
import ./playing {
  click_all, cut_first_snowflake, first_hint, fold, follow_last, free_hint, give_up, hint, open_out,
  solve_first_puzzle,
}
import ./reading { cuts_are_right, folds, hint_label, hints, solved, stars, start_up }

with test_tabs

test "a repeat is promised to be free, and so is anything on the last star" {
  tab = open_tab("/")
  expect first_hint(tab) == start_up and stars(tab) == 2
  expect free_hint(tab) == start_up and stars(tab) == 2 and hints(tab) == [start_up]
  follow_last(tab)
  expect hint(tab) == "Keep 1 fold. Then: Fold right, between E and F." and stars(tab) == 1
  expect hint_label(tab) == "Free hint"
}

test "the label keeps up with Unfold and a reload, but ignores a fold that's being aimed" {
  tab = open_tab("/?envelope=riddle-2")
  _ = first_hint(tab)
  follow_last(tab)
  expect hint_label(tab) == "Hint"
  tab.click("Unfold")
  expect hint_label(tab) == "Free hint"
  tab.reload()
  expect hint_label(tab) == "Free hint"
  tab.click("Fold left")
  expect folds(tab).size == 1
  expect free_hint(tab) == start_up and folds(tab).is_empty() and stars(tab) == 2
}

test "a first hint on the last star isn't asked about, but is listed and counted" {
  tab = open_tab("/")
  for name in ["A1", "B1", "C1", "D1", "E1", "F1"] { tab.click("Punch {name}") }
  expect stars(tab) == 2 and hint_label(tab) == "Hint"
  tab.click("Punch G1")
  expect stars(tab) == 1
  expect free_hint(tab) == start_up and hints(tab) == [start_up] and stars(tab) == 1
  solve_first_puzzle(tab)
  cut_first_snowflake(tab)
  open_out(tab)
  expect tab.texts(css("#result p"))[0].ends_with(" You took 1 hint.")
}

test "folds that a hint has said to check are accepted for nothing" {
  tab = open_tab("/")
  for (way, size) in [("up", 6), ("right", 5), ("left", 1)] { fold(tab, way, size) }
  expect first_hint(tab) == "Keep 2 folds. Then check." and hint_label(tab) == "Free hint"
  follow_last(tab)
  expect free_hint(tab) == solved and stars(tab) == 2
}

test "while cutting, the promise is made for the same spot, and for right cuts" {
  tab = open_tab("/")
  solve_first_puzzle(tab)
  expect first_hint(tab) == "Cut F3 with the level petal."
  expect stars(tab) == 2 and hint_label(tab) == "Free hint"
  tab.click("Cut F3")
  expect tab.count(css(".cut.round")) == 1 and hint_label(tab) == "Free hint"
  click_all(tab, ["Level petal", "Cut F3"])
  expect hint_label(tab) == "Hint"
  tab.click("Mend all")
  cut_first_snowflake(tab)
  expect free_hint(tab) == cuts_are_right and stars(tab) == 2
}

test "after giving up, every hint is free" {
  tab = open_tab("/?envelope=riddle-5")
  give_up(tab)
  expect free_hint(tab) == "Cut F9 with the falling petal."
  wait(5s)
  click_all(tab, ["Falling petal", "Cut F9"])
  expect tab.texts(css(".followed")) == hints(tab) and hint_label(tab) == "Free hint"
}

// Where the two buttons are, measured from the practice sheet.
fn buttons(tab: BrowserTab) -> List<BoundingBox> {
  sheet = tab.bounding_box(css("#practice .board"))
  tab.bounding_boxes(css(".asking button"))
    .map(box => BoundingBox { ..box, x: box.x - sheet.x, y: box.y - sheet.y })
}

// The button is at its narrowest at 897 px, where the boards first stand three abreast.
test "the label changes in both tabs, on one line, and keeps the focus and the buttons' places" {
  width = each(320, 897)
  (first, second) = (open_tab("/"), open_tab("/"))
  for tab in [first, second] { tab.resize(width, 700) }
  before = buttons(first)
  first.press_in("Hint", "enter")
  first.press_in("Yes", "enter")
  expect first.is_focused("Free hint")
  for tab in [first, second] {
    expect hint_label(tab) == "Free hint" and buttons(tab) == before
    expect not tab.overflows_horizontally(css("html, button.hint"))
  }

  first.click("Next envelope")
  expect hint_label(first) == "Hint"
}
