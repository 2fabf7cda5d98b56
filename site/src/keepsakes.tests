import test_tabs { BrowserTab, css, open_tab, wait }
import ./playing {
  click_all, cut_first_snowflake, first_hint, fold, follow_last, free_hint, give_up, open_out,
  ready_to_open, solve_first_puzzle,
}
import ./reading { hung, notice, stars }

with test_tabs

test "the result waits for the sheet to open, and gives the score" {
  tab = ready_to_open()
  tab.click("Open it out")
  expect notice(tab) == "Opening it out…" and tab.count(css("#result")) == 0
  wait(2s)
  expect tab.is_visible("You found its folds in 4 punches. Par is 3.")
  expect stars(tab, within: "#result") == 2 and tab.count(css(".creases")) == 4
}

test "a finished snowflake hangs in the window, and leads back to its envelope" {
  tab = ready_to_open()
  wanted = tab.attribute(css(".wanted[data-spot=F6]"), "d") else "nothing"
  expect not tab.is_visible("Your window")
  open_out(tab)
  tab.click("Open another")
  tab.reload()
  expect tab.is_visible("Your window") and tab.is_visible("No. 2")
  expect hung(tab) == ["Note no. 1"] and stars(tab, within: ".window") == 2
  expect (tab.attribute(css(".window .ornament path"), "d") else "").contains(wanted)
  tab.click(css(".window a"))
  expect tab.count(css("#result")) == 1
}

test "leaving while the sheet opens loses nothing" {
  tab = ready_to_open()
  tab.click("Open it out")
  tab.click("Next envelope")
  expect tab.count(css("#practice .facet")) == 1 and hung(tab).size == 1
}

test "the saved picture has every hole" {
  tab = ready_to_open()
  open_out(tab)
  tab.click("Save the picture")
  file = tab.downloads()[0]
  expect file.name == "snowflake-note-1.svg"
  expect file.text().count("z") == 44
}

test "the result says when a wrong guess was counted" {
  tab = open_tab("/")
  fold(tab, "up", 6)
  tab.click("Check my folds")
  tab.click("Flatten")
  solve_first_puzzle(tab)
  cut_first_snowflake(tab)
  open_out(tab)
  expect tab.texts(css("#result p"))
    == ["You found its folds in 2 punches, counting two for each wrong guess. Par is 3."]
}

fn expect_to_finish(tab: BrowserTab, earned: Int, card: Str) {
  cut_first_snowflake(tab)
  open_out(tab)
  expect tab.texts(css("#result p")) == [card] and stars(tab, within: "#result") == earned
  tab.reload()
  expect tab.texts(css("#result p")) == [card] and stars(tab, within: ".window") == earned
}

test "the card counts a hint, and the snowflake hangs with the stars that are left" {
  tab = open_tab("/")
  tab.click("Punch G6")
  fold(tab, "right", 5)
  _ = first_hint(tab)
  _ = free_hint(tab)
  follow_last(tab)
  tab.click("Check my folds")
  wait(1s)
  expect_to_finish(tab, 2, "You found its folds in 1 punch. Par is 3. You took 1 hint.")
}

test "the card counts hints about folds and about cuts alike" {
  tab = open_tab("/")
  click_all(
    tab,
    each(
      ["Hint", "Yes", "Follow hint 1", "Hint", "Follow hint 2", "Free hint"],
      ["Fold up", "Fold", "Hint", "Yes", "Follow hint 1", "Free hint", "Hint"],
    ),
  )
  wait(1s)
  expect_to_finish(tab, 1, "You found its folds in 0 punches. Par is 3. You took 2 hints.")
}

test "the card counts hints that were taken after giving up" {
  tab = open_tab("/")
  give_up(tab)
  tab.click("Free hint")
  wait(2s)
  expect_to_finish(
    tab,
    0,
    "You opened the envelope, but the snowflake is your own work. You took 1 hint.",
  )
}
