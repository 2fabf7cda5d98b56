import test_tabs { css, open_blank_tab, open_tab, wait }
import ./playing { click_all, give_up, open_out, solve_first_puzzle }
import ./reading { cost, folds, hung, marked, notice, solved, stars }

with test_tabs

test "a finger can punch and fold" {
  tab = open_blank_tab()
  tab.add_touch_screen()
  tab.resize(390, 800)
  tab.visit("/")
  tab.tap("Punch G6")
  tab.finger_down(css(".draggable"), 180.0, 30.0)
  tab.finger_move(css(".draggable"), 180.0, 220.0)
  tab.finger_up()
  wait(1s)
  expect cost(tab) == "1" and folds(tab) == ["Fold down, between 4 and 5"]
}

test "nothing is animated for someone who prefers less motion" {
  tab = open_tab("/")
  tab.set_reduced_motion(true)
  give_up(tab)
  expect tab.count(css("#cutting .facet")) == 4
}

test "random presses break nothing, at either stage" {
  set_time_limit(120s)
  tab = open_tab("/")
  if each(false, true) { solve_first_puzzle(tab) }
  tab.run_random_steps(60)
}

test "the README's example solves Note 1, and finishes its snowflake for three stars" {
  tab = open_tab("/?envelope=note-1")
  tab.click("Punch G6")
  expect marked(tab, "#copy .hole") == "D6 G6 D7 G7"
  click_all(tab, ["Fold up", "Fold", "Fold right"])
  tab.press("left")
  tab.click("Fold")
  expect folds(tab) == ["Fold up, between 6 and 7", "Fold right, between E and F"]
  tab.click("Check my folds")
  expect notice(tab) == solved
  wait(1s)
  for (shape, spots) in [
    ("Round", "H4 F6"),
    ("Upright petal", "F4 I6"),
    ("Rising petal", "G4 F5 G5 H5 G6"),
    ("Level petal", "F3 H6"),
  ] {
    tab.click(shape)
    for spot in spots.words() { tab.click("Cut {spot}") }
  }

  open_out(tab)
  expect notice(tab) == "Just the snowflake that was asked for."
  expect stars(tab, within: "#result") == 3 and hung(tab) == ["Note no. 1"]
}
