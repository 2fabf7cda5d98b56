import test_tabs { css, open_blank_tab, open_tab, wait }
import ./playing { fold, give_up, solve_first_puzzle }
import ./reading { cost, folds, notice }

with test_tabs

test "the page fits a phone, and its news never shifts the boards" {
  tab = open_tab("/")
  tab.resize(360, 740)
  height = tab.bounding_box(css(".status-bar")).height
  tab.click("Punch G6")
  expect tab.bounding_box(css(".status-bar")).height == height
  expect not tab.overflows_horizontally(css("html"))
  solve_first_puzzle(tab)
  expect tab.bounding_box(css(".status-bar")).height == height
  expect not tab.overflows_horizontally(css("html"))
}

test "a finger can punch and fold" {
  tab = open_blank_tab()
  tab.add_touch_screen()
  tab.resize(390, 800)
  tab.visit("/")
  tab.tap("Punch G6")
  tab.finger_down(css(".draggable"), 180.0, 30.0)
  tab.finger_move(css(".draggable"), 180.0, 220.0)
  tab.finger_up()
  wait(1s)
  expect cost(tab) == "1" and folds(tab) == ["Fold down, between 4 and 5"]
}

test "nothing is animated for someone who prefers less motion" {
  tab = open_tab("/")
  tab.set_reduced_motion(true)
  give_up(tab)
  expect tab.count(css("#cutting .facet")) == 4
}

test "random presses break nothing, at either stage" {
  set_time_limit(120s)
  tab = open_tab("/")
  if each(false, true) { solve_first_puzzle(tab) }
  tab.run_random_steps(60)
}

test "a wrong guess doesn't shift the boards on the narrowest phone" {
  tab = open_tab("/")
  tab.resize(320, 640)
  height = tab.bounding_box(css(".status-bar")).height
  tab.click("Punch L1")
  fold(tab, "up", 6)
  tab.click("Check my folds")
  expect notice(tab) == "Not quite. Punch 2, at F1, shows the difference. That counts as two."
  expect tab.bounding_box(css(".status-bar")).height == height
}
