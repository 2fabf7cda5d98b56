import test_tabs { css, open_blank_tab, open_tab, wait }
import ./playing { give_up, solve_first_puzzle }
import ./reading { cost, folds }

with test_tabs

test "a finger can punch and fold" {
  tab = open_blank_tab()
  tab.add_touch_screen()
  tab.resize(390, 800)
  tab.visit("/")
  tab.tap("Punch G6")
  tab.finger_down(css(".draggable"), 180.0, 30.0)
  tab.finger_move(css(".draggable"), 180.0, 220.0)
  tab.finger_up()
  wait(1s)
  expect cost(tab) == "1" and folds(tab) == ["Fold down, between 4 and 5"]
}

test "nothing is animated for someone who prefers less motion" {
  tab = open_tab("/")
  tab.set_reduced_motion(true)
  give_up(tab)
  expect tab.count(css("#cutting .facet")) == 4
}

test "random presses break nothing, at either stage" {
  set_time_limit(120s)
  tab = open_tab("/")
  if each(false, true) { solve_first_puzzle(tab) }
  tab.run_random_steps(60)
}
