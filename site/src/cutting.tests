import test_tabs { css, open_tab, wait }
import ./playing { cut_first_snowflake, give_up, open_out, ready_to_cut }
import ./reading { folds, marked, notice, stars }

with test_tabs

test "copying the request finishes the snowflake, in as many cuts as the page says" {
  tab = ready_to_cut()
  cut_first_snowflake(tab)
  expect tab.count(css(".cut")) == 11
  expect notice(tab) == "The snowflake takes 11 cuts, and you've made 11."
  open_out(tab)
  expect notice(tab) == "Just the snowflake that was asked for."
  drawn = tab.attribute(css("#cutting .facet"), "d") else ""
  expect drawn.count("z") == 44 and tab.count(css(".mistake")) == 0
}

test "a wrong shape is circled in every layer, and can be put right" {
  tab = ready_to_cut()
  cut_first_snowflake(tab)
  tab.click("Star")
  tab.click("Cut F6")
  open_out(tab)
  expect marked(tab, ".mistake") == "E6 F6 E7 F7"
  expect notice(tab) == "It differs from the request at 4 spots. Fold it up and try again."
  tab.click("Fold it up again")
  wait(1s)
  tab.click("Round")
  tab.click("Cut F6")
  open_out(tab)
  expect notice(tab) == "Just the snowflake that was asked for."
}

test "cuts can be mended, one at a time or all at once" {
  tab = ready_to_cut()
  for name in ["G1", "H2", "I3", "H2"] { tab.click("Cut {name}") }
  expect marked(tab, ".cut") == "G1 I3"
  tab.click("Mend all")
  expect marked(tab, ".cut") == "" and tab.is_disabled("Open it out")
}

test "a cut beside the paper is refused" {
  tab = ready_to_cut()
  tab.click("Cut A12")
  expect notice(tab) == "There's no paper at A12." and marked(tab, ".cut") == ""
}

test "giving up asks first, and costs the stars" {
  tab = open_tab("/")
  tab.click("Give up and open the envelope")
  tab.click("Keep trying")
  expect tab.is_visible("The envelope") and stars(tab) == 3
  give_up(tab)
  wait(2s)
  expect stars(tab) == 0 and tab.count(css("#cutting .facet")) == 4
  expect folds(tab) == ["Fold up, between 6 and 7", "Fold right, between E and F"]
}

test "a cut on a crease is refused" {
  tab = open_tab("/?envelope=note-3")
  give_up(tab)
  wait(2s)
  tab.click("Cut H8")
  expect notice(tab) == "H8 is on a crease, so it can't be cut." and marked(tab, ".cut") == ""
}

test "a sheet that was left open is folded up again when the player comes back" {
  tab = ready_to_cut()
  tab.click("Cut G1")
  open_out(tab)
  tab.click("Next envelope")
  tab.click("Previous envelope")
  expect tab.is_visible("Open it out") and marked(tab, ".cut") == "G1"
}
