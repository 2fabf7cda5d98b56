import test_tabs { css, open_tab }
import ./playing { click_all }
import ./reading { cost, marked, notice, stars }

with test_tabs

// The first puzzle is folded up in half, and then to the right between columns E and F.
test "a punch shows its holes on the flat copy, and is counted" {
  tab = open_tab("/")
  expect tab.is_visible("No holes yet")
  tab.click("Punch G6")
  expect marked(tab, "#copy .hole") == "D6 G6 D7 G7"
  expect marked(tab, "#envelope .hole") == "G6"
  expect notice(tab) == "G6 went through 4 layers. Which holes mirror each other?"
  expect cost(tab) == "1" and not tab.is_visible("No holes yet")
}

test "a miss makes no holes, and a second punch there is free" {
  tab = open_tab("/")
  tab.click("Punch A1")
  expect notice(tab) == "A miss. There's no paper under A1."
  expect marked(tab, "#envelope .ink-miss .hole") == "A1" and marked(tab, "#copy .hole") == ""
  tab.click("Punch A1")
  expect notice(tab) == "You've already punched A1. That cost nothing." and cost(tab) == "1"
}

test "the log lists each punch, and picks out its holes" {
  tab = open_tab("/")
  for name in ["G6", "A1", "L1"] { tab.click("Punch {name}") }
  expect tab.texts(css(".entry")) == ["1 G6, 4 holes", "2 A1, miss", "3 L1, 2 holes"]
  tab.click("3 L1, 2 holes")
  expect marked(tab, "#copy .dimmed .hole") == "D6 G6 D7 G7"
  tab.click("3 L1, 2 holes")
  expect marked(tab, "#copy .dimmed .hole") == ""
}

test "the flat copy names its holes for a screen reader, and a repeated punch is picked out" {
  tab = open_tab("/")
  click_all(tab, ["Punch G6", "Punch A1", "Punch L1"])
  expect tab.name_of(css("#copy .board svg"))
    == "The flat copy. Punch 1: D6, G6, D7, G7. Punch 3: L1, L12."
  tab.click("Punch G6")
  expect cost(tab) == "3" and tab.texts(css(".entry[aria-pressed=true]")) == ["1 G6, 4 holes"]
  expect marked(tab, "#copy .dimmed .hole") == "L1 L12"
  tab.click("Punch B1")
  expect tab.count(css(".dimmed")) == 0
}

test "a punch through a single layer says so" {
  tab = open_tab("/?envelope=note-9999")
  tab.click("Punch L1")
  expect notice(tab) == "L1 went through a single layer."
  expect tab.texts(css(".entry")) == ["1 L1, 1 hole"]
}

test "the arrow keys choose a spot, and stop at the edge" {
  tab = open_tab("/")
  tab.focus("Punch F6")
  for _ in 0..8 { tab.press("left") }
  tab.press("down")
  tab.press("enter")
  expect marked(tab, "#envelope .hole") == "A7"
}

test "each punch has its number on both boards, and the score is set against par" {
  tab = open_tab("/")
  for name in ["A1", "L1", "G6"] { tab.click("Punch {name}") }
  expect tab.texts(css("#envelope .hole")) == ["1", "2", "3"]
  expect tab.texts(css("#copy .hole")) == ["2", "2", "3", "3", "3", "3"]
  expect tab.texts(css(".cost")) == ["3 punches par 3"] and stars(tab) == 3
  tab.click("Punch B1")
  expect stars(tab) == 2
}

test "each level shows its own par, and loses a star one punch past it" {
  (level, par) = each(("note", 3), ("letter", 4), ("parcel", 5), ("riddle", 6))
  tab = open_tab("/?envelope={level}-1")
  for row in 1..=par { tab.click("Punch A{row}") }
  expect tab.texts(css(".cost")) == ["{par} punches par {par}"]
  expect stars(tab) == 3
  tab.click("Punch A12")
  expect stars(tab) == 2
}

test "a punch is answered while a fold is aimed" {
  tab = open_tab("/?envelope=note-3")
  click_all(tab, ["Punch A12", "Fold right", "Punch H8"])
  expect notice(tab) == "H8 is on a crease, so the punch was refused. That cost nothing."
  expect cost(tab) == "1" and tab.texts(css(".aimed")) == ["Fold right, between F and G"]
  tab.type("Size of the flap", "5")
  expect notice(tab) == "This fold would explain 0 of 1 punch."
}

// Note no. 3 is first folded from corner to corner, between A1 and L12.
test "a punch on a crease is refused, marked and free" {
  tab = open_tab("/?envelope=note-3")
  tab.click("Punch H8")
  expect notice(tab) == "H8 is on a crease, so the punch was refused. That cost nothing."
  tab.reload()
  expect marked(tab, ".refusal") == "H8" and marked(tab, ".hole") == "" and cost(tab) == "0"
}
