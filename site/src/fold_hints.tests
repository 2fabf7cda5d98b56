import test_tabs { BrowserTab, css, open_tab, wait }
import ./playing { first_hint, fold, follow_last, free_hint, give_up, hint }
import ./reading { cost, folds, hints, notice, solved, stars, start_up }
import ./rules/geometry { Direction }
import ./storing { saved_games }

with test_tabs

test "hints lead from a flat sheet to accepted folds, at a star for each new one" {
  tab = open_tab("/")
  tab.click("Hint")
  tab.click("No")
  expect stars(tab) == 3 and hints(tab).is_empty()
  expect first_hint(tab) == start_up
  expect folds(tab).is_empty() and cost(tab) == "0" and stars(tab) == 2
  expect free_hint(tab) == start_up and stars(tab) == 2 and hints(tab) == [start_up]
  follow_last(tab)
  expect hint(tab) == "Keep 1 fold. Then: Fold right, between E and F." and stars(tab) == 1
  follow_last(tab)
  expect free_hint(tab) == solved and tab.is_focused(css("#request"))
}

test "a hint builds on the player's own start, and can be followed after a reload" {
  tab = open_tab("/")
  tab.click("Punch G6")
  fold(tab, "right", 5)
  fold(tab, "up", 5)
  given = "Keep 1 fold. Then: Fold up, between 6 and 7."
  expect first_hint(tab) == given
  expect folds(tab) == ["Fold right, between E and F", "Fold up, between 7 and 8"]
  tab.click("Unfold")
  expect free_hint(tab) == given and hints(tab) == [given] and stars(tab) == 2
  tab.click("Flatten")
  tab.reload()
  follow_last(tab)
  expect folds(tab) == ["Fold right, between E and F", "Fold up, between 6 and 7"]
  tab.click("Check my folds")
  expect notice(tab) == solved and cost(tab) == "1" and stars(tab) == 2
}

fn folded_rightly() -> BrowserTab {
  tab = open_tab("/")
  fold(tab, "up", 6)
  fold(tab, "right", 5)
  tab
}

test "after a fold too many, the hint is to check the others" {
  tab = folded_rightly()
  fold(tab, "left", 1)
  expect folds(tab)[2] == "Fold left, between K and L"
  expect first_hint(tab) == "Keep 2 folds. Then check." and stars(tab) == 2
  follow_last(tab)
  expect folds(tab) == ["Fold up, between 6 and 7", "Fold right, between E and F"]
  expect tab.is_visible("The envelope")
}

test "right folds are just checked, whatever is being aimed" {
  tab = folded_rightly()
  if each(false, true) { tab.click("Fold left") }
  expect first_hint(tab) == solved and stars(tab) == 3 and hints(tab).is_empty()
  expect folds(tab).size == 2 and tab.is_focused(css("#request"))
}

test "folds of the sheet are dropped if they're in an order that can't be finished" {
  tab = open_tab("/?envelope=letter-1")
  fold(tab, "right", 6)
  fold(tab, "up", 5)
  expect folds(tab) == ["Fold right, between F and G", "Fold up, between 7 and 8"]
  expect first_hint(tab) == "Start with: Fold up and left, along L9 to I12."
}

const shortest_ways: List<(Str, List<Text>)> = [
  ("parcel-2", ["up, between 7 and 8", "right, between F and G", "down and left, along I1 to L4"]),
  (
    "riddle-2",
    [
      "up, between 6 and 7", "down, between 1 and 2", "down and left, along I1 to L4",
      "down and right, along K1 to A11", "up, between 6 and 7",
    ],
  ),
]

test "hints take the shortest way" {
  (code, way) = each(shortest_ways)
  tab = open_tab("/?envelope={code}")
  var said = first_hint(tab)
  for i, step in way {
    expect said.ends_with(": Fold {step}.")
    follow_last(tab)
    said = if i == 0 { hint(tab) } else { free_hint(tab) }
  }

  expect said == solved and folds(tab) == way.map(step => "Fold {step}")
  expect cost(tab) == "0" and stars(tab) == 1
}

test "an envelope with very many false starts has a hint too" {
  expect first_hint(open_tab("/?envelope=riddle-64")) == "Start with: Fold left, between F and G."
}

test "hints never take the last star, but giving up does" {
  tab = open_tab("/")
  for name in ["A1", "B1", "C1", "D1"] { tab.click("Punch {name}") }
  expect stars(tab) == 2
  expect first_hint(tab) == start_up and stars(tab) == 1
  follow_last(tab)
  _ = free_hint(tab)
  expect hints(tab).size == 2 and stars(tab) == 1 and cost(tab) == "4"
  give_up(tab)
  expect stars(tab) == 0
}

test "a fold that's being aimed outlasts a no, but not a hint or Follow" {
  tab = open_tab("/")
  tab.click("Punch G6")
  tab.click("Fold up")
  (before, saved) = (tab.screen(), saved_games(tab))
  tab.click("Hint")
  if each(false, true) { tab.press("escape") } else { tab.click("No") }
  expect tab.screen() == before and saved_games(tab) == saved
  expect folds(tab) == ["Fold up, between 6 and 7"]
  expect first_hint(tab) == start_up and folds(tab).is_empty()
  tab.click("Fold left")
  follow_last(tab)
  expect folds(tab) == ["Fold up, between 6 and 7"] and tab.count(css(".aimed")) == 0
}

test "Follow shows only the last fold being made" {
  tab = open_tab("/")
  fold(tab, "right", 5)
  _ = first_hint(tab)
  tab.click("Flatten")
  wait(1s)
  follow_last(tab)
  expect tab.count(css("#practice .facet")) == 2
  wait(300ms)
  flap = css("#practice .facet:last-child")
  midway = tab.attribute(flap, "transform")
  expect tab.count(css("#practice .facet")) == 4
  wait(1s)
  expect tab.attribute(flap, "transform") != midway
}

test "a hint stops picking out the punch that a failed check was about" {
  tab = open_tab("/")
  for name in ["L1", "G6"] { tab.click("Punch {name}") }
  fold(tab, "left", 1)
  tab.click("Check my folds")
  expect tab.count(css(".dimmed")) > 0
  _ = first_hint(tab)
  expect tab.count(css(".dimmed")) == 0
}

test "Follow brings the sheet into sight on the narrowest phone" {
  tab = open_tab("/?envelope=riddle-2")
  tab.resize(320, 568)
  _ = first_hint(tab)
  for label in ["Hint", "Free hint", "Free hint", "Free hint"] {
    follow_last(tab)
    tab.click(label)
  }

  follow_last(tab)
  (bar, sheet) = (tab.bounding_box(css(".status-bar")), tab.bounding_box(css("#practice .board")))
  expect 0.0 <= bar.y and bar.y + bar.height <= sheet.y and sheet.y + sheet.height <= 568.0
}

test "hints can be taken and followed by keyboard" {
  tab = open_tab("/")
  tab.press_in("Hint", "enter")
  tab.press_in("Yes", "enter")
  expect notice(tab) == start_up and tab.is_focused("Free hint")
  for key in ["tab", "enter"] { tab.press(key) }
  expect folds(tab) == ["Fold up, between 6 and 7"] and tab.is_focused("Follow hint 1")
  for key in ["shift+tab", "shift+tab", "enter", "tab", "tab", "tab", "space"] { tab.press(key) }
  expect folds(tab) == ["Fold up, between 6 and 7", "Fold right, between E and F"]
}

test "the arrows are on the page in the order that breaks ties" {
  tab = open_tab("/")
  for i, toward in Direction.all {
    expect tab.name_of(css(".arrows button:nth-child({i + 1})")) == "Fold {toward.label}"
  }
}

test "each envelope has its own hints, and asks before its first" {
  tab = open_tab("/")
  _ = first_hint(tab)
  tab.click("Next envelope")
  expect hints(tab).is_empty() and stars(tab) == 3

  // Going back drops the question, so that a yes can't be taken for another envelope.
  tab.click("Hint")
  expect tab.is_visible("Yes")
  tab.back()
  expect not tab.is_visible("Yes") and hints(tab) == [start_up]
  tab.click("Free hint")
  expect not tab.is_visible("Yes") and notice(tab) == start_up
}
