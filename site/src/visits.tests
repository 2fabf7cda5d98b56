import test_tabs { css, open_blank_tab, open_tab }
import ./playing { fold, solve_first_puzzle }
import ./reading { cost, folds, marked, notice, punched, stars }
import ./storing { finished_games, open_with }

with test_tabs

test "punches, folds and a wrong guess all outlast a reload" {
  tab = open_tab("/")
  tab.click("Punch L1")
  fold(tab, "up", 6)
  tab.click("Check my folds")
  tab.reload()
  expect cost(tab) == "3" and marked(tab, "#envelope .hole") == "F1 L1"
  expect folds(tab) == ["Fold up, between 6 and 7"]
}

test "so do the cuts" {
  tab = open_tab("/")
  solve_first_puzzle(tab)
  tab.click("Cut G2")
  tab.reload()
  expect marked(tab, ".cut") == "G2"
}

test "each envelope keeps its own game, and each level its place" {
  tab = open_tab("/")
  tab.click("Punch G6")
  tab.click("Next envelope")
  expect tab.address() == "/?envelope=note-2" and cost(tab) == "0"
  tab.click("Riddle 5 folds")
  expect notice(tab).starts_with("The sheet inside has 5 folds.") and tab.is_visible("No. 1")
  tab.click("Note 2 folds")
  expect tab.is_visible("No. 2")
  tab.click("Previous envelope")
  expect marked(tab, "#envelope .hole") == "G6" and tab.is_disabled("Previous envelope")
  tab.back()
  expect tab.is_visible("No. 2") and cost(tab) == "0"
}

test "a fold that's being aimed isn't carried to the next envelope" {
  tab = open_tab("/")
  tab.click("Fold down")
  tab.click("Next envelope")
  expect folds(tab).is_empty()
}

test "a link opens its envelope, and a bare or broken one opens the last" {
  tab = open_tab("/?envelope=parcel-17")
  tab.click("Copy a link")
  expect (tab.copied() else "").ends_with("/?envelope=parcel-17")
  tab.visit(each("/", "/?envelope=memo-0"))
  expect tab.address() == "/?envelope=parcel-17" and tab.is_visible("No. 17")
}

// Note no. 3 is first folded from corner to corner, between A1 and L12.
test "a punch on a crease is refused, marked and free" {
  tab = open_tab("/?envelope=note-3")
  tab.click("Punch H8")
  expect notice(tab) == "H8 is on a crease, so the punch was refused. That cost nothing."
  tab.reload()
  expect marked(tab, ".refusal") == "H8" and marked(tab, ".hole") == "" and cost(tab) == "0"
}

// A save has only a puzzle's number and the player's moves. So if this fails, a change to the
// generator or the designer has spoiled people's saved games. Letter no. 126, Parcel no. 2 and
// Riddle no. 211 were solved with other folds than the envelope's own.
test "games that an earlier version saved are still finished" {
  code =
    each("note-9999", "letter-1", "letter-126", "parcel-2", "parcel-9999", "riddle-2", "riddle-211")
  tab = open_tab("/?envelope={code}")
  expect tab.count(css("#result")) == 0
  tab.store(:local, "progress", finished_games)
  tab.reload()
  expect stars(tab, within: "#result") == 3 and cost(tab) == "1"
}

test "a move that can't be read costs only its own envelope" {
  damaged = `{"games":{"note-1":[{"punch":{"x":13,"y":11}}],`
    + `"note-2":[{"punch":{"x":23,"y":23}},{"punch":{"x":2,"y":1}}]},`
    + `"visited":[{"level":"note","number":2}]}`
  tab = open_with(damaged, "/?envelope=note-1")
  expect punched(tab) == ["G6"] and marked(tab, "#copy .hole") == "D6 G6 D7 G7"
  tab.click("Next envelope")
  expect punched(tab).is_empty()
  tab.click("Punch F1")
  tab.reload()
  expect punched(tab) == ["F1"]
  tab.click("Previous envelope")
  expect punched(tab) == ["G6"] and tab.stored(:local, "progress.unread") == damaged
}

test "the page remembers where the player was, even if an earlier version saw them there" {
  tab = open_blank_tab()
  if each(false, true) {
    for code in ["letter-7", "note-3"] { tab.visit("/?envelope={code}") }
  } else {
    visited = `[{"level":"letter","number":7},{"level":"note","number":3}]`
    tab.store(:local, "progress", `{"games":{},"visited":` + visited + `}`)
  }

  tab.visit("/")
  expect tab.address() == "/?envelope=note-3"
  tab.click("Punch A2")
  tab.reload()
  tab.click("Letter 3 folds")
  expect tab.address() == "/?envelope=letter-7"
  tab.visit("/")
  expect tab.address() == "/?envelope=letter-7"
}
