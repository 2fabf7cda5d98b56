// What a save holds, and that a game opens as it was left. Beside these are two_tabs.tests,
// failed_saves.tests and damaged_saves.tests.
import test_tabs { css, open_tab }
import ./playing { first_hint, fold, free_hint, solve_first_puzzle }
import ./reading { cost, folds, hint_label, hints, marked, stars, start_up }
import ./rules/geometry { Direction }
import ./rules/packet { Packet }
import ./storing { finished_games, open_with, saved_games }

with test_tabs

test "punches, folds and a wrong guess all outlast a reload" {
  tab = open_tab("/")
  tab.click("Punch L1")
  fold(tab, "up", 6)
  tab.click("Check my folds")
  tab.reload()
  expect cost(tab) == "3" and marked(tab, "#envelope .hole") == "F1 L1"
  expect folds(tab) == ["Fold up, between 6 and 7"]
}

test "cuts outlast a reload" {
  tab = open_tab("/")
  solve_first_puzzle(tab)
  tab.click("Cut G2")
  tab.reload()
  expect marked(tab, ".cut") == "G2"
}

// A save has only a puzzle's number and the player's moves. So if this fails, a change to the
// generator or the designer has spoiled people's saved games. Letter no. 126, Parcel no. 2 and
// Riddle no. 211 were solved with other folds than the envelope's own.
test "games that an earlier version saved are still finished" {
  code =
    each("note-9999", "letter-1", "letter-126", "parcel-2", "parcel-9999", "riddle-2", "riddle-211")
  tab = open_tab("/?envelope={code}")
  expect tab.count(css("#result")) == 0
  tab.store(:local, "progress", finished_games)
  tab.reload()
  expect stars(tab, within: "#result") == 3 and cost(tab) == "1"
}

test "a hint that's shown again doesn't make the save longer" {
  tab = open_tab("/")
  _ = first_hint(tab)
  saved = saved_games(tab)
  expect free_hint(tab) == start_up and saved_games(tab) == saved
}

test "a Riddle with 10 or all 56 repeats opens with one hint, and its label remembers them" {
  set_time_limit(120s)
  hinted = Game(Puzzle { level: :riddle, number: 343 }).after([:hint])
  astray = Direction.all
    .flat_map(toward => Packet.flat().possible_folds(toward))
    .filter(first => hinted.after([:fold(first), :hint]).hints_taken() == 1)
  expect astray.size == 56
  count = each(10, 56)
  moves = [Move.hint] + astray[..count].flat_map(first => [Move.fold(first), :hint, :unfold])
  var progress = Progress.empty()
  expect progress.record(hinted.puzzle, moves)
  tab = open_with(json.encode(progress), "/?envelope=riddle-343")
  expect hints(tab) == ["Start with: Fold left, between G and H."] and stars(tab) == 2
  fold(tab, "left", 1)
  expect folds(tab) == ["Fold left, between K and L"] and hint_label(tab) == "Free hint"
  tab.click("Unfold")
  fold(tab, "down", 1)
  expect hint_label(tab) == if count == 10 { "Hint" } else { "Free hint" }
}
