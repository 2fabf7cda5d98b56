import json
import test_tabs { open_tab }
import ./playing { first_hint, fold, free_hint }
import ./reading { folds, hint_label, hints, notice, stars, start_up }
import ./rules/game { Game, Move }
import ./rules/geometry { Direction }
import ./rules/packet { Packet }
import ./rules/puzzle { Puzzle }
import ./saving { Progress }
import ./storing { open_with, saved_games }

with test_tabs

test "a hint that's shown again doesn't make the save longer" {
  tab = open_tab("/")
  _ = first_hint(tab)
  saved = saved_games(tab)
  expect free_hint(tab) == start_up and saved_games(tab) == saved
}

test "a game with hints is read from a save in which another is damaged" {
  tab = open_with(`{"games":{"note-2":["tear"],"note-1":["hint",{"follow":0},"hint"]}}`, "/")
  expect hints(tab) == [start_up, "Keep 1 fold. Then: Fold right, between E and F."]
  expect folds(tab) == ["Fold up, between 6 and 7"] and stars(tab) == 1
}

test "each envelope has its own hints, and asks before its first" {
  tab = open_tab("/")
  _ = first_hint(tab)
  tab.click("Next envelope")
  expect hints(tab).is_empty() and stars(tab) == 3

  // Going back drops the question, so that a yes can't be taken for another envelope.
  tab.click("Hint")
  expect tab.is_visible("Yes")
  tab.back()
  expect not tab.is_visible("Yes") and hints(tab) == [start_up]
  tab.click("Free hint")
  expect not tab.is_visible("Yes") and notice(tab) == start_up
}

test "a Riddle with 10 or all 56 repeats opens with one hint, and its label remembers them" {
  set_time_limit(120s)
  hinted = Game(Puzzle { level: :riddle, number: 343 }).after([:hint])
  astray = Direction.all
    .flat_map(toward => Packet.flat().possible_folds(toward))
    .filter(first => hinted.after([:fold(first), :hint]).hints_taken() == 1)
  expect astray.size == 56
  count = each(10, 56)
  moves = [Move.hint] + astray[..count].flat_map(first => [Move.fold(first), :hint, :unfold])
  var progress = Progress.empty()
  expect progress.record(hinted.puzzle, moves)
  tab = open_with(json.encode(progress), "/?envelope=riddle-343")
  expect hints(tab) == ["Start with: Fold left, between G and H."] and stars(tab) == 2
  fold(tab, "left", 1)
  expect folds(tab) == ["Fold left, between K and L"] and hint_label(tab) == "Free hint"
  tab.click("Unfold")
  fold(tab, "down", 1)
  expect hint_label(tab) == if count == 10 { "Hint" } else { "Free hint" }
}
