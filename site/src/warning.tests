import test_tabs { BrowserTab, open_blank_tab, open_tab, role, wait }
import ./playing { click_all, first_hint, fold }
import ./reading { not_saved, punched }
import ./storing { finished_games, open_with, unopened_games }

with test_tabs

fn warnings(tab: BrowserTab) -> Int { tab.texts(role(:alert)).count(it => it.contains(not_saved)) }

test "a dismissed warning comes back with each move that can't be saved, until all is saved" {
  tab = open_tab("/")
  tab.set_storage_full(true)
  for step in ["Punch G6", "Dismiss", "Punch A1", "Dismiss", "Next envelope", "Punch F6"] {
    tab.click(step)
    expect warnings(tab) == if step.starts_with("Punch") { 1 } else { 0 }
  }

  tab.set_storage_full(false)
  tab.click("Punch G6")
  expect warnings(tab) == 0
  tab.reload()
  expect punched(tab) == ["F6", "G6"]
  tab.click("Previous envelope")
  expect punched(tab) == ["G6", "A1"]
}

// Makes a move with no room for it, after the warning about another has or hasn't been dismissed.
fn expect_one_warning(tab: BrowserTab, earlier: [Str], move: [Str]) {
  tab.set_storage_full(true)
  click_all(tab, earlier)
  if each(false, true) { tab.click("Dismiss") }
  click_all(tab, move)
  expect warnings(tab) == 1
}

test "every kind of move that can't be saved shows one warning, while folding" {
  tab = open_tab("/")
  _ = first_hint(tab)
  fold(tab, "up", 6)
  expect_one_warning(
    tab,
    ["Punch G6"],
    each(
      ["Punch A1"],
      ["Fold left", "Fold"],
      ["Unfold"],
      ["Flatten"],
      ["Follow hint 1"],
      ["Hint"],
      ["Check my folds"],
      ["Give up and open the envelope", "Open it"],
    ),
  )
}

test "and while cutting" {
  tab = open_with(unopened_games, "/?envelope=note-9999")
  expect_one_warning(tab, ["Cut G1", "Cut G1"], each(["Cut G1"], ["Mend all"], ["Open it out"]))
}

test "a visit that can't be saved is warned of, remembered, and saved with the next move" {
  tab = open_tab("/")
  tab.set_storage_full(true)
  click_all(tab, ["Next envelope", "Letter 3 folds", "Note 2 folds"])
  expect tab.address() == "/?envelope=note-2" and warnings(tab) == 1
  tab.click("Dismiss")
  tab.set_storage_full(false)
  tab.click("Punch G6")
  tab.visit("/")
  expect tab.address() == "/?envelope=note-2"
}

test "the warning goes once the snowflake is saved too, and comes back at the next failure" {
  tab = open_blank_tab()
  tab.store(:local, "progress", finished_games)
  tab.set_storage_full(true)
  tab.visit("/")
  wait(2s)
  expect warnings(tab) == 1
  if each(false, true) { tab.click("Dismiss") }
  tab.set_storage_full(false)
  tab.click(each("Punch G6", "Next envelope"))
  expect warnings(tab) == 0
  tab.set_storage_full(true)
  tab.click("Letter 3 folds")
  expect warnings(tab) == 1
}
