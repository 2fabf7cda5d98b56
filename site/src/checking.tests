import test_tabs { BrowserTab, css, open_tab, wait }
import ./playing { fold, solve_first_puzzle }
import ./reading { cost, folds, marked, notice }

with test_tabs

fn dots_at(tab: BrowserTab, x: Int, y: Int) -> Int { tab.count(css(".dot[cx='{x}'][cy='{y}']")) }

test "the traced dots travel with the paper, and the right folds bring them into their ring" {
  tab = open_tab("/")
  tab.click("Punch G6")
  expect marked(tab, ".target") == "G6" and tab.count(css(".dot")) == 4
  expect dots_at(tab, 7, 13) == 1 and dots_at(tab, 13, 11) == 1
  fold(tab, "up", 6)
  wait(1s)
  expect dots_at(tab, 7, 11) == 2 and dots_at(tab, 13, 11) == 2
  fold(tab, "right", 5)
  wait(1s)
  expect dots_at(tab, 13, 11) == 4
  expect notice(tab) == "Your folds explain every punch so far. Check them, or punch again."
}

test "rings show the holes that the practice sheet would have, and the log says what fits" {
  tab = open_tab("/")
  tab.click("Punch G6")
  tab.click("Punch A1")
  expect marked(tab, ".ring") == "" and marked(tab, ".cross") == "A1"
  fold(tab, "right", 4)
  expect marked(tab, ".ring") == "B6 G6" and marked(tab, ".stray") == "B6"
  expect tab.count(css(".entry.ink-0 .clashes")) == 1 and tab.count(css(".ink-miss .fits")) == 1
  expect notice(tab) == "Your folds explain 1 of 2 punches."
}

test "a check that ignores a punch is free" {
  tab = open_tab("/")
  tab.click("Punch G6")
  fold(tab, "up", 6)
  tab.click("Check my folds")
  expect notice(tab) == "Your folds don't explain punch 1, at G6. That check was free."
  expect cost(tab) == "1"
}

test "a wrong guess costs two and shows a new punch, and pressing again costs no more" {
  tab = open_tab("/")
  tab.click("Punch L1")
  fold(tab, "up", 6)
  expect notice(tab) == "That explains every punch so far, but the sheet inside has 2 folds."
  tab.click("Check my folds")
  expect notice(tab) == "Not quite. Punch 2, at F1, shows the difference. That counts as two."
  expect marked(tab, "#copy .ink-1 .hole") == "E1 F1 E12 F12"
  tab.click("Check my folds")
  expect cost(tab) == "3" and marked(tab, "#copy .dimmed .hole") == "L1 L12"
  tab.click("Unfold")
  expect marked(tab, "#copy .dimmed .hole") == ""
}

test "the right folds are accepted, in either order" {
  tab = open_tab("/")
  if each(true, false) {
    solve_first_puzzle(tab)
  } else {
    fold(tab, "right", 5)
    fold(tab, "up", 6)
    tab.click("Check my folds")
  }

  expect notice(tab).starts_with("Solved!")
  expect cost(tab) == "0"
}

test "the news counts the fold that's being aimed" {
  tab = open_tab("/")
  tab.click("Punch L1")
  tab.click("Fold up")
  expect notice(tab) == "This fold would explain 1 of 1 punch."
  tab.type("Size of the flap", "5")
  expect notice(tab) == "This fold would explain 0 of 1 punch."
}

test "a Parcel that takes three folds doesn't send the player after a fourth" {
  may_be_enough = "That explains every punch so far. The sheet has 4 folds, but a few take fewer."
  tab = open_tab("/?envelope=parcel-2")
  tab.click("Punch G6")
  fold(tab, "up", 5)
  fold(tab, "right", 6)
  expect folds(tab) == ["Fold up, between 7 and 8", "Fold right, between F and G"]
  is_right = each(false, true)
  if is_right {
    fold(tab, "down and left", 3)
    expect folds(tab).last() == "Fold down and left, along I1 to L4"
  }

  expect notice(tab) == may_be_enough and tab.count(css("p[data-tone=plain]")) == 1
  tab.click("Check my folds")
  expect notice(tab).starts_with(if is_right { "Solved!" } else { "Not quite." })
  expect cost(tab) == if is_right { "1" } else { "3" }
}
