import test_tabs { css, open_tab, wait }
import ./playing { fold }
import ./reading { folds }

with test_tabs

test "the arrows and the slider fold the practice sheet" {
  tab = open_tab("/")
  fold(tab, "right", 5)
  fold(tab, "up", 2)
  fold(tab, "down and left", 1)
  expect folds(tab) == [
    "Fold right, between E and F",
    "Fold up, between 10 and 11",
    "Fold down and left, along K1 to L2",
  ]
}

test "a fold is drawn as two layers, with the flap mirrored and face down" {
  tab = open_tab("/")
  fold(tab, "right", 5)
  wait(1s)
  expect tab.attribute(css(".facet:not(.back)"), "d") == "M10 0L24 0L24 24L10 24Z"
  expect tab.attribute(css(".facet.back"), "d") == "M0 0L10 0L10 24L0 24Z"
  matrix = tab.attribute(css(".facet.back"), "transform") else ""
  expect matrix.replace("-0.0000", "0.0000")
    == "matrix(-1.0000 0.0000 0.0000 1.0000 20.0000 0.0000)"
}

test "a fold that's aimed and canceled isn't made" {
  tab = open_tab("/")
  tab.click("Fold down")
  expect folds(tab) == ["Fold down, between 6 and 7"]
  expect tab.attribute(css("line.crease"), "y1") == "12"
  tab.click("Cancel")
  expect folds(tab).is_empty() and tab.is_focused("Fold down") and tab.is_disabled("Unfold")
}

test "Enter on the slider makes the fold, just once" {
  tab = open_tab("/")
  tab.click("Fold down")
  tab.press("enter")
  expect folds(tab) == ["Fold down, between 6 and 7"] and not tab.is_disabled("Unfold")
}

test "Unfold takes back one fold, and Flatten all of them" {
  tab = open_tab("/")
  for way in ["left", "up", "down"] { fold(tab, way, 1) }
  tab.click("Unfold")
  expect folds(tab) == ["Fold left, between K and L", "Fold up, between 11 and 12"]
  tab.click("Flatten")
  expect folds(tab).is_empty()
}

test "a strip that's one cell wide can't be folded any narrower" {
  tab = open_tab("/")
  for size in [6, 3, 1, 1] { fold(tab, "right", size) }
  expect tab.is_disabled("Fold right") and tab.is_disabled("Fold left")
  expect not tab.is_disabled("Fold up")
}

test "Ctrl+Z calls off the fold that's being aimed, and only then unfolds" {
  tab = open_tab("/")
  fold(tab, "up", 6)
  tab.click("Fold right")
  tab.press("ctrl+z")
  expect folds(tab) == ["Fold up, between 6 and 7"]
  tab.press("ctrl+z")
  expect folds(tab).is_empty()
}
