import test_tabs { css, open_tab, wait }
import ./playing { first_hint, fold }
import ./reading { folds, stars }

with test_tabs

test "the help shows a sheet being folded, punched and opened" {
  tab = open_tab("/")
  tab.click("How to play")
  wait(3s)
  expect tab.is_visible("The sheet is folded twice.") and tab.count(css("figure .facet")) == 4
  wait(4s)
  expect tab.is_visible("One punch makes 4 holes.")
  expect (tab.attribute(css("figure .facet"), "d") else "").count("z") == 4
  expect tab.has_text(css("dialog"), "Each new hint takes a star, but never the last.")
  expect tab.has_text(css("dialog"), "reads “Free hint”, pressing it won't cost a star.")
  tab.click("Got it")
  expect tab.count(css("dialog")) == 0
}

test "the shortcuts do what the help says" {
  tab = open_tab("/")
  fold(tab, "up", 1)
  fold(tab, "left", 1)
  tab.press("ctrl+z")
  tab.click("Fold down")
  tab.press("escape")
  expect folds(tab) == ["Fold up, between 11 and 12"]
  tab.press("?")
  expect tab.is_visible("Call off a fold")
}

test "the help warns that the next step takes a star, even after a right fold" {
  tab = open_tab("/")
  fold(tab, "up", 6)
  expect first_hint(tab) == "Keep 1 fold. Then: Fold right, between E and F." and stars(tab) == 2
  tab.click("How to play")
  expect not tab.has_text(css("dialog"), "if nothing is wrong")
  expect tab.has_text(
    css("dialog"),
    "A new hint for the next step takes a star even if all is right so far.",
  )
}

// rules/pricing.stet proves these, so a new price here needs a claim there.
test "all that the help says of a hint's price is what's proved" {
  tab = open_tab("/")
  tab.click("How to play")
  sentences =
    tab.texts(css("dialog ol li")).flat_map(item => item.split('.').list().map(it => "{it.trim()}"))
  expect sentences.filter(it => it.lower_ascii().contains("free") or it.contains("a star")) == [
    "A punch on a crease is refused, and is free",
    "Each new hint takes a star, but never the last",
    "A new hint for the next step takes a star even if all is right so far",
    "A press is free when your folds would already be accepted, or your cuts are complete and right",
    "It's free to see a hint again",
    "When the button reads “Free hint”, pressing it won't cost a star",
  ]
}
