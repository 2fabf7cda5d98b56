import json
import test_tabs { BrowserTab, css, open_tab }
import ./playing { click_all, fold, solve_first_puzzle }
import ./reading { cost, notice, solved }
import ./rules/geometry { all_spots }

with test_tabs

// The narrowest phones, and each side of the widths at which status.css changes the layout.
const widths = [320, 360, 480, 481, 896, 897]

// The bar's height at each width. Its message and its score have to be whole, and inside it.
fn heights(tab: BrowserTab) -> List<F64> {
  var found = List<F64>()
  for width in widths {
    tab.resize(width, 700)
    [bar, message, score] =
      tab.bounding_boxes(css(".status-bar, .status-bar > *")) else panic("the bar has other parts")
    for part in [message, score] {
      expect bar.x <= part.x and part.x + part.width <= bar.x + bar.width
      expect bar.y <= part.y and part.y + part.height <= bar.y + bar.height
    }

    expect not message.overlaps(score)
      and not tab.overflows_horizontally(css("html, .status-bar p"))
    found.push(bar.height)
  }

  found
}

fn expect_steady(tab: BrowserTab, at_first: [F64], opening: Str) {
  expect notice(tab).starts_with(opening)
  expect heights(tab) == at_first
}

test "no message changes the bar's height while the folds are being found" {
  set_time_limit(120s)
  tab = open_tab("/?envelope=parcel-2")
  at_first = heights(tab)
  tab.click("Punch G6")
  expect_steady(tab, at_first, "G6 went through")
  fold(tab, "up", 5)
  expect_steady(tab, at_first, "Your folds explain 0")
  for (step, opening) in [
    ("Punch J2", "J2 is on a crease"),
    ("Punch G6", "You've already"),
    ("Check my folds", "Your folds don't"),
    ("Fold right", "This fold would"),
    ("Fold", "That explains every punch so far. The sheet has 4"),
    ("Check my folds", "Not quite"),
    ("Flatten", "Fold the practice sheet"),
  ] {
    tab.click(step)
    expect_steady(tab, at_first, opening)
  }
}

test "the page fits a phone, and the bar keeps its height, through a wrong guess and a right one" {
  set_time_limit(120s)
  tab = open_tab("/")
  at_first = heights(tab)
  tab.click("Punch L1")
  fold(tab, "up", 6)
  tab.click("Check my folds")
  expect notice(tab) == "Not quite. Punch 2, at F1, shows the difference. That counts as two."
  expect heights(tab) == at_first
  tab.click("Punch G6")
  expect_steady(tab, at_first, "G6 went through")
  tab.click("Flatten")
  solve_first_puzzle(tab)
  expect_steady(tab, at_first, solved)
}

test "no message changes the bar's height after giving up, even beside the widest score" {
  set_time_limit(120s)
  tab = open_tab("/?envelope=parcel-2")
  tab.set_reduced_motion(true)
  at_first = heights(tab)
  punches = all_spots().map(spot => json.fill(`{"punch": {"x": ?, "y": ?}}`, spot.x, spot.y))
  tab.store(:local, "progress", `{"games":{"parcel-2":[` + punches.join(",") + `]}}`)
  expect cost(tab).size == 3
  tab.click("Give up and open the envelope")
  for (step, opening) in [
    ("Open it", "That's how it was folded"),
    ("Cut J2", "J2 is on a crease"),
    ("Cut G6", "The snowflake takes"),
    ("Open it out", "It differs from the request"),
  ] {
    tab.click(step)
    expect_steady(tab, at_first, opening)
  }
}

test "no hint changes the bar's height" {
  set_time_limit(120s)
  tab = open_tab("/?envelope=riddle-2")
  tab.set_reduced_motion(true)
  at_first = heights(tab)
  click_all(tab, ["Hint", "Yes", "Follow hint 1", "Hint"])
  click_all(tab, ["Follow hint 2", "Free hint", "Follow hint 3", "Free hint"])
  expect_steady(tab, at_first, "Keep 3 folds. Then: Fold down and right, along K1 to A11.")
  click_all(tab, ["Follow hint 4", "Free hint", "Follow hint 5", "Free hint", "Free hint"])

  expect_steady(tab, at_first, "Cut F3 with the upright petal.")
}
