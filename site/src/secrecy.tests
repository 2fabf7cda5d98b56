import test_tabs { BrowserTab, css, open_tab, wait }
import ./reading { cost, fold, folds, marked }

with test_tabs

const attributes = [
  "class", "style", "aria-label", "disabled", "data-spot", "transform", "d", "points", "x", "y",
  "x1", "y1", "x2", "y2", "cx", "cy", "r", "width", "height",
]

// A line for each element inside `parent`, with the attributes that could draw or name a crease.
// Each question takes a while, so this only asks for the ones that something there has.
fn outline(tab: BrowserTab, parent: Str, names: [Str]) -> List<Text> {
  present = names.filter(name => tab.count(css("{parent} [{name}]")) > 0)
  has_grandchildren = tab.count(css("{parent} > * > *")) > 0
  var lines = List<Text>()
  for i in 1..=tab.count(css("{parent} > *")) {
    child = "{parent} > :nth-child({i})"
    values =
      present.filter_map(name => tab.attribute(css(child), name).map(value => "{name}={value}"))
    lines.push("{child} {values.join(" ")}")
    if has_grandchildren and tab.count(css("{child} > *")) > 0 {
      lines.append(outline(tab, child, present))
    }
  }

  lines
}

fn played(code: Str, spots: [Str]) -> BrowserTab {
  tab = open_tab("/?envelope={code}", browser: code)
  for spot in spots { tab.click("Punch {spot}") }
  fold(tab, "left", 1)
  tab.click("Check my folds")
  tab.click("Fold down")
  wait(2s)
  tab
}

fn folds_revealed(tab: BrowserTab) -> List<Text> {
  tab.click("Give up and open the envelope")
  tab.click("Open it")
  folds(tab)
}

// The envelopes of each pair happen to agree on a hit, a miss and a crease.
test "two envelopes look the same until a punch tells them apart" {
  set_time_limit(240s)
  (one, other, spots) = each(
    ("letter-28", "letter-30", ["B2", "C1", "B1"]),
    ("riddle-9", "riddle-15", ["C6", "A1", "D3"]),
  )
  (first, second) = (played(one, spots), played(other, spots))
  expect cost(first) == "2" and marked(first, ".refusal") == spots[2]
  expect first.texts(css("main")) == second.texts(css("main"))
  drawn = outline(first, "main", attributes)
  expect drawn == outline(second, "main", attributes)
  expect drawn.any(line => line.contains("class=hole"))
  expect folds_revealed(first) != folds_revealed(second)
}
