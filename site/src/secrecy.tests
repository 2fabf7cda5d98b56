import test_tabs { BrowserTab, css, open_tab, wait }
import ./playing { click_all, first_hint, fold, give_up, hint }
import ./reading { cost, folds, hint_label, hint_question, marked, notice, stars, start_up }
import ./rules/puzzle { Puzzle }

with test_tabs

const views: [(Str, Str)] = embed "views/"
const app: Str = embed "app.stet"
const drawn_by_widgets = "points aria-selected aria-controls aria-labelledby aria-describedby"

// A test can't list an element's attributes, and can only ask for them by name. So it tries every
// word of the views' source, which takes in any attribute that's added later.
fn attribute_names() -> List<Text> {
  source = "{app} {drawn_by_widgets} {views.map(((_, text)) => text).join(" ")}"
  spaced = source.bytes.map(byte => {
    if byte is ('a'..='z' | 'A'..='Z' | '0'..='9' | '-' | '_') { byte } else { ' ' }
  })

  var names = List<Text>()
  for word in spaced.utf8_lossy().words() {
    if word[0] is 'a'..='z' and not names.has(word) { names.push(word) }
  }

  names
}

// Those of these attributes that some match for `selector` has. Each question takes a while, so
// this rules out many at a time.
fn present(tab: BrowserTab, selector: Str, names: [Text]) -> List<Text> {
  if names.is_empty() { return [] }
  any_of = names.map(name => "[{name}]").join(",")
  if tab.count(css("{selector}:is({any_of})")) == 0 { return [] }
  if names.size == 1 { return names }
  half = names.size / 2
  present(tab, selector, names[..half]) + present(tab, selector, names[half..])
}

// A line for each element inside `parent`, with all its attributes.
fn outline(tab: BrowserTab, parent: Str, names: [Text]) -> List<Text> {
  here = present(tab, "{parent} > *", names)
  has_grandchildren = tab.count(css("{parent} > * > *")) > 0
  var lines = List<Text>()
  if tab.count(css("{parent} > title")) > 0 { lines.push(tab.name_of(css(parent))) }
  for i in 1..=tab.count(css("{parent} > *")) {
    child = "{parent} > :nth-child({i})"
    values = here.filter_map(name => tab.attribute(css(child), name).map(value => "{name}={value}"))
    lines.push("{child} {values.join(" ")}")
    if has_grandchildren and tab.count(css("{child} > *")) > 0 {
      lines.append(outline(tab, child, names))
    }
  }

  lines
}

// The whole page, apart from its envelope's number and link.
fn page(tab: BrowserTab) -> List<Text> {
  puzzle =
    Puzzle.from_code(tab.address().cut('=').1 else "") else panic("the address has no puzzle")
  names = present(tab, "*", attribute_names())
  lines = [tab.title()] + tab.texts(css("body")) + outline(tab, "body", names)
  lines.map(
    line => line
      .replace(puzzle.title(), "TITLE")
      .replace("No. {puzzle.number}", "NUMBER")
      .replace(puzzle.code(), "CODE")
  )
}

fn folds_revealed(tab: BrowserTab) -> List<Text> {
  tab.show()
  tab.reload()
  give_up(tab)
  folds(tab)
}

type Scene = reading_help | punched | aiming | asked_to_give_up

fn played(code: Str, spots: [Str], scene: Scene) -> BrowserTab {
  tab = open_tab("/?envelope={code}", browser: code)
  if scene == :reading_help {
    tab.click("How to play")
    tab.hide()  // This stops the help's film.
    return tab
  }

  for spot in spots { tab.click("Punch {spot}") }
  expect cost(tab) == "2" and marked(tab, ".refusal") == spots[2]
  if scene == :punched { return tab }

  fold(tab, "left", 1)
  if scene == :aiming {
    click_all(tab, ["Check my folds", "Fold down"])
  } else {
    tab.click("Give up and open the envelope")
  }

  tab
}

// The envelopes of each pair happen to agree on a hit, a miss and a crease.
const letters = ("letter-28", "letter-30", ["B2", "C1", "B1"])
const riddles = ("riddle-9", "riddle-15", ["C6", "A1", "D3"])

test "two envelopes look the same until a punch tells them apart" {
  set_time_limit(10m)
  scene = each(Scene.all)
  (one, other, spots) = if scene == :aiming { each(letters, riddles) } else { letters }
  (first, second) = (played(one, spots, scene), played(other, spots, scene))
  wait(2s)
  drawn = page(first)
  expect drawn == page(second)
  expect drawn.any(line => line.contains("data-tip=Copy a link"))
  expect drawn.any(line => line.contains("class=hole")) == (scene != :reading_help)
  expect folds_revealed(first) != folds_revealed(second)
}

test "two envelopes still look the same after the same hint, and after following it" {
  set_time_limit(10m)
  (one, other, spots) = letters
  (first, second) = (played(one, spots, :punched), played(other, spots, :punched))
  for (step, shown) in [
    ("Hint", hint_question),
    ("Yes", "Start with: Fold up and left, along L2 to B12."),
    ("Follow hint 1", "Fold up and left, along L2 to B12"),
  ] {
    for tab in [first, second] { tab.click(step) }
    wait(2s)
    expect first.is_visible(shown) and page(first) == page(second)
  }

  expect hint(first) == "Keep 1 fold. Then: Fold down and left, along I1 to L4."
  expect hint(second) == "Keep 1 fold. Then: Fold down and left, along B1 to L11."
}

test "the question before a hint doesn't tell whether the folds are right" {
  set_time_limit(10m)
  (right, wrong) = (open_tab("/?envelope=note-6"), open_tab("/?envelope=note-3"))
  for tab in [right, wrong] {
    fold(tab, "up", 6)
    fold(tab, "left", 6)
    tab.click("Hint")
  }

  expect right.is_visible(hint_question) and page(right) == page(wrong)
  for tab in [right, wrong] { tab.click("Yes") }
  expect notice(right).starts_with("Solved!") and notice(wrong).starts_with("Start with:")
}

test "the Hint button's label doesn't tell whether a fold is on track" {
  set_time_limit(10m)
  (on_track, astray) = (open_tab("/?envelope=note-12"), open_tab("/?envelope=note-10"))
  for tab in [on_track, astray] {
    expect first_hint(tab) == start_up
    fold(tab, "right", 5)
  }

  wait(2s)
  expect hint_label(astray) == "Hint" and page(on_track) == page(astray)
  for tab in [on_track, astray] { tab.click("Hint") }
  expect stars(on_track) == 1 and stars(astray) == 2
}
