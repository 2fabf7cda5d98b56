// What tabs that share a browser do, so long as there's room to save. They keep up with each other,
// one that has fallen behind makes no move, and one that's busy costs the others nothing.
// failed_saves.tests has what they do when there's no room.
import test_tabs { BrowserTab, css, open_blank_tab, open_tab, wait }
import ./playing {
  click_all, cut_first_snowflake, first_hint, fold, follow_last, free_hint, hint,
  solve_first_puzzle,
}
import ./reading {
  cost, fell_behind, folds, hint_label, hints, hung, marked, not_saved, notice, punched, stars,
  start_up,
}
import ./storing { damage_the_save, miss_a_save, open_with, saved_games, unopened_games }

with test_tabs

test "two tabs on one envelope share a game, and don't disturb a third" {
  (first, second, third) = (open_tab("/"), open_tab("/"), open_tab("/?envelope=note-2"))
  first.click("Punch G6")
  second.click("Punch A1")
  third.click("Punch L12")
  wait(1s)
  expect marked(first, "#envelope .hole") == "A1 G6" and cost(second) == "2"
  expect marked(third, "#envelope .hole") == "L12"
}

test "two tabs share their hints, and one that has fallen behind gets none" {
  (first, second) = (open_tab("/"), open_tab("/"))
  _ = first_hint(first)
  expect hints(second) == [start_up] and stars(first) == 2 and stars(second) == 2
  follow_last(first)
  expect folds(second) == ["Fold up, between 6 and 7"]
  ahead = open_with(saved_games(second), "/", browser: "ahead")
  ahead.click("Punch G6")
  miss_a_save(second, ahead)
  expect hint(second) == fell_behind and punched(second) == ["G6"]
  expect hints(second) == [start_up] and stars(second) == 2
}

test "two tabs that both say yes pay for one hint" {
  (first, second) = (open_tab("/"), open_tab("/"))
  for step in ["Hint", "Yes"] {
    for tab in [first, second] { tab.click(step) }
  }

  for tab in [first, second] { expect hints(tab) == [start_up] and stars(tab) == 2 }
}

test "what a repeated hint has dropped is known in other tabs, and after a reload" {
  (tab, other) = (open_tab("/"), open_tab("/"))
  _ = first_hint(tab)
  fold(tab, "left", 1)
  expect hint_label(other) == "Hint"
  expect hint(tab) == start_up and stars(tab) == 2
  expect hint_label(tab) == "Free hint" and hint_label(other) == "Free hint"
  tab.reload()
  saved = saved_games(tab)
  expect free_hint(tab) == start_up and saved_games(tab) == saved
}

test "the Hint button keeps the focus when another tab changes its label" {
  (tab, other) = (open_tab("/"), open_tab("/"))
  if each(false, true) { solve_first_puzzle(tab) }
  tab.focus("Hint")
  _ = first_hint(other)
  expect tab.is_focused("Free hint")
}

test "a tab that has fallen behind doesn't save over the newer game" {
  ahead = open_tab("/", browser: "ahead")
  solve_first_puzzle(ahead)
  ahead.click("Cut G2")
  tab = open_tab("/")
  miss_a_save(tab, ahead)
  tab.click("Punch A1")
  tab.reload()
  expect marked(tab, ".cut") == "G2" and cost(tab) == "0"
}

test "a tab that has fallen behind drops its move, says so, and goes on from the newer game" {
  (tab, ahead) = (open_tab("/"), open_tab("/", browser: "ahead"))
  for each_tab in [tab, ahead] { fold(each_tab, "up", 6) }
  ahead.click("Punch G6")
  miss_a_save(tab, ahead)
  click_all(
    tab,
    each(
      ["Punch A1"],
      ["Flatten"],
      ["Check my folds"],
      ["Fold left", "Fold"],
      ["Give up and open the envelope", "Open it"],
    ),
  )

  expect notice(tab) == fell_behind and folds(tab) == ["Fold up, between 6 and 7"]
  expect tab.count(css("#practice .facet")) == 2
  tab.click("Punch L1")
  tab.reload()
  expect marked(tab, "#envelope .hole") == "L1 G6" and cost(tab) == "2"
}

test "a tab that has fallen behind while cutting drops its move, and shows the newer cuts" {
  (tab, ahead) = (open_tab("/"), open_tab("/", browser: "ahead"))
  solve_first_puzzle(ahead)
  cut_first_snowflake(ahead)
  miss_a_save(tab, ahead)
  tab.reload()
  ahead.click("Cut F6")
  miss_a_save(tab, ahead)
  tab.click(each("Cut G1", "Mend all", "Open it out"))
  expect notice(tab) == fell_behind and marked(tab, ".cut") == marked(ahead, ".cut")
  expect tab.is_visible("Open it out") and hung(tab).is_empty()
}

test "a tab that has fallen behind can't see a hint again, or follow one" {
  tab = open_tab("/")
  _ = first_hint(tab)
  ahead = open_with(saved_games(tab), "/", browser: "ahead")
  ahead.click("Punch G6")
  miss_a_save(tab, ahead)
  tab.click(each("Free hint", "Follow hint 1"))
  wait(1s)
  expect notice(tab) == fell_behind and punched(tab) == ["G6"] and folds(tab).is_empty()
  expect tab.count(css("#practice .facet")) == 1
}

test "a tab isn't told that its cuts are right, when another tab has changed them" {
  (tab, ahead) = (open_tab("/"), open_tab("/", browser: "ahead"))
  solve_first_puzzle(ahead)
  cut_first_snowflake(ahead)
  tab.store(:local, "progress", saved_games(ahead))
  ahead.click("Cut G1")
  miss_a_save(tab, ahead)
  expect free_hint(tab) == fell_behind and stars(tab) == 3 and marked(tab, ".mark") == ""
  expect first_hint(tab) == "Mend G1."
}

test "a missed save of another envelope stops no move, and isn't lost" {
  (tab, ahead) = (open_tab("/"), open_tab("/?envelope=note-2", browser: "ahead"))
  ahead.click("Punch L12")
  miss_a_save(tab, ahead)
  tab.click("Punch A1")
  expect notice(tab) == "A miss. There's no paper under A1." and punched(tab) == ["A1"]
  tab.click("Next envelope")
  expect marked(tab, "#envelope .hole") == "L12"
}

fn entries(tab: BrowserTab) -> Map<Text, Text> {
  Map.of(tab.stored_keys(:local), key => (key, tab.stored(:local, key) else ""))
}

// Has `tab` hear of the writes that turned `before` into `after`.
fn pass_on(before: Map<Text, Text>, after: Map<Text, Text>, tab: BrowserTab) {
  for key in after.keys() + before.keys() {
    if after.get(key) != before.get(key) { tab.store(:local, key, after.get(key)) }
  }
}

// While a tab is busy, it reads the storage as it was, and whatever it writes lands last. To have
// that worst timing, `busy` is in a browser of its own, which catches up afterward.
fn overlap(tab: BrowserTab, busy: BrowserTab, steps: fn()) {
  before = entries(tab)
  pass_on(entries(busy), before, busy)
  steps()
  pass_on(before, entries(busy), tab)
  pass_on(entries(busy), entries(tab), busy)
}

test "a punch outlasts a second tab that's opening" {
  (first, second) = (open_tab("/"), open_blank_tab(browser: "busy"))
  overlap(first, second, () => {
    second.visit("/?envelope=note-2")
    first.click("Punch G6")
  })

  for _ in 0..2 {
    expect first.texts(css(".entry")) == ["1 G6, 4 holes"] and punched(second).is_empty()
    for tab in [first, second] { tab.reload() }
  }
}

test "three punches outlast a second tab that's opening a Riddle with ten repeats of a hint" {
  set_time_limit(120s)
  (first, second) = (open_tab("/?envelope=riddle-343"), open_blank_tab(browser: "busy"))
  expect first_hint(first) == "Start with: Fold left, between G and H."
  for (way, sizes) in [("left", [1, 2, 3, 4, 6]), ("up", [1, 2, 3, 4, 5])] {
    for size in sizes {
      fold(first, way, size)
      _ = hint(first)
      first.click("Unfold")
    }
  }

  first.click("Note 2 folds")
  overlap(first, second, () => {
    second.visit("/?envelope=riddle-343")
    for name in ["G6", "A1", "L1"] { first.click("Punch {name}") }
  })

  first.reload()
  expect first.texts(css(".entry")) == ["1 G6, 4 holes", "2 A1, miss", "3 L1, 2 holes"]
}

// The troubles that give a tab a reason to write, even without a move.
type Trouble = nothing | unsaved_move | damaged_save | missing_snowflakes
type Errand = reload | open_link | open_bare | next_envelope | other_level

fn run(errand: Errand, tab: BrowserTab) {
  match errand {
    :reload => tab.reload()
    :open_link => tab.visit("/?envelope=parcel-5")
    :open_bare => tab.visit("/")
    :next_envelope => tab.click("Next envelope")
    :other_level => tab.click("Parcel 4 folds")
  }
}

test "whatever a tab does but move, it costs another no move, snowflake or place" {
  set_time_limit(120s)
  (trouble, errand) = (each(Trouble.all), each(Errand.all))
  (tab, busy) = (open_blank_tab(), open_blank_tab(browser: "busy"))
  for each_tab in [tab, busy] { each_tab.set_frame_rate(2) }
  tab.store(:local, "progress", unopened_games)
  tab.visit("/?envelope=note-9999")
  pass_on(Map(), entries(tab), busy)
  busy.visit("/?envelope=riddle-2")
  match trouble {
    :nothing => {}
    :unsaved_move => {
      busy.set_storage_full(true)
      busy.click("Open it out")
      busy.set_storage_full(false)
    }
    :damaged_save => damage_the_save(busy)
    :missing_snowflakes => {
      busy.click("Open it out")
      busy.store(:local, "collection", none)
    }
  }

  pass_on(entries(tab), entries(busy), tab)
  overlap(tab, busy, () => {
    run(errand, busy)
    click_all(tab, ["Open it out", "Letter 3 folds", "Next envelope", "Punch G6"])
  })

  wait(2s)
  pass_on(entries(tab), entries(busy), tab)
  expect punched(tab) == ["G6"] and hung(tab).has("Note no. 9999")
  tab.visit("/?envelope=note-9999")
  expect tab.count(css("#result")) == 1
  tab.click("Letter 3 folds")
  expect tab.is_visible("No. 2") and punched(tab) == ["G6"]

  // A change of envelope still saves the busy tab's own move.
  if trouble == :unsaved_move and errand is (:next_envelope | :other_level) {
    expect not busy.is_visible(not_saved) and hung(tab).has("Riddle no. 2")
    tab.visit("/?envelope=riddle-2")
    expect tab.count(css("#result")) == 1
  }
}
