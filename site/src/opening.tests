import test_tabs { BrowserTab, css, open_blank_tab, open_tab, wait }
import ./playing { click_all, first_hint, fold, hint }
import ./reading { hung, not_saved, punched }
import ./storing { damage_the_save, unopened_games }

with test_tabs

fn entries(tab: BrowserTab) -> Map<Text, Text> {
  Map.of(tab.stored_keys(:local), key => (key, tab.stored(:local, key) else ""))
}

// Has `tab` hear of the writes that turned `before` into `after`.
fn pass_on(before: Map<Text, Text>, after: Map<Text, Text>, tab: BrowserTab) {
  for key in after.keys() + before.keys() {
    if after.get(key) != before.get(key) { tab.store(:local, key, after.get(key)) }
  }
}

// While a tab is busy, it reads the storage as it was, and whatever it writes lands last. To have
// that worst timing, `busy` is in a browser of its own, which catches up afterward.
fn overlap(tab: BrowserTab, busy: BrowserTab, steps: fn()) {
  before = entries(tab)
  pass_on(entries(busy), before, busy)
  steps()
  pass_on(before, entries(busy), tab)
  pass_on(entries(busy), entries(tab), busy)
}

test "a punch outlasts a second tab that's opening" {
  (first, second) = (open_tab("/"), open_blank_tab(browser: "busy"))
  overlap(first, second, () => {
    second.visit("/?envelope=note-2")
    first.click("Punch G6")
  })

  for _ in 0..2 {
    expect first.texts(css(".entry")) == ["1 G6, 4 holes"] and punched(second).is_empty()
    for tab in [first, second] { tab.reload() }
  }
}

test "so do three, while it opens a Riddle with ten repeats of a hint" {
  set_time_limit(120s)
  (first, second) = (open_tab("/?envelope=riddle-343"), open_blank_tab(browser: "busy"))
  expect first_hint(first) == "Start with: Fold left, between G and H."
  for (way, sizes) in [("left", [1, 2, 3, 4, 6]), ("up", [1, 2, 3, 4, 5])] {
    for size in sizes {
      fold(first, way, size)
      _ = hint(first)
      first.click("Unfold")
    }
  }

  first.click("Note 2 folds")
  overlap(first, second, () => {
    second.visit("/?envelope=riddle-343")
    for name in ["G6", "A1", "L1"] { first.click("Punch {name}") }
  })

  first.reload()
  expect first.texts(css(".entry")) == ["1 G6, 4 holes", "2 A1, miss", "3 L1, 2 holes"]
}

test "the page remembers where the player was, even if an earlier version saw them there" {
  tab = open_blank_tab()
  if each(false, true) {
    for code in ["letter-7", "note-3"] { tab.visit("/?envelope={code}") }
  } else {
    visited = `[{"level":"letter","number":7},{"level":"note","number":3}]`
    tab.store(:local, "progress", `{"games":{},"visited":` + visited + `}`)
  }

  tab.visit("/")
  expect tab.address() == "/?envelope=note-3"
  tab.click("Punch A2")
  tab.reload()
  tab.click("Letter 3 folds")
  expect tab.address() == "/?envelope=letter-7"
  tab.visit("/")
  expect tab.address() == "/?envelope=letter-7"
}

// The troubles that give a tab a reason to write, even without a move.
type Trouble = nothing | unsaved_move | damaged_save | missing_snowflakes
type Errand = reload | open_link | open_bare | next_envelope | other_level

fn run(errand: Errand, tab: BrowserTab) {
  match errand {
    :reload => tab.reload()
    :open_link => tab.visit("/?envelope=parcel-5")
    :open_bare => tab.visit("/")
    :next_envelope => tab.click("Next envelope")
    :other_level => tab.click("Parcel 4 folds")
  }
}

test "whatever a tab does but move, it costs another no move, snowflake or place" {
  set_time_limit(120s)
  (trouble, errand) = (each(Trouble.all), each(Errand.all))
  (tab, busy) = (open_blank_tab(), open_blank_tab(browser: "busy"))
  for each_tab in [tab, busy] { each_tab.set_frame_rate(2) }
  tab.store(:local, "progress", unopened_games)
  tab.visit("/?envelope=note-9999")
  pass_on(Map(), entries(tab), busy)
  busy.visit("/?envelope=riddle-2")
  match trouble {
    :nothing => {}
    :unsaved_move => {
      busy.set_storage_full(true)
      busy.click("Open it out")
      busy.set_storage_full(false)
    }
    :damaged_save => damage_the_save(busy)
    :missing_snowflakes => {
      busy.click("Open it out")
      busy.store(:local, "collection", none)
    }
  }

  pass_on(entries(tab), entries(busy), tab)
  overlap(tab, busy, () => {
    run(errand, busy)
    click_all(tab, ["Open it out", "Letter 3 folds", "Next envelope", "Punch G6"])
  })

  wait(2s)
  pass_on(entries(tab), entries(busy), tab)
  expect punched(tab) == ["G6"] and hung(tab).has("Note no. 9999")
  tab.visit("/?envelope=note-9999")
  expect tab.count(css("#result")) == 1
  tab.click("Letter 3 folds")
  expect tab.is_visible("No. 2") and punched(tab) == ["G6"]

  // A change of envelope still saves the busy tab's own move.
  if trouble == :unsaved_move and errand is (:next_envelope | :other_level) {
    expect not busy.is_visible(not_saved) and hung(tab).has("Riddle no. 2")
    tab.visit("/?envelope=riddle-2")
    expect tab.count(css("#result")) == 1
  }
}
