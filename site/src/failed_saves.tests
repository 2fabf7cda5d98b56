// What happens when there's no room to save. The player is warned, the game goes on, the tab still
// keeps up with the others, and all is saved once there's room.
import test_tabs { BrowserTab, css, open_blank_tab, open_tab, role, wait }
import ./playing {
  click_all, cut_first_snowflake, first_hint, fold, follow_last, free_hint, give_up, hint, open_out,
  ready_to_open, solve_first_puzzle,
}
import ./reading {
  cost, fell_behind, folds, hint_label, hints, hung, not_saved, notice, punched, stars, start_up,
}
import ./rules/cutting { Die }
import ./rules/puzzle { Puzzle }
import ./saving { Collection, Keepsake }
import ./storing { finished_games, late_entries, open_with, saved_punches, unopened_games }

with test_tabs

test "the game goes on when storage is unreadable or full" {
  tab = open_tab("/")
  tab.store(:local, "progress", "\{nonsense")
  tab.reload()
  tab.set_storage_full(true)
  tab.click("Punch G6")
  tab.click("Punch A1")
  expect cost(tab) == "2"
}

fn warnings(tab: BrowserTab) -> Int { tab.texts(role(:alert)).count(it => it.contains(not_saved)) }

test "a dismissed warning comes back with each move that can't be saved, until all is saved" {
  tab = open_tab("/")
  tab.set_storage_full(true)
  for step in ["Punch G6", "Dismiss", "Punch A1", "Dismiss", "Next envelope", "Punch F6"] {
    tab.click(step)
    expect warnings(tab) == if step.starts_with("Punch") { 1 } else { 0 }
  }

  tab.set_storage_full(false)
  tab.click("Punch G6")
  expect warnings(tab) == 0
  tab.reload()
  expect punched(tab) == ["F6", "G6"]
  tab.click("Previous envelope")
  expect punched(tab) == ["G6", "A1"]
}

// Makes a move with no room for it, after the warning about another has or hasn't been dismissed.
fn expect_one_warning(tab: BrowserTab, earlier: [Str], move: [Str]) {
  tab.set_storage_full(true)
  click_all(tab, earlier)
  if each(false, true) { tab.click("Dismiss") }
  click_all(tab, move)
  expect warnings(tab) == 1
}

test "every kind of move that can't be saved shows one warning, while folding" {
  tab = open_tab("/")
  _ = first_hint(tab)
  fold(tab, "up", 6)
  expect_one_warning(
    tab,
    ["Punch G6"],
    each(
      ["Punch A1"],
      ["Fold left", "Fold"],
      ["Unfold"],
      ["Flatten"],
      ["Follow hint 1"],
      ["Hint"],
      ["Check my folds"],
      ["Give up and open the envelope", "Open it"],
    ),
  )
}

test "every kind of move that can't be saved shows one warning, while cutting" {
  tab = open_with(unopened_games, "/?envelope=note-9999")
  expect_one_warning(tab, ["Cut G1", "Cut G1"], each(["Cut G1"], ["Mend all"], ["Open it out"]))
}

test "a visit that can't be saved is warned of, remembered, and saved with the next move" {
  tab = open_tab("/")
  tab.set_storage_full(true)
  click_all(tab, ["Next envelope", "Letter 3 folds", "Note 2 folds"])
  expect tab.address() == "/?envelope=note-2" and warnings(tab) == 1
  tab.click("Dismiss")
  tab.set_storage_full(false)
  tab.click("Punch G6")
  tab.visit("/")
  expect tab.address() == "/?envelope=note-2"
}

test "the warning goes once the snowflake is saved too, and comes back at the next failure" {
  tab = open_blank_tab()
  tab.store(:local, "progress", finished_games)
  tab.set_storage_full(true)
  tab.visit("/")
  wait(2s)
  expect warnings(tab) == 1
  if each(false, true) { tab.click("Dismiss") }
  tab.set_storage_full(false)
  tab.click(each("Punch G6", "Next envelope"))
  expect warnings(tab) == 0
  tab.set_storage_full(true)
  tab.click("Letter 3 folds")
  expect warnings(tab) == 1
}

test "a hint that there was no room to save is saved with the next move" {
  tab = open_tab("/")
  tab.set_storage_full(true)
  expect first_hint(tab) == start_up and stars(tab) == 2 and tab.is_visible(not_saved)
  tab.set_storage_full(false)
  tab.click(each("Free hint", "Follow hint 1", "Punch G6"))
  expect not tab.is_visible(not_saved)
  tab.reload()
  expect hints(tab) == [start_up] and stars(tab) == 2
}

test "a move that couldn't be saved is saved with the next, though another tab saved in between" {
  (first, second) = (open_tab("/?envelope=note-1"), open_tab("/?envelope=note-2"))
  first.click("Punch G6")
  first.set_storage_full(true)
  first.click("Punch A1")
  first.set_storage_full(false)
  second.click("Punch L12")
  expect first.is_visible(not_saved)
  first.click("Punch L1")
  is_still_warned = first.is_visible(not_saved)
  for tab in [first, second] { tab.reload() }
  expect punched(first) == ["G6", "A1", "L1"] and cost(first) == "3" and not is_still_warned
  expect punched(second) == ["L12"]
}

test "a tab has fallen behind if another saves other moves on the envelope of its unsaved one" {
  (first, second) = (open_tab("/"), open_tab("/"))
  first.click("Punch G6")
  first.set_storage_full(true)
  first.click("Punch A1")
  first.set_storage_full(false)
  second.click("Punch L12")
  first.click("Punch L1")
  expect notice(first) == fell_behind and punched(first) == ["G6", "L12"]
  first.click("Punch F1")
  expect punched(second) == ["G6", "L12", "F1"]
}

test "a tab with an unsaved move on one envelope keeps up on another" {
  first = open_tab("/")
  _ = first_hint(first)
  second = open_tab("/")
  first.click("Next envelope")
  first.set_storage_full(true)
  first.click("Punch F6")
  first.click("Previous envelope")
  first.set_storage_full(false)
  follow_last(second)
  for tab in [first, second] {
    expect folds(tab) == ["Fold up, between 6 and 7"] and hint_label(tab) == "Hint"
  }

  _ = hint(second)
  follow_last(second)
  for tab in [first, second] {
    expect folds(tab).size == 2 and hints(tab).size == 2
    expect stars(tab) == 1 and hint_label(tab) == "Free hint"
  }

  first.click("Next envelope")
  expect punched(first) == ["F6"]
  first.reload()
  expect punched(first) == ["F6"]
}

// None of these is on a crease of Note 1 or Note 2.
const fresh_spots: [Str; 6] = ["G6", "A1", "L1", "L12", "F1", "C9"]

type OneOfTwo = Int where 0 <= it <= 1
data Turn { tab: OneOfTwo, envelope: OneOfTwo, has_room: Bool, dismisses: Bool, only_visits: Bool }

test "whichever saves fail, both tabs keep up, and a move or a visit with room saves all" (
  turns: [Turn; 6],
) {
  set_time_limit(120s)
  tabs = [open_tab("/"), open_tab("/")]
  var open = [0, 0]

  // The punches that each tab last showed on each envelope.
  var shown = List.filled(2, List.filled(2, List<Text>()))
  for i, turn in turns {
    (tab, other) = (tabs[turn.tab], tabs[1 - turn.tab])
    other_before = punched(other)
    var expected = saved_punches(tab)
    tab.set_storage_full(not turn.has_room)
    is_visit = open[turn.tab] != turn.envelope
    if is_visit {
      tab.click(if turn.envelope == 1 { "Next envelope" } else { "Previous envelope" })
      open[turn.tab] = turn.envelope
    }

    (saved, before) = (expected[turn.envelope], punched(tab))
    earlier = shown[turn.tab][turn.envelope]
    if earlier.starts_with(saved) { expect before == earlier }

    if turn.dismisses and tab.is_visible(not_saved) { tab.click("Dismiss") }
    if not (is_visit and turn.only_visits) {
      tab.click("Punch {fresh_spots[i]}")
      is_behind = not before.starts_with(saved)
      expect (notice(tab) == fell_behind) == is_behind
      expect punched(tab) == if is_behind { saved } else { before + [fresh_spots[i]] }
      if not is_behind { expect tab.is_visible(not_saved) == not turn.has_room }
      if turn.has_room { expect late_entries(tab, "progress").is_empty() }
    }

    shown[turn.tab][turn.envelope] = punched(tab)
    for envelope, punches in shown[turn.tab] {
      if turn.has_room and punches.starts_with(expected[envelope]) { expected[envelope] = punches }
    }

    expect saved_punches(tab) == expected

    // The other tab keeps up with no press, unless that would hide punches of its own.
    newest = expected[open[1 - turn.tab]]
    expect punched(other) == if newest.starts_with(other_before) { newest } else { other_before }
  }
}

test "a snowflake that there was no room for is hung at the next visit" {
  tab = ready_to_open()
  tab.set_storage_full(true)
  open_out(tab)
  tab.set_storage_full(false)
  tab.click("Open another")
  tab.reload()
  expect hung(tab) == ["Note no. 1"] and stars(tab, within: ".window") == 2
}

test "a snowflake that would replace an earlier one of its puzzle counts as unsaved" {
  earlier = Keepsake { puzzle: Puzzle { level: :note, number: 1 }, stars: 1, holes: [] }
  (saved, newer) = (
    Collection { keepsakes: [earlier] },
    Collection { keepsakes: [Keepsake { ..earlier, stars: 3 }] },
  )
  expect newer.beyond(saved) == newer and saved.beyond(saved) == Collection.empty()
}

test "a snowflake that couldn't be saved is saved later, though another tab hung one in between" {
  first = open_with(unopened_games, "/?envelope=note-9999")
  second = open_tab("/?envelope=parcel-2")
  first.set_storage_full(true)
  first.click("Open it out")
  first.set_storage_full(false)
  second.click("Open it out")
  first.click("Letter 3 folds")
  first.click("Open it out")
  expect hung(second).sorted() == ["Letter no. 1", "Note no. 9999", "Parcel no. 2"]
  expect hung(first).sorted() == hung(second).sorted() and not first.is_visible(not_saved)
}

// Gives up, and then makes the cuts that the hints name, as in "Cut F3 with the level petal."
fn finish_by_hints(tab: BrowserTab) {
  give_up(tab)
  wait(2s)
  while free_hint(tab).cut_text(" with the ") is (cut, some(shape)) {
    die = Die.all.first_where(each => shape == "{each.title.lower_ascii()}.") else panic("no die")
    click_all(tab, [die.title, cut])
  }

  open_out(tab)
}

test "a change of envelope saves a game and its snowflake late, and a move absorbs just the game" {
  set_time_limit(120s)
  first = open_tab("/?envelope=note-2")
  finish_by_hints(first)
  first.click("Previous envelope")
  solve_first_puzzle(first)
  cut_first_snowflake(first)
  second = open_tab("/?envelope=note-1")
  keys = ["progress", "collection"]
  before = keys.map(key => first.stored(:local, key))
  both: List<Text> = ["Note no. 1", "Note no. 2"]

  first.set_storage_full(true)
  open_out(first)
  expect warnings(first) == 1 and hung(first) == both and hung(second) == ["Note no. 2"]
  expect second.count(css("#result")) == 0

  first.set_storage_full(false)
  first.click("Letter 3 folds")
  expect warnings(first) == 0 and keys.map(key => first.stored(:local, key)) == before
  expect keys.map(key => late_entries(first, key).size) == [1, 1]
  expect second.texts(css("#result h2")) == ["Note no. 1"] and hung(second) == both

  first.click("Punch G6")
  expect keys.map(key => late_entries(first, key).size) == [0, 1]
  for tab in [first, second] { tab.reload() }
  expect second.texts(css("#result h2")) == ["Note no. 1"]
  expect hung(first) == both and hung(second) == both
}

test "the window keeps up with other tabs, whichever save failed, and with or without room" {
  tab = open_with(unopened_games, "/?envelope=note-9999")
  ahead = open_with(unopened_games, "/?envelope=parcel-2", browser: "ahead")
  ahead.click("Open it out")

  tab.set_storage_full(true)
  tab.click(each("Open it out", "Mend all", "Next envelope"))
  own = hung(tab).sorted()
  tab.set_storage_full(each(false, true))
  tab.store(:local, "collection", ahead.stored(:local, "collection"))
  expect hung(tab).sorted() == own + ["Parcel no. 2"] and tab.is_visible(not_saved)
}

type Mishap = storage_fills | storage_frees | reload | window_is_wiped

fn suffer(tab: BrowserTab, mishap: Mishap) {
  match mishap {
    :storage_fills => tab.set_storage_full(true)
    :storage_frees => tab.set_storage_full(false)
    :reload => tab.reload()
    :window_is_wiped => tab.store(:local, "collection", none)
  }
}

// Seven snowflakes have been cut, and two of them are opened out.
test "whichever saves fail, the window has just the finished games" {
  set_time_limit(120s)
  tab = open_blank_tab()
  tab.set_frame_rate(2)
  tab.store(:local, "progress", unopened_games)
  tab.visit("/?envelope=note-9999")
  tab.click("Open it out")
  tab.click("Letter 3 folds")
  for step in ["Open it out", "Next envelope"] {
    suffer(tab, each(Mishap.all))
    tab.click(step)
  }

  tab.set_storage_full(false)
  tab.visit("/?envelope=riddle-1")
  wait(1s)
  in_window = hung(tab).sorted()
  var finished = List<Text>()
  for code in ["letter-1", "note-9999"] {
    tab.visit("/?envelope={code}")
    finished.extend(tab.texts(css("#result h2")))
  }

  expect in_window == finished
}
