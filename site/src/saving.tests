import test_tabs { BrowserTab, css, open_blank_tab, open_tab, wait }
import ./reading { fell_behind, hung, not_saved, notice, punched }
import ./rules/geometry { spot_at, spot_name }
import ./storing { damage_the_save, finished_games, late_entries, open_with, saved_games, unopened_games }

fn saved_progress(tab: BrowserTab) -> Progress { json.decode<Progress>(saved_games(tab) else `{}`) }

// The punches that the browser has for Note 1 and Note 2.
fn saved_punches(tab: BrowserTab) -> List<List<Text>> {
  var progress = saved_progress(tab)
  for text in late_entries(tab, "progress") { progress.take_in(json.decode<Progress>(text)) }
  List.filled_by(
    2,
    i => progress.moves(Puzzle { level: :note, number: i + 1 })
      .filter_map(move => if move is :punch(spot) { some(spot_name(spot)) } else { none }),
  )
}

// None of these is on a crease of Note 1 or Note 2.
const fresh_spots: [Str; 6] = ["G6", "A1", "L1", "L12", "F1", "C9"]

type OneOfTwo = Int where 0 <= it <= 1
data Turn { tab: OneOfTwo, envelope: OneOfTwo, has_room: Bool, dismisses: Bool, only_visits: Bool }

test "whichever saves fail, both tabs keep up, and a move or a visit with room saves all" (
  turns: [Turn; 6],
) with test_tabs {
  set_time_limit(120s)
  tabs = [open_tab("/"), open_tab("/")]
  var open = [0, 0]

  // The punches that each tab last showed on each envelope.
  var shown = List.filled(2, List.filled(2, List<Text>()))
  for i, turn in turns {
    (tab, other) = (tabs[turn.tab], tabs[1 - turn.tab])
    other_before = punched(other)
    var expected = saved_punches(tab)
    tab.set_storage_full(not turn.has_room)
    is_visit = open[turn.tab] != turn.envelope
    if is_visit {
      tab.click(if turn.envelope == 1 { "Next envelope" } else { "Previous envelope" })
      open[turn.tab] = turn.envelope
    }

    (saved, before) = (expected[turn.envelope], punched(tab))
    earlier = shown[turn.tab][turn.envelope]
    if earlier.starts_with(saved) { expect before == earlier }

    if turn.dismisses and tab.is_visible(not_saved) { tab.click("Dismiss") }
    if not (is_visit and turn.only_visits) {
      tab.click("Punch {fresh_spots[i]}")
      is_behind = not before.starts_with(saved)
      expect (notice(tab) == fell_behind) == is_behind
      expect punched(tab) == if is_behind { saved } else { before + [fresh_spots[i]] }
      if not is_behind { expect tab.is_visible(not_saved) == not turn.has_room }
      if turn.has_room { expect late_entries(tab, "progress").is_empty() }
    }

    shown[turn.tab][turn.envelope] = punched(tab)
    for envelope, punches in shown[turn.tab] {
      if turn.has_room and punches.starts_with(expected[envelope]) { expected[envelope] = punches }
    }

    expect saved_punches(tab) == expected

    // The other tab keeps up with no press, unless that would hide punches of its own.
    newest = expected[open[1 - turn.tab]]
    expect punched(other) == if newest.starts_with(other_before) { newest } else { other_before }
  }
}

test "the window goes on being saved too" with test_tabs {
  first = open_with(unopened_games, "/?envelope=note-9999")
  second = open_tab("/?envelope=parcel-2")
  first.set_storage_full(true)
  first.click("Open it out")
  first.set_storage_full(false)
  second.click("Open it out")
  first.click("Letter 3 folds")
  first.click("Open it out")
  expect hung(second).sorted() == ["Letter no. 1", "Note no. 9999", "Parcel no. 2"]
  expect hung(first).sorted() == hung(second).sorted() and not first.is_visible(not_saved)
}

test "and it keeps up with other tabs, whichever save failed, and with or without room"
    with test_tabs {
  tab = open_with(unopened_games, "/?envelope=note-9999")
  ahead = open_with(unopened_games, "/?envelope=parcel-2", browser: "ahead")
  ahead.click("Open it out")

  tab.set_storage_full(true)
  tab.click(each("Open it out", "Mend all", "Next envelope"))
  own = hung(tab).sorted()
  tab.set_storage_full(each(false, true))
  tab.store(:local, "collection", ahead.stored(:local, "collection"))
  expect hung(tab).sorted() == own + ["Parcel no. 2"] and tab.is_visible(not_saved)
}

// These turn a move into one that no version knows, or break the JSON round it.
const junk: [Str; 12] = ["", "2", "x", "null", `"`, `\`, ",", ":", "[", "]", `{`, `}`]

data Damage { at: u16, length: u8, junk: [u8; 2] }

fn Damage.done_to(self, text: Str) -> Text {
  from = Int(@at) % text.size
  to = min(from + @length, text.size)
  "{text[..from]}{@junk.map(i => junk[Int(i) % junk.size]).join("")}{text[to..]}"
}

// The save has a game on each of lines 1 to 7.
type GameLine = Int where 1 <= it <= 7

test "however one game is damaged, the others are saved as they were" (
  line: GameLine,
  damage: Damage,
) with test_tabs {
  set_time_limit(120s)
  whole = unopened_games.replace("[]", `[{"level":"riddle","number":5}]`)
  (name, some(rest)) = whole.lines()[line].cut('[') else panic("that line has no game")
  moves = rest.cut(']').0
  spoiled = damage.done_to(moves)
  damaged = whole.replace(moves, spoiled)

  tab = open_with(damaged, "/")
  tab.click("Punch A1")

  var (expected, saved) = (json.decode<Progress>(whole), saved_progress(tab))
  expected.games["riddle-5"] = [:punch(spot_at(0, 0))]
  code = name[1..name.size - 2]
  _ = expected.games.swap_remove(code)
  remnant = saved.games.swap_remove(code)
  expect saved == expected

  if json.try_decode<Progress>(damaged) is none {
    expect tab.stored(:local, "progress.unread") == damaged

    // A stray bracket may close the game early, which leaves its first moves readable.
    expect remnant is none or spoiled.has(']')
  }
}

fn with_full_window() -> BrowserTab {
  tab = open_with(finished_games, "/")
  wait(1s)
  expect hung(tab).size == 7
  tab
}

fn spoil(tab: BrowserTab, key: Str, from: Str, to: Str) {
  text = tab.stored(:local, key) else ""
  expect text.count(from) == 1
  tab.store(:local, key, text.replace(from, to), is_heard: false)
  tab.visit("/?envelope=letter-1")
  wait(1s)
}

test "a damaged game keeps its snowflake, even if another snowflake is then damaged"
    with test_tabs {
  tab = with_full_window()
  before = hung(tab).sorted()
  spoil(tab, "progress", `"letter-1":[{"punch"`, `"letter-1":[{"pinch"`)
  expect punched(tab).is_empty() and tab.is_visible("The envelope") and hung(tab).sorted() == before
  spoil(tab, "collection", `"number":211`, `"number":0`)
  expect hung(tab).sorted() == before and tab.stored(:local, "collection.unread") is not none
}

test "with no room to copy a damaged save, its unreadable part is kept, and saving goes on"
    with test_tabs {
  tab = with_full_window()

  // Only Chromium has a real limit, which is 5 MiB. This leaves less room than the games take.
  _ = tab.bounding_box(css("main"))
  used = tab.stored_keys(:local).sum(key => key.size + (tab.stored(:local, key)?.size else 0))
  tab.store(:local, "ballast", "x".repeat(5 * 1024 * 1024 - used - 2000))

  spoil(tab, "progress", `"letter-1":[{"punch"`, `"letter-1":[{"pinch"`)
  tab.click("Punch G6")
  spoil(tab, "progress", `"parcel-2":[{"punch"`, `"parcel-2":[{"munch"`)
  tab.click("Punch A1")
  expect not tab.is_visible(not_saved) and saved_progress(tab).handed_in().size == 5
  tab.reload()
  expect punched(tab) == ["G6", "A1"]
  for (key, word) in [("progress.unread", "pinch"), ("progress.unread.2", "munch")] {
    kept = tab.stored(:local, key) else ""
    expect kept.contains(word) and kept.count("hand_in") == 1
  }
}

test "a tab that hears of damage to another envelope keeps its own game" with test_tabs {
  tab = open_tab("/")
  tab.click("Punch G6")
  tab.set_storage_full(each(false, true))
  tab.click("Punch A1")
  tab.set_storage_full(false)
  damage_the_save(tab)
  tab.click("Punch L1")
  expect saved_punches(tab) == [["G6", "A1", "L1"], []]
}

test "damage to a late entry costs only its own envelope, and its text is kept" with test_tabs {
  damaged = `{"games":{"note-2":["tear"],"note-1":[{"punch":{"x":13,"y":11}}]}}`
  tab = open_blank_tab()
  tab.store(:local, "progress.late.1", damaged)
  tab.visit("/")
  tab.click("Punch A1")
  tab.reload()
  expect punched(tab) == ["G6", "A1"] and late_entries(tab, "progress") == [damaged]
}

test "a snowflake that would replace an earlier one of its puzzle counts as unsaved" {
  earlier = Keepsake { puzzle: Puzzle { level: :note, number: 1 }, stars: 1, holes: [] }
  (saved, newer) = (
    Collection { keepsakes: [earlier] },
    Collection { keepsakes: [Keepsake { ..earlier, stars: 3 }] },
  )
  expect newer.beyond(saved) == newer and saved.beyond(saved) == Collection.empty()
}
