// What happens when a save can't all be read. The damage costs only its own game or snowflake, and
// its text is kept.
import json { Json }
import test_tabs { BrowserTab, css, open_blank_tab, open_tab, wait }
import ./reading { folds, hints, hung, marked, not_saved, punched, stars, start_up }
import ./rules/game { Move }
import ./rules/geometry { spot_at }
import ./rules/puzzle { Puzzle }
import ./saving { Progress }
import ./storing {
  damage_the_save, finished_games, late_entries, open_with, saved_games, saved_progress,
  saved_punches, unopened_games,
}

with test_tabs

test "a move that can't be read costs only its own envelope" {
  damaged = `{"games":{"note-1":[{"punch":{"x":13,"y":11}}],`
    + `"note-2":[{"punch":{"x":23,"y":23}},{"punch":{"x":2,"y":1}}]},`
    + `"visited":[{"level":"note","number":2}]}`
  tab = open_with(damaged, "/?envelope=note-1")
  expect punched(tab) == ["G6"] and marked(tab, "#copy .hole") == "D6 G6 D7 G7"
  tab.click("Next envelope")
  expect punched(tab).is_empty()
  tab.click("Punch F1")
  tab.reload()
  expect punched(tab) == ["F1"]
  tab.click("Previous envelope")
  expect punched(tab) == ["G6"] and tab.stored(:local, "progress.unread") == damaged
}

test "a game with hints is read from a save in which another is damaged" {
  tab = open_with(`{"games":{"note-2":["tear"],"note-1":["hint",{"follow":0},"hint"]}}`, "/")
  expect hints(tab) == [start_up, "Keep 1 fold. Then: Fold right, between E and F."]
  expect folds(tab) == ["Fold up, between 6 and 7"] and stars(tab) == 1
}

// These turn a move into one that no version knows, or break the JSON round it.
const junk: [Str; 12] = ["", "2", "x", "null", `"`, `\`, ",", ":", "[", "]", `{`, `}`]

data Damage { at: u16, length: u8, junk: [u8; 2] }

fn Damage.done_to(self, text: Str) -> Text {
  from = Int(@at) % text.size
  to = min(from + @length, text.size)
  "{text[..from]}{@junk.map(i => junk[Int(i) % junk.size]).join("")}{text[to..]}"
}

// The save has a game on each of lines 1 to 7.
type GameLine = Int where 1 <= it <= 7

// A Progress, with its fields open to the test.
data Save { games: Map<Text, List<Move>>, visited: List<Puzzle> }
Save is Json

test "however one game is damaged, the others are saved as they were" (
  line: GameLine,
  damage: Damage,
) {
  set_time_limit(120s)
  whole = unopened_games.replace("[]", `[{"level":"riddle","number":5}]`)
  (name, some(rest)) = whole.lines()[line].cut('[') else panic("that line has no game")
  moves = rest.cut(']').0
  spoiled = damage.done_to(moves)
  damaged = whole.replace(moves, spoiled)

  tab = open_with(damaged, "/")
  tab.click("Punch A1")

  var expected = json.decode<Save>(whole), saved = json.decode<Save>(saved_games(tab) else "")
  expected.games["riddle-5"] = [:punch(spot_at(0, 0))]
  code = name[1..name.size - 2]
  _ = expected.games.swap_remove(code)
  remnant = saved.games.swap_remove(code)
  expect saved == expected

  if json.try_decode<Progress>(damaged) is none {
    expect tab.stored(:local, "progress.unread") == damaged

    // A stray bracket may close the game early, which leaves its first moves readable.
    expect remnant is none or spoiled.has(']')
  }
}

fn with_full_window() -> BrowserTab {
  tab = open_with(finished_games, "/")
  wait(1s)
  expect hung(tab).size == 7
  tab
}

fn spoil(tab: BrowserTab, key: Str, from: Str, to: Str) {
  text = tab.stored(:local, key) else ""
  expect text.count(from) == 1
  tab.store(:local, key, text.replace(from, to), is_heard: false)
  tab.visit("/?envelope=letter-1")
  wait(1s)
}

test "a damaged game keeps its snowflake, even if another snowflake is then damaged" {
  tab = with_full_window()
  before = hung(tab).sorted()
  spoil(tab, "progress", `"letter-1":[{"punch"`, `"letter-1":[{"pinch"`)
  expect punched(tab).is_empty() and tab.is_visible("The envelope") and hung(tab).sorted() == before
  spoil(tab, "collection", `"number":211`, `"number":0`)
  expect hung(tab).sorted() == before and tab.stored(:local, "collection.unread") is not none
}

test "with no room to copy a damaged save, its unreadable part is kept, and saving goes on" {
  tab = with_full_window()

  // Only Chromium has a real limit, which is 5 MiB. This leaves less room than the games take.
  _ = tab.bounding_box(css("main"))
  used = tab.stored_keys(:local).sum(key => key.size + (tab.stored(:local, key)?.size else 0))
  tab.store(:local, "ballast", "x".repeat(5 * 1024 * 1024 - used - 2000))

  spoil(tab, "progress", `"letter-1":[{"punch"`, `"letter-1":[{"pinch"`)
  tab.click("Punch G6")
  spoil(tab, "progress", `"parcel-2":[{"punch"`, `"parcel-2":[{"munch"`)
  tab.click("Punch A1")
  expect not tab.is_visible(not_saved) and saved_progress(tab).handed_in().size == 5
  tab.reload()
  expect punched(tab) == ["G6", "A1"]
  for (key, word) in [("progress.unread", "pinch"), ("progress.unread.2", "munch")] {
    kept = tab.stored(:local, key) else ""
    expect kept.contains(word) and kept.count("hand_in") == 1
  }
}

test "a tab that hears of damage to another envelope keeps its own game" {
  tab = open_tab("/")
  tab.click("Punch G6")
  tab.set_storage_full(each(false, true))
  tab.click("Punch A1")
  tab.set_storage_full(false)
  damage_the_save(tab)
  tab.click("Punch L1")
  expect saved_punches(tab) == [["G6", "A1", "L1"], []]
}

test "damage to a late entry costs only its own envelope, and its text is kept" {
  damaged = `{"games":{"note-2":["tear"],"note-1":[{"punch":{"x":13,"y":11}}]}}`
  tab = open_blank_tab()
  tab.store(:local, "progress.late.1", damaged)
  tab.visit("/")
  tab.click("Punch A1")
  tab.reload()
  expect punched(tab) == ["G6", "A1"] and late_entries(tab, "progress") == [damaged]
}
