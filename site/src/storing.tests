// The saves from which page tests start, and what they do to the browser's storage.
import json
import test_tabs { BrowserTab, open_blank_tab }
import ./rules/geometry { spot_name }
import ./rules/puzzle { Puzzle }
import ./saving { Progress }

// Seven games, as an earlier version of the page saved them, each on a line of its own. They're
// Note 9999, Letters 1 and 126, Parcels 2 and 9999, and Riddles 2 and 211.
pub const finished_games: Str = embed "golden/progress.json"

// The same games without their last move, so that one press of "Open it out" finishes any of them.
pub const unopened_games: Text = finished_games.replace(`,"hand_in"`, "")

// The text of the entry that has the games.
pub fn saved_games(tab: BrowserTab) -> Text? { tab.stored(:local, "progress") }

// Opens the page in a browser that has these games saved already.
pub fn open_with(games: Str?, address: Str, browser: Str = "tab") -> BrowserTab {
  tab = open_blank_tab(browser: browser)
  tab.store(:local, "progress", games)
  tab.visit(address)
  tab
}

// A tab that's frozen, or in the back/forward cache, may not hear of another's saves. To have that,
// `ahead` is in a browser of its own, and its games are copied over in silence.
pub fn miss_a_save(tab: BrowserTab, ahead: BrowserTab) {
  tab.store(:local, "progress", saved_games(ahead), is_heard: false)
}

// Adds a game of Note 2 whose move no version knows.
pub fn damage_the_save(tab: BrowserTab) {
  text = saved_games(tab) else ""
  tab.store(:local, "progress", text.replace(`"games":{`, `"games":{"note-2":["tear"],`))
}

// The texts of the late entries that go with "progress" or "collection".
pub fn late_entries(tab: BrowserTab, key: Str) -> List<Text> {
  tab.stored_keys(:local)
    .filter(other => other.starts_with("{key}.late."))
    .filter_map(late => tab.stored(:local, late))
}

pub fn saved_progress(tab: BrowserTab) -> Progress {
  json.decode<Progress>(saved_games(tab) else `{}`)
}

// The punches that the browser has for Note 1 and Note 2.
pub fn saved_punches(tab: BrowserTab) -> List<List<Text>> {
  var progress = saved_progress(tab)
  for text in late_entries(tab, "progress") { progress.take_in(json.decode<Progress>(text)) }
  List.filled_by(
    2,
    i => progress.moves(Puzzle { level: :note, number: i + 1 })
      .filter_map(move => if move is :punch(spot) { some(spot_name(spot)) } else { none }),
  )
}
