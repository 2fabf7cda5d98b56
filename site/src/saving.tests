import test_tabs { BrowserTab, css, open_blank_tab, open_tab }
import ./reading { fell_behind, not_saved, notice, punched }
import ./rules/geometry { spot_name }

// The punches that the browser has for Note 1 and Note 2.
fn saved_punches(tab: BrowserTab) -> List<List<Text>> {
  progress = json.decode<Progress>(tab.stored(:local, "progress") else "nothing")
  List.filled_by(
    2,
    i => progress.moves(Puzzle { level: :note, number: i + 1 })
      .filter_map(move => if move is :punch(spot) { some(spot_name(spot)) } else { none }),
  )
}

// None of these is on a crease of Note 1 or Note 2.
const fresh_spots: [Str; 6] = ["G6", "A1", "L1", "L12", "F1", "C9"]

type OneOfTwo = Int where 0 <= it <= 1
data Turn { tab: OneOfTwo, envelope: OneOfTwo, has_room: Bool }

test "whichever saves fail, a move with room saves all that its tab had missed" (turns: [Turn; 6])
    with test_tabs {
  set_time_limit(120s)
  tabs = [open_tab("/"), open_tab("/")]
  var open = [0, 0]

  // The punches that each tab last showed on each envelope.
  var shown = List.filled(2, List.filled(2, List<Text>()))
  for i, turn in turns {
    tab = tabs[turn.tab]
    var expected = saved_punches(tab)
    tab.set_storage_full(not turn.has_room)
    if open[turn.tab] != turn.envelope {
      tab.click(if turn.envelope == 1 { "Next envelope" } else { "Previous envelope" })
      open[turn.tab] = turn.envelope
    }

    (saved, before) = (expected[turn.envelope], punched(tab))
    earlier = shown[turn.tab][turn.envelope]
    if earlier.starts_with(saved) { expect before == earlier }

    tab.click("Punch {fresh_spots[i]}")
    is_behind = not before.starts_with(saved)
    expect (notice(tab) == fell_behind) == is_behind
    expect punched(tab) == if is_behind { saved } else { before + [fresh_spots[i]] }
    if not is_behind { expect tab.is_visible(not_saved) == not turn.has_room }

    shown[turn.tab][turn.envelope] = punched(tab)
    for envelope, punches in shown[turn.tab] {
      if turn.has_room and punches.starts_with(expected[envelope]) { expected[envelope] = punches }
    }

    expect saved_punches(tab) == expected
  }
}

const finished_games: Str = embed "golden/progress.json"

fn hung(tab: BrowserTab) -> List<Text> { tab.texts(css(".window a")).sorted() }

test "the window goes on being saved too" with test_tabs {
  first = open_blank_tab()
  first.store(:local, "progress", finished_games.replace(`,"hand_in"`, ""))
  first.visit("/?envelope=note-9999")
  second = open_tab("/?envelope=parcel-2")
  first.set_storage_full(true)
  first.click("Open it out")
  first.set_storage_full(false)
  second.click("Open it out")
  first.click("Letter 3 folds")
  first.click("Open it out")
  expect hung(second) == ["Letter no. 1", "Note no. 9999", "Parcel no. 2"]
  expect hung(first) == hung(second) and not first.is_visible(not_saved)
}
