// Going from one envelope to another, and coming back to where the player was.
import test_tabs { open_blank_tab, open_tab }
import ./reading { cost, folds, marked, notice }

with test_tabs

test "each envelope keeps its own game, and each level its place" {
  tab = open_tab("/")
  tab.click("Punch G6")
  tab.click("Next envelope")
  expect tab.address() == "/?envelope=note-2" and cost(tab) == "0"
  tab.click("Riddle 5 folds")
  expect notice(tab).starts_with("The sheet inside has 5 folds.") and tab.is_visible("No. 1")
  tab.click("Note 2 folds")
  expect tab.is_visible("No. 2")
  tab.click("Previous envelope")
  expect marked(tab, "#envelope .hole") == "G6" and tab.is_disabled("Previous envelope")
  tab.back()
  expect tab.is_visible("No. 2") and cost(tab) == "0"
}

test "the envelope after the last is the first" {
  tab = open_tab("/?envelope=note-9999")
  tab.click("Next envelope")
  expect tab.address() == "/?envelope=note-1" and tab.is_visible("No. 1")
}

test "a fold that's being aimed isn't carried to the next envelope" {
  tab = open_tab("/")
  tab.click("Fold down")
  tab.click("Next envelope")
  expect folds(tab).is_empty()
}

test "a link opens its envelope, and a bare or broken one opens the last" {
  tab = open_tab("/?envelope=parcel-17")
  tab.click("Copy a link")
  expect (tab.copied() else "").ends_with("/?envelope=parcel-17")
  expect tab.is_visible("Link copied. A friend will get the same envelope, sealed.")
  tab.visit(each("/", "/?envelope=memo-0"))
  expect tab.address() == "/?envelope=parcel-17" and tab.is_visible("No. 17")
}

// An earlier version kept its visits with the games.
const old_visits =
  `{"games":{},"visited":[{"level":"letter","number":7},{"level":"note","number":3}]}`

test "the page remembers where the player was, even if an earlier version saw them there" {
  tab = open_blank_tab()
  if each(false, true) {
    for code in ["letter-7", "note-3"] { tab.visit("/?envelope={code}") }
  } else {
    tab.store(:local, "progress", old_visits)
  }

  tab.visit("/")
  expect tab.address() == "/?envelope=note-3"
  tab.click("Punch A2")
  tab.reload()
  tab.click("Letter 3 folds")
  expect tab.address() == "/?envelope=letter-7"
  tab.visit("/")
  expect tab.address() == "/?envelope=letter-7"
}

test "a place is the last visit that can be read, or else an earlier version's, or else no. 1" {
  tab = open_blank_tab()
  tab.store(:local, "progress", old_visits)
  tab.store(:local, "visited", "memo-0")
  tab.store(:local, "visited.letter", "letter-9")
  tab.visit("/")
  expect tab.address() == "/?envelope=note-3"
  tab.click("Letter 3 folds")
  expect tab.address() == "/?envelope=letter-9"
  tab.click("Parcel 4 folds")
  expect tab.address() == "/?envelope=parcel-1"
}
