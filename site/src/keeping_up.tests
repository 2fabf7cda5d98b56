import test_tabs { open_tab }
import ./playing { first_hint, follow_last, hint }
import ./reading { folds, hint_label, hints, punched, stars }

with test_tabs

test "a tab with an unsaved move on one envelope keeps up on another" {
  first = open_tab("/")
  _ = first_hint(first)
  second = open_tab("/")
  first.click("Next envelope")
  first.set_storage_full(true)
  first.click("Punch F6")
  first.click("Previous envelope")
  first.set_storage_full(false)
  follow_last(second)
  for tab in [first, second] {
    expect folds(tab) == ["Fold up, between 6 and 7"] and hint_label(tab) == "Hint"
  }

  _ = hint(second)
  follow_last(second)
  for tab in [first, second] {
    expect folds(tab).size == 2 and hints(tab).size == 2
    expect stars(tab) == 1 and hint_label(tab) == "Free hint"
  }

  first.click("Next envelope")
  expect punched(first) == ["F6"]
  first.reload()
  expect punched(first) == ["F6"]
}
