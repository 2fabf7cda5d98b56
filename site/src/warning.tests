import test_tabs { BrowserTab, open_tab, role }
import ./reading { not_saved, punched }

with test_tabs

fn warnings(tab: BrowserTab) -> Int { tab.texts(role(:alert)).count(it => it.contains(not_saved)) }

test "a dismissed warning comes back with each move that can't be saved, until all is saved" {
  tab = open_tab("/")
  tab.set_storage_full(true)
  for steps in ["Punch G6", "Dismiss/Punch A1", "Dismiss/Next envelope/Punch F6"] {
    for step in steps.split('/') {
      tab.click(step)
      expect warnings(tab) == if step.starts_with("Punch") { 1 } else { 0 }
    }
  }

  tab.set_storage_full(false)
  tab.click("Punch G6")
  expect warnings(tab) == 0
  tab.reload()
  expect punched(tab) == ["F6", "G6"]
  tab.click("Previous envelope")
  expect punched(tab) == ["G6", "A1"]
}
