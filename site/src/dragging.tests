import test_tabs { BrowserTab, css, open_tab, wait }
import ./playing { fold }
import ./reading { folds, notice }

with test_tabs

fn open_wide() -> BrowserTab {
  tab = open_tab("/")
  tab.resize(1280, 800)
  tab
}

// Moves the pointer to a place on the practice sheet, which is counted in cells.
fn point(tab: BrowserTab, column: F64, row: F64) {
  cell = tab.bounding_box(css(".draggable")).width / 13.5
  tab.point_at(css(".draggable"), (column + 0.75) * cell, (row + 0.75) * cell)
}

fn begin_drag(tab: BrowserTab) {
  made = folds(tab)
  point(tab, 0.2, 6.0)
  tab.pointer_down()
  point(tab, 7.8, 6.5)
  expect folds(tab) == made + ["Fold right, between D and E"]
}

test "a drag previews a fold, and makes it when it's let go" {
  tab = open_wide()
  begin_drag(tab)
  point(tab, 9.8, 6.0)
  tab.pointer_up()
  point(tab, 2.0, 2.0)
  wait(1s)
  expect folds(tab) == ["Fold right, between E and F"] and not tab.is_disabled("Unfold")
}

test "Escape calls off a drag, even if the pointer moves on" {
  tab = open_wide()
  begin_drag(tab)
  tab.press("escape")
  point(tab, 9.8, 6.0)
  tab.pointer_up()
  expect folds(tab).is_empty()
}

// Hiding a tab takes the focus from its window.
fn look_away(tab: BrowserTab) {
  tab.hide()
  tab.show()
}

test "losing the window's focus calls off a drag, but not a fold that an arrow has aimed" {
  tab = open_wide()
  point(tab, 0.5, 5.5)
  tab.pointer_down()
  point(tab, 7.5, 5.5)
  expect tab.texts(css(".aimed")) == ["Fold right, between D and E"]
  look_away(tab)
  tab.pointer_up()
  expect folds(tab).is_empty()
  tab.click("Fold down")
  look_away(tab)
  expect tab.texts(css(".aimed")) == ["Fold down, between 6 and 7"]
}

test "dragging back to the start folds nothing" {
  tab = open_wide()
  begin_drag(tab)
  point(tab, 0.3, 6.0)
  tab.pointer_up()
  expect folds(tab).is_empty()
}

test "a click on the paper doesn't make a fold that the arrows were aiming" {
  tab = open_wide()
  tab.click("Fold down")
  tab.click(css(".draggable"))
  expect folds(tab).is_empty()
}

type Aiming = not_at_all | by_arrow | by_slider | by_dragging

fn aim(tab: BrowserTab, way: Aiming) {
  if way is (:by_arrow | :by_slider) { tab.click("Fold right") }
  if way == :by_slider { tab.press("left") }
  if way == :by_dragging { begin_drag(tab) }
}

test "however a fold is aimed, a key takes away at most the last fold in the list" {
  tab = open_wide()
  for _ in 0..each(0, 2) { fold(tab, "up", 1) }
  (way, key) = (each(Aiming.all), each("ctrl+z", "escape"))
  aim(tab, way)
  var expected = folds(tab)
  if way != :not_at_all or key == "ctrl+z" { _ = expected.pop() }

  tab.press(key)
  if way == :by_dragging {
    point(tab, 9.8, 6.0)
    tab.pointer_up()
  }

  expect folds(tab) == expected and tab.count(css(".aimed")) == 0
}

test "every punch gets its usual answer, which shows until the aim changes" {
  (tab, unaimed) = (open_wide(), open_tab("/?envelope=note-3", browser: "unaimed"))
  tab.visit("/?envelope=note-3")
  for each_tab in [tab, unaimed] { each_tab.click("Punch A12") }
  way = each(Aiming.by_arrow, :by_slider, :by_dragging)
  aim(tab, way)
  aimed = folds(tab)

  // These are a repeat, a crease, and a spot on each side of it, only one of which has paper.
  for name in ["A12", "H8", "G6", "F7"] {
    for each_tab in [tab, unaimed] { each_tab.press_in("Punch {name}", "enter") }
    if way == :by_dragging { point(tab, 7.9, 6.4) }  // That's still the same fold.
    expect notice(tab) == notice(unaimed) and tab.texts(css(".aimed")) == aimed
  }

  match way {
    :by_dragging => point(tab, 9.8, 6.0)
    :by_slider => tab.press_in("Size of the flap", "left")
    else => tab.click("Fold left")
  }

  expect notice(tab).starts_with("This fold would explain") and folds(tab) != aimed
}
