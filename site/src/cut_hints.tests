import test_tabs { BrowserTab, css, open_tab, wait }
import ./playing {
  cut_first_snowflake, first_hint, free_hint, give_up, hint, open_out, ready_to_cut,
}
import ./reading { cuts_are_right, hints, marked, stars }
import ./rules/cutting { Die }

with test_tabs

const cut_f3 = "Cut F3 with the level petal."

fn cut(tab: BrowserTab, name: Str, shape: Str) {
  tab.click(shape)
  tab.click("Cut {name}")
}

// The titles of the shape buttons that have the same picture as this listed hint.
fn pictured(tab: BrowserTab, number: Int) -> List<Text> {
  outline = tab.attribute(css(".hints li:nth-child({number}) svg path"), "d")
  titles = Die.all.map(die => "{die.title}")
  titles.filter(title => tab.attribute(css(".dies [aria-label='{title}'] path"), "d") == outline)
}

test "a hint names and marks the first spot that's missing, misshapen or unwanted" {
  tab = ready_to_cut()
  expect first_hint(tab) == cut_f3 and marked(tab, ".mark") == "F3" and stars(tab) == 2
  expect marked(tab, ".cut") == ""
  cut(tab, "F3", "Round")
  expect free_hint(tab) == cut_f3 and marked(tab, ".mark") == "F3" and stars(tab) == 2
  cut(tab, "F3", "Level petal")
  expect marked(tab, ".mark") == ""
  cut(tab, "G1", "Star")
  expect hint(tab) == "Mend G1." and marked(tab, ".mark") == "G1" and stars(tab) == 1
  tab.click("Mend all")
  cut_first_snowflake(tab)
  expect tab.count(css(".cut")) == 11 and marked(tab, ".mark") == ""
  expect free_hint(tab) == cuts_are_right and hints(tab) == [cut_f3, "Mend G1."]
  open_out(tab)
  expect tab.count(css("button.hint")) == 0 and hints(tab).is_empty()
  expect tab.texts(css("#result p"))[0].ends_with(" You took 2 hints.")
}

test "being told that the cuts are right is free" {
  tab = ready_to_cut()
  cut_first_snowflake(tab)
  expect free_hint(tab) == cuts_are_right and stars(tab) == 3 and hints(tab).is_empty()
  expect free_hint(tab) == cuts_are_right
}

test "after giving up Hint doesn't ask, and names the shape for the folded sheet" {
  tab = open_tab("/?envelope=riddle-5")
  give_up(tab)
  expect free_hint(tab) == "Cut F9 with the falling petal." and stars(tab) == 0
  wait(5s)
  expect marked(tab, ".mark") == "F9" and tab.count(css(".wanted.rising[data-spot=F9]")) == 1
  expect pictured(tab, 1) == ["Falling petal"]
}

test "the list draws the shape that a hint names, and none for a spot to mend" {
  tab = ready_to_cut()
  expect first_hint(tab) == cut_f3 and pictured(tab, 1) == ["Level petal"]
  cut(tab, "G1", "Star")
  expect hint(tab) == "Mend G1." and pictured(tab, 1) == ["Level petal"]
  expect tab.count(css(".hints svg")) == 1
}

test "each mark stays until its own spot is right, even after a reload" {
  tab = ready_to_cut()
  _ = first_hint(tab)
  cut(tab, "G1", "Round")
  _ = hint(tab)
  tab.reload()
  expect marked(tab, ".mark") == "G1 F3" and stars(tab) == 1
  tab.click("Cut G1")
  expect marked(tab, ".mark") == "F3" and tab.texts(css(".followed")) == ["Mend G1."]
}

test "a sheet that's open is folded up again, to show the mark" {
  tab = ready_to_cut()
  cut(tab, "G1", "Round")
  tab.click("Open it out")
  wait(each(100ms, 2s))
  expect first_hint(tab) == "Mend G1."
  wait(1s)
  expect marked(tab, ".mark") == "G1" and tab.is_visible("Open it out")
}
