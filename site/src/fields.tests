import test_tabs { BrowserTab, css, open_tab, wait }
import ./acting { open_draft, type_in_list }
import ./listening { Ear }
import ./reading { tune_on }
import ./samples { home_answer }
import ./speaker { Speaker }

with test_tabs, Speaker = Ear {}

// Dog has 16 stations and the last one sounds, and it's heard at just one stop. So it shows any
// other limit that it's given on the way.
fn open_fragile_draft() -> BrowserTab {
  tab = open_draft()
  tab.type("Stop 2", "Toys")
  tab.click("Lines")
  for (limit, number) in [("Longest", "16"), ("Shortest", "13"), ("May sound", "16")] {
    tab.type("Dog: {limit}", number)
  }

  tab.type("Dog: First stop", "Landing")
  tab.type("Dog: Last stop", "Landing")
  tab.press_in("Dog length", "end")
  tab.click("Dog 16, silent")
  tab
}

fn saved_draft(tab: BrowserTab) -> Text { tab.stored(:local, "draft") else panic("there's none") }

test "in each kind of list, typing any value does what picking it does, and is one step for Undo" {
  set_time_limit(240s)
  (bench, list) = each(
    ("House", "Limit on suspicion"),
    ("House", "Gravel: step 6"),
    ("Lines", "Dog: Noise"),
    ("Lines", "Dog: First stop"),
    ("Lines", "Dog: Last stop"),
    ("Lines", "Dog: Shortest"),
    ("Lines", "Dog: Longest"),
    ("Lines", "Dog: May sound"),
  )
  tab = open_fragile_draft()
  tab.click(bench)
  before = saved_draft(tab)
  field = if list.has(':') { "[aria-label='{list}']" } else { ".part > label > select" }
  options = tab.texts(css("{field} option:not(:checked)"))
  expect options.size >= 2
  for option in options {
    tab.type(list, option)
    picked = saved_draft(tab)
    tab.click("Undo")

    // What comes after a colon or a comma only describes an event.
    type_in_list(tab, list, option.cut(':').0.cut(',').0)
    expect (option, saved_draft(tab)) == (option, picked)
    tab.click("Undo")
    expect (option, saved_draft(tab)) == (option, before)
  }
}

type Gap = pause | arrow | leaving | undo

test "a key starts another value after a pause, an arrow, leaving the list, or Undo" {
  set_time_limit(120s)
  tab = open_draft()
  tab.click("Lines")
  type_in_list(tab, "Keys: May sound", "1")
  (gap, left) = each((Gap.pause, "1"), (Gap.arrow, "2"), (Gap.leaving, "1"), (Gap.undo, "3"))
  match gap {
    :pause => wait(1100ms)
    :arrow => tab.press("down")
    :leaving => tab.press("shift+tab")
    :undo => tab.press("ctrl+z")
  }

  type_in_list(tab, "Keys: May sound", "4")
  expect tab.value("Keys: May sound") == "4"
  tab.click("Undo")
  expect tab.value("Keys: May sound") == left
}

test "slowly typing the value that's there, or one that isn't offered, leaves the draft and Redo" {
  tab = open_fragile_draft()
  for target in ["Clear", "Undo"] { tab.click(target) }
  before = saved_draft(tab)
  tab.press_in("Dog: May sound", "1")
  wait(900ms)
  tab.press(each("6", "7"))
  expect saved_draft(tab) == before and tab.is_enabled("Redo")
  tab.click("Undo")
  expect tab.is_visible("Dog 16, silent") and tab.value("Dog: May sound") == "16"
}

test "another tab's edit in the middle of a typed value isn't wiped out" {
  tab = open_draft()
  other = open_tab("/")
  tab.click("Lines")
  type_in_list(tab, "Dog: Longest", "1")
  other.type("Title", "Ours")
  tab.press("4")
  expect tab.is_visible("Ours: change house") and other.is_visible("Ours: change house")
}

fn title_and_limit(tab: BrowserTab) -> (Text, Text) {
  (tab.value("Title"), tab.value("Limit on suspicion"))
}

test "a typed name and then a typed limit are a step each, for Undo and for Redo" {
  tab = open_draft()
  tab.type("Title", "Ours")
  type_in_list(tab, "Limit on suspicion", "13")
  for (tool, title, limit) in [
    ("Undo", "Ours", "12"), ("Undo", "Home", "12"), ("Redo", "Ours", "12"), ("Redo", "Ours", "13"),
  ] {
    tab.click(tool)
    expect title_and_limit(tab) == (title, limit)
  }
}

test "a typed value that isn't offered leaves no step, and the next one leaves just one" {
  tab = open_draft()
  tab.click("Lines")
  type_in_list(tab, "Keys: May sound", "17")
  expect tab.value("Keys: May sound") == "3" and tune_on(tab) == home_answer
  expect tab.is_disabled("Undo")
  wait(2s)
  type_in_list(tab, "Keys: May sound", "11")
  expect tab.value("Keys: May sound") == "11" and tune_on(tab) == home_answer
  tab.click("Undo")
  expect tab.value("Keys: May sound") == "3" and tab.is_disabled("Undo")
}

test "a name that ends as it began still ends Redo, and leaves Undo with nothing to change" {
  tab = open_draft()
  for target in ["Clear", "Undo"] { tab.click(target) }
  before = saved_draft(tab)
  tab.type("Title", "H")
  tab.type("Title", each("Home", ""))
  expect tab.is_enabled("Undo") and tab.is_disabled("Redo")
  tab.click("Undo")
  expect saved_draft(tab) == before and tab.is_disabled("Undo") and tab.is_enabled("Redo")
}

test "in the middle of a typed value, an Undo that changes nothing is as if it weren't pressed" {
  tab = open_draft()
  for title in ["H", "Home"] { tab.type("Title", title) }
  tab.click("Lines")
  tab.focus("Keys: May sound")
  for key in ["3", "ctrl+z", "4"] { tab.press(key) }
  expect tab.value("Keys: May sound") == "3" and tab.is_enabled("Undo") and tab.is_disabled("Redo")
}
