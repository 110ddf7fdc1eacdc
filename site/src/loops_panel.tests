import test_tabs { css, open_tab, wait }
import ./level { Level }
import ./listening { Ear }
import ./reading { each_lodging, go_to, puzzle_link, tune_on }
import ./speaker { Speaker }

with test_tabs, Speaker = Ear {}

test "Teddy's hints, a line at a time, get you to Bed in every house" {
  set_time_limit(120s)
  tab = open_tab("/")
  go_to(tab, Level.all[each(0..Level.all.size)].title)
  for _ in 0..tab.count(css(".loop")) {
    if tab.is_enabled("Ask Teddy") { tab.click("Ask Teddy") }
  }

  expect tab.is_visible("Good service all the way to Bed") and tab.is_disabled("Ask Teddy")
  tab.click("Carry me in")
  wait(20s)
  expect tab.is_visible("This is Bed. Please take all your teddies with you.")
  expect tab.texts(css(".ending .earned b")) == ["Tucked in"]
}

test "Teddy's hints get you past a wary grown-up too, in the six and as a visitor" {
  set_time_limit(120s)
  tab = open_tab(puzzle_link(each_lodging()))
  tab.click("Wary grown-up")
  for _ in 0..tab.count(css(".loop")) {
    if tab.is_enabled("Ask Teddy") { tab.click("Ask Teddy") }
  }

  expect tab.is_visible("Good service all the way to Bed") and tab.is_disabled("Ask Teddy")
  tab.click("Carry me in")
  wait(20s)
  expect tab.is_visible("And the grown-up was wary, too.")
}

test "Clear can be undone and redone, and doing it twice is one step" {
  tab = open_tab("/")
  tab.click("Clear")
  tab.click("Clear")
  tab.click("Undo")
  expect tune_on(tab) == "oogooo-ooxo-ooxoo-xooox" and tab.is_disabled("Undo")
  tab.click("Redo")
  expect tune_on(tab) == "oooooo-oooo-ooooo-ooooo"
  tab.click("Undo")
  tab.reload()
  expect tune_on(tab) == "oogooo-ooxo-ooxoo-xooox"
}

test "a step that's redone is saved" {
  tab = open_tab("/")
  for tool in ["Clear", "Undo", "Redo"] { tab.click(tool) }
  tab.reload()
  expect tune_on(tab) == "oooooo-oooo-ooooo-ooooo"
}

test "Undo doesn't reach back into another house, or into a ride" {
  tab = open_tab("/")
  tab.click("Clear")
  tab.click("Carry me in")
  expect tab.is_disabled("Undo")
  tab.click("Put me down")
  expect tab.is_enabled("Undo")
  go_to(tab, "Flat 3C")
  expect tab.is_disabled("Undo")
}

test "choosing the house that you're already in leaves a Clear undoable" {
  tab = open_tab("/")
  tab.click("Clear")
  go_to(tab, "Home")
  tab.press("ctrl+z")
  expect tune_on(tab) == "oogooo-ooxo-ooxoo-xooox"
}
