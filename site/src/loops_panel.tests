import test_tabs { open_tab }
import ./acting { go_to }
import ./listening { Ear }
import ./reading { tune_on }
import ./samples { home_opening, opening_cleared }
import ./speaker { Speaker }

with test_tabs, Speaker = Ear {}

test "Clear can be undone and redone, and doing it twice is one step" {
  tab = open_tab("/")
  tab.click("Clear")
  tab.click("Clear")
  tab.click("Undo")
  expect tune_on(tab) == home_opening and tab.is_disabled("Undo")
  tab.click("Redo")
  expect tune_on(tab) == opening_cleared
  tab.click("Undo")
  tab.reload()
  expect tune_on(tab) == home_opening
}

test "a step that's redone is saved" {
  tab = open_tab("/")
  for tool in ["Clear", "Undo", "Redo"] { tab.click(tool) }
  tab.reload()
  expect tune_on(tab) == opening_cleared
}

test "Undo doesn't reach back into another house, or into a ride" {
  tab = open_tab("/")
  tab.click("Clear")
  tab.click("Carry me in")
  expect tab.is_disabled("Undo")
  tab.click("Put me down")
  expect tab.is_enabled("Undo")
  go_to(tab, "Flat 3C")
  expect tab.is_disabled("Undo")
}
