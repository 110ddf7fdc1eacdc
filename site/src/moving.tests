import test_tabs { css, open_tab, wait }
import ./acting { go_to }
import ./listening { Ear }
import ./reading { steps_with, tune_on }
import ./samples { home_opening }
import ./speaker { Speaker }

with test_tabs, Speaker = Ear {}

test "changing house stops the trains, even from a step that the new house hasn't got" {
  tab = open_tab("/")
  go_to(tab, "The Grand Hotel")
  tab.click("Rehearse")
  wait(14s)
  go_to(tab, "Home")
  wait(5s)
  expect tab.count(css(".step")) == 48 and tab.count(css(".step.sounding")) == 0
}

test "free play lifts the limits, and keeps its tune apart from the puzzle's" {
  tab = open_tab("/")
  tab.click("Carry me in")
  tab.click("Free play")
  expect tab.texts(css(".controls button")) == ["Play", "Open one eye"]
  tab.click("Dog 1, silent")
  tab.press_in("Dog length", "end")
  tab.reload()
  expect tune_on(tab) == "ooogooozoogo-xoooxoox-xoxoooxooooooooo-oxoxx"
  expect steps_with(tab, ".noise.sound-dog") == [0, 2, 6, 16, 18, 22, 32, 34, 38]
  tab.click("Free play")
  expect tune_on(tab) == home_opening
}

test "choosing the house that you're already in leaves a Clear undoable" {
  tab = open_tab("/")
  tab.click("Clear")
  go_to(tab, "Home")
  tab.press("ctrl+z")
  expect tune_on(tab) == home_opening
}
