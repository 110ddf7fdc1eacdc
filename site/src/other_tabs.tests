import test_tabs { css, open_tab, wait }
import ./acting { build_here, go_to, open_draft, solve_home }
import ./listening { Ear }
import ./reading { draft_tune, tune_on }
import ./samples { home_answer, home_cheeky, home_opening, opening_with_bark }
import ./speaker { Speaker }

with test_tabs, Speaker = Ear {}

test "another tab can't change the tune under a ride, or lose this one's work in another house" {
  first = open_tab("/")
  second = open_tab("/")
  first.click("Carry me in")
  second.click("Footsteps 1, silent")
  expect tune_on(first) == home_opening
  go_to(first, "Flat 3C")
  first.click("Cat 1, silent")
  go_to(first, "Home")
  expect tune_on(first) == "oogooo-xoxo-ooxoo-xooox"
}

test "a tap in a tab that was left open doesn't wipe out the tune that was made in another" {
  first = open_tab("/")
  second = open_tab("/")
  solve_home(second)
  first.click("Keys 2, silent")
  second.reload()
  expect tune_on(second) == "oogooz-xoxo-ooxooo-xxoox"
}

test "a tab catches up with the others once its ride is over" {
  first = open_tab("/")
  first.click("Carry me in")
  open_tab("/").click("Dog 1, silent")
  first.click("Put me down")
  expect tune_on(first) == opening_with_bark
}

test "a tab that was frozen catches up when it's shown" {
  tab = open_tab("/")
  tab.hide()
  tab.store(:local, "tunes", `{"pages": {"home": "gzgo-xoxo-xoxo-ooo"}}`, is_heard: false)
  tab.show()
  expect tune_on(tab) == home_cheeky
}

test "another tab's work in another house leaves this one's Undo alone" {
  first = open_tab("/")
  second = open_tab("/")
  first.click("Clear")
  go_to(second, "Flat 3C")
  second.click("Cat 1, silent")
  first.click("Undo")
  expect tune_on(first) == home_opening
}

test "two tabs work on the same draft, even if one replaces it in mid-rehearsal" {
  first = open_tab("/")
  go_to(first, "The Grand Hotel")
  build_here(first)
  second = open_tab("/")
  for tab in [first, second] { tab.click("Tune") }
  first.click("Clear")
  second.click("Clock 1, silent")
  expect tune_on(first) == "oooooooooooo-ooooooo-oooooo-xoo-ooooo" and first.is_disabled("Undo")
  first.click("Rehearse")
  wait(14s)
  go_to(second, "Home")
  build_here(second)
  second.click("Replace")
  wait(1s)
  expect first.count(css(".step")) == 48 and tune_on(first) == draft_tune(second)
}

test "another tab that's in the draft goes on into the opened house" {
  first = open_draft()
  second = open_tab("/")
  first.type("Title", "Ours")
  first.click("Open the house")
  expect second.is_visible("Ours: change house") and second.is_visible("Carry me in")
  expect tune_on(second) == home_answer and tune_on(first) == home_answer
}
