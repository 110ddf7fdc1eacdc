import test_tabs { css, open_tab, wait }
import ./acting { go_to }
import ./listening { Ear }
import ./samples { each_level, each_lodging, puzzle_link }
import ./speaker { Speaker }

with test_tabs, Speaker = Ear {}

test "Teddy's hints, a line at a time, get you to Bed in every house" {
  set_time_limit(120s)
  tab = open_tab("/")
  go_to(tab, each_level().title)
  for _ in 0..tab.count(css(".loop")) {
    if tab.is_enabled("Ask Teddy") { tab.click("Ask Teddy") }
  }

  expect tab.is_visible("Good service all the way to Bed") and tab.is_disabled("Ask Teddy")
  tab.click("Carry me in")
  wait(20s)
  expect tab.is_visible("This is Bed. Please take all your teddies with you.")
  expect tab.texts(css(".ending .earned b")) == ["Tucked in"]
}

test "Teddy's hints get you past a wary grown-up too, in the six and as a visitor" {
  set_time_limit(120s)
  tab = open_tab(puzzle_link(each_lodging()))
  tab.click("Wary grown-up")
  for _ in 0..tab.count(css(".loop")) {
    if tab.is_enabled("Ask Teddy") { tab.click("Ask Teddy") }
  }

  expect tab.is_visible("Good service all the way to Bed") and tab.is_disabled("Ask Teddy")
  tab.click("Carry me in")
  wait(20s)
  expect tab.is_visible("And the grown-up was wary, too.")
}
