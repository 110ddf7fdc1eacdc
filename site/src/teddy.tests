import test_tabs { css, open_tab }
import ./acting { ask_teddy_until_solved, go_to, take_ride }
import ./listening { Ear }
import ./reading { in_bed }
import ./samples { each_level, each_lodging, puzzle_link }
import ./speaker { Speaker }

with test_tabs, Speaker = Ear {}

test "Teddy's hints, a line at a time, get you to Bed in every house" {
  set_time_limit(120s)
  tab = open_tab("/")
  go_to(tab, each_level().title)
  ask_teddy_until_solved(tab)
  take_ride(tab)
  expect tab.is_visible(in_bed)
  expect tab.texts(css(".ending .earned b")) == ["Tucked in"]
}

test "Teddy's hints get you past a wary grown-up too, in the six and as a visitor" {
  set_time_limit(120s)
  tab = open_tab(puzzle_link(each_lodging()))
  tab.click("Wary grown-up")
  ask_teddy_until_solved(tab)
  take_ride(tab)
  expect tab.is_visible("And the grown-up was wary, too.")
}
