import test_tabs { css, open_blank_tab, open_tab, wait }
import ./acting { delete_first, go_to, keep_house, solve_and_ride }
import ./listening { Ear }
import ./reading { all_saved, listed_houses, stamps_at, tune_on }
import ./samples { annex, blank_with_bark, forged, home_answer, home_blank, our_house, puzzle_link }
import ./speaker { Speaker }

with test_tabs, Speaker = Ear {}

test "an identical house is listed once, and one that differs is listed beside it" {
  tab = open_tab(puzzle_link(our_house()))
  solve_and_ride(tab)
  tab.click("Keep it")
  keep_house(tab, our_house())
  expect listed_houses(tab).size == 7 and tune_on(tab) == home_blank
  tab.click("Undo")
  expect tune_on(tab) == home_answer
  keep_house(tab, our_house([:patience(13)]))
  expect listed_houses(tab)[6..] == ["Our House", "Our House"]
  expect stamps_at(tab, 7) == ["Tucked in", "Cheeky"] and stamps_at(tab, 8).is_empty()
}

test "a bad house in storage is left out, and the others still open" {
  unsolved = forged(it => it.house.patience = 11)
  bad = unsolved.cut('/').0
  respelled = our_house().name().replace(".house", "\n.house")
  tab = open_blank_tab()
  for name in [bad, "built.!.house", "home", respelled, our_house().name()] {
    tab.store(:local, "kept/{name}", "1")
  }

  tab.store(:local, "house", "\"{bad}\"")
  tab.visit("/")
  expect tab.is_visible("Home: change house") and listed_houses(tab)[6..] == ["Our House"]
  go_to(tab, "Our House")
  expect tune_on(tab) == home_blank
}

test "two tabs keep each other's houses, even one that they haven't heard about" {
  first = open_tab(puzzle_link(our_house()))
  second = open_tab(puzzle_link(annex()))
  first.store(:local, "kept/{our_house([:title("Unheard")]).name()}", "1", is_heard: false)
  for tab in [first, second] { tab.click("Keep it") }
  for tab in [first, second] {
    expect listed_houses(tab)[6..] == ["Unheard", "Our House", "The Annex"]
  }
}

test "deleting asks first, and takes a house's tunes and stamps, but not its namesake's" {
  tab = open_tab(puzzle_link(our_house()))
  solve_and_ride(tab)
  for target in ["Keep it", "Free play", "Clear"] { tab.click(target) }
  keep_house(tab, our_house([:patience(13)]))
  tab.click("Dog 1, silent")
  before = all_saved(tab)
  delete_first(tab, "Cancel")
  expect all_saved(tab) == before
  delete_first(tab, "Delete")
  tab.reload()
  expect listed_houses(tab).size == 7 and tune_on(tab) == blank_with_bark
  expect tab.attribute(css(".gauge-doubt"), "aria-valuemax") == "13"
  for (key, text) in all_saved(tab) {
    expect not "{key}{text else ""}".contains(our_house().name())
  }
}

test "every tab that's in a deleted house goes Home, and a ride there saves nothing" {
  first = open_tab(puzzle_link(our_house()))
  solve_and_ride(first)
  first.click("Keep it")
  (second, third) = (open_tab("/"), open_tab("/"))
  third.click("Carry me in")
  delete_first(first, "Delete")
  wait(20s)
  third.click("Back to the car")
  for tab in [first, second, third] {
    expect tab.is_visible("Home: change house") and listed_houses(tab).size == 6
  }

  expect first.stored(:local, "travelcards") == "\{}"
}

test "the six can't be deleted" {
  tab = open_tab("/")
  keep_house(tab, annex())
  tab.click("The Annex: change house")
  expect tab.count(css(".delete")) == 1 and tab.is_visible("Delete The Annex")
}
