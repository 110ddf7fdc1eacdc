import test_tabs { css, open_tab }
import ./acting { go_to, solve_and_ride }
import ./listening { Ear }
import ./reading { all_saved, listed_houses, stamps_at, tune_on }
import ./samples { blank_with_bark, home_answer, home_blank, our_house, puzzle_link }
import ./speaker { Speaker }

with test_tabs, Speaker = Ear {}

test "a visitor solves a puzzle, and keeps the house with its tune and stamps" {
  tab = open_tab(puzzle_link(our_house()))
  expect tab.is_visible("Our House: change house") and tab.is_visible("Zoë's Gate #2/3")
  expect tune_on(tab) == home_blank
  expect tab.texts(css(".headline")) == ["Too long without a snore at Doormat"]
  solve_and_ride(tab)
  expect all_saved(tab).is_empty() and listed_houses(tab).size == 6
  if each(false, true) { tab.reload() }
  tab.click("Keep it")
  tab.reload()
  for each in [tab, open_tab("/")] {
    expect listed_houses(each)[6..] == ["Our House"] and tune_on(each) == home_answer
    expect stamps_at(each, 7) == ["Tucked in", "Cheeky"] and stamps_at(each, 1).is_empty()
  }
}

test "a visitor who doesn't keep a house goes back to where they were, and Back returns to it" {
  tab = open_tab("/")
  go_to(tab, "Flat 3C")
  before = all_saved(tab)
  tab.visit(puzzle_link(our_house()))
  for target in ["Dog 1, silent", "Back to mine"] { tab.click(target) }
  expect tab.is_visible("Flat 3C: change house") and all_saved(tab) == before
  tab.back()
  expect tune_on(tab) == blank_with_bark
}

test "from a house that isn't yours, Back to mine goes to the one that any tab last entered" {
  tab = open_tab("/")
  go_to(tab, "Flat 3C")
  tab.visit(puzzle_link(our_house()))
  go_to(open_tab("/"), "The Cousins'")
  tab.click("Back to mine")
  expect tab.is_visible("The Cousins': change house")
}

test "a house that can't be saved stays in the address, and can be kept later" {
  tab = open_tab(puzzle_link(our_house()))
  tab.set_storage_full(true)
  tab.click("Keep it")
  expect tab.is_visible("This browser couldn't save the house. Its link still opens it.")
  expect tab.address() == puzzle_link(our_house())
  tab.set_storage_full(false)
  tab.click("Keep it")
  expect listed_houses(tab).size == 7
}
