import test_tabs { BrowserTab, open_tab }
import ./acting { delete_first, go_to }
import ./listening { Ear }
import ./reading { all_saved, listed_houses, tune_on }
import ./samples {
  annex, blank_with_bark, home_answer, home_blank, long_boat, our_house, puzzle_link,
}
import ./speaker { Speaker }

with test_tabs, Speaker = Ear {}

test "a visitor can try free play, which saves nothing, and keeps both tunes" {
  tab = open_tab(puzzle_link(our_house()))
  for target in ["Dog 1, silent", "Free play", "Clear", "Free play"] { tab.click(target) }
  tab.reload()
  expect tune_on(tab) == blank_with_bark and all_saved(tab).is_empty()
  for target in ["Keep it", "Free play"] { tab.click(target) }
  expect tune_on(tab) == "oooooooooooo-oooooooo-oooooooooo-ooooo"
}

const half_solved = "oogooz-xoxooooo-ooo-ooo"

fn leave_half_solved() -> BrowserTab {
  tab = open_tab(puzzle_link(our_house()))
  for target in ["Ask Teddy", "Ask Teddy", "Free play"] { tab.click(target) }
  tab
}

test "a visitor's puzzle tune outlasts free play in a second house" {
  tab = leave_half_solved()
  tab.visit(puzzle_link(long_boat()))
  tab.click("Free play")
  tab.back()
  tab.click("Free play")
  expect tab.is_visible("Our House: change house") and tune_on(tab) == half_solved
}

test "a visitor's puzzle tune outlasts another tab's keeping the house, and is saved by Keep it" {
  first = leave_half_solved()
  second = open_tab(puzzle_link(our_house()))
  second.click("Keep it")
  is_kept = each(false, true)
  if is_kept { first.click("Keep it") }
  first.click("Free play")
  expect tune_on(first) == half_solved and first.is_visible("Keep it") == not is_kept
  expect tune_on(second) == if is_kept { half_solved } else { home_blank }
}

type Detour = other_house | same_link | one_of_the_six | back_to_mine | reload | kept_elsewhere

// Each of these ends where it began, in free play at Our House.
fn make_detour(tab: BrowserTab, detour: Detour) {
  match detour {
    :other_house => free_play_at(tab, puzzle_link(annex()))
    :same_link => free_play_at(tab, puzzle_link(our_house()))
    :one_of_the_six => free_play_at(tab, "/#home/{home_answer}")
    :back_to_mine => tab.click("Back to mine")
    :reload => tab.reload()
    :kept_elsewhere => {
      other = open_tab(puzzle_link(our_house()))
      for target in ["Dog 1, silent", "Keep it"] { other.click(target) }
      other.close()
    }
  }

  while not tab.is_visible("Our House: change house") { tab.back() }
}

fn free_play_at(tab: BrowserTab, address: Str) {
  tab.visit(address)
  tab.click("Free play")
}

test "whatever happens in free play, the puzzle tune comes back, and replaces no saved one" {
  set_time_limit(240s)
  tab = leave_half_solved()
  detours = [each(0..Detour.all.size), each(0..Detour.all.size)].map(index => Detour.all[index])
  for detour in detours { make_detour(tab, detour) }
  before = tab.stored(:local, "tunes")
  tab.click("Free play")
  expect tune_on(tab) == half_solved and tab.stored(:local, "tunes") == before
  if detours.has(:kept_elsewhere) {
    for target in ["Keep it", "Undo"] { tab.click(target) }
    expect tune_on(tab) == blank_with_bark
  }
}

test "the puzzle tune comes back if the house was kept first, or after Back to mine in it" {
  tab = open_tab(puzzle_link(our_house()))
  for _ in 0..2 { tab.click("Ask Teddy") }
  is_kept_first = each(true, false)
  if not is_kept_first { tab.click("Free play") }
  open_tab(puzzle_link(our_house())).click("Keep it")
  tab.click(if is_kept_first { "Free play" } else { "Back to mine" })
  tab.click("Free play")
  expect tune_on(tab) == half_solved

  // Once it has been turned down, it doesn't come back in place of your own.
  for target in ["Back to mine", "Free play", "Free play"] { tab.click(target) }
  expect tune_on(tab) == home_blank and not tab.is_visible("Keep it")
}

test "the silent loops of a house that another tab has kept don't take the puzzle tune's place" {
  tab = leave_half_solved()
  open_tab(puzzle_link(our_house())).click("Keep it")
  tab.visit(puzzle_link(annex()))
  tab.click("Back to mine")
  expect tab.is_visible("Our House: change house") and tune_on(tab) == home_blank
  for _ in 0..2 { tab.click("Free play") }
  expect tune_on(tab) == half_solved
}

test "Keep it in free play leaves another tab's puzzle tune, and still brings back yours" {
  first = leave_half_solved()
  second = open_tab(puzzle_link(our_house()))
  for target in ["Keep it", "Dog 1, silent"] { second.click(target) }
  for target in ["Keep it", "Free play"] { first.click(target) }
  expect tune_on(first) == half_solved and tune_on(second) == blank_with_bark
  first.click("Keep it")
  expect tune_on(second) == half_solved
}

test "an older tune doesn't come back in place of one that has been emptied, or kept" {
  tab = open_tab(puzzle_link(our_house()))
  for target in ["Dog 1, silent", "Free play", "Free play", "Clear", "Free play", "Free play"] {
    tab.click(target)
  }

  expect tune_on(tab) == home_blank
  for target in ["Dog 1, silent", "Free play", "Free play", "Dog 2, silent", "Keep it"] {
    tab.click(target)
  }

  go_to(tab, "Home")
  tab.click("Free play")
  go_to(tab, "Our House")
  tab.click("Free play")
  expect tune_on(tab) == "oooo-oooo-xxo-ooo" and not tab.is_visible("Keep it")
}

test "a second tune that's set aside takes the first one's place, unless it's untouched" {
  tab = leave_half_solved()
  tab.visit(puzzle_link(our_house()))
  for _ in 0..2 { tab.click("Free play") }
  expect tune_on(tab) == half_solved
  tab.click("Free play")
  tab.visit(puzzle_link(our_house()))
  for target in ["Dog 1, silent", "Free play", "Free play"] { tab.click(target) }
  expect tune_on(tab) == blank_with_bark
}

test "a tune that's set aside goes with its house, if this tab deletes that" {
  first = leave_half_solved()
  second = open_tab(puzzle_link(our_house()))
  second.click("Keep it")
  delete_first(first, "Delete")
  for tab in [first, second] { expect tab.is_visible("Home: change house") }
  first.visit(puzzle_link(our_house()))
  for _ in 0..2 { first.click("Free play") }
  expect tune_on(first) == home_blank and listed_houses(first).size == 6
}
