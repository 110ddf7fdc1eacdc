import json
import test_tabs { BrowserTab, css, open_blank_tab, open_tab, wait }
import ./link { forged }
import ./listening { Ear }
import ./reading {
  go_to, listed_houses, open_in_full_swing, puzzle_link, ride_to_bed, stamps_at, tune_on,
}
import ./samples { annex, long_boat, our_house }
import ./speaker { Speaker }
import ./venue { Venue }

with test_tabs, Speaker = Ear {}

const answer = "oogooz-xoxooooo-xoxo-xooxx"
const blank = "oooo-oooo-ooo-ooo"

fn all_saved(tab: BrowserTab) -> List<(Text, Text?)> {
  tab.stored_keys(:local).map(key => (key, tab.stored(:local, key)))
}

fn solve_and_ride(tab: BrowserTab) {
  for _ in 0..4 { tab.click("Ask Teddy") }
  expect tab.has_text(css(".board"), "All 8 giggles are hidden.")
  ride_to_bed(tab)
}

fn keep(tab: BrowserTab, sent: Lodging) {
  tab.visit(puzzle_link(sent))
  tab.click("Keep it")
}

test "a visitor solves a puzzle, and keeps the house with its tune and stamps" {
  tab = open_tab(puzzle_link(our_house()))
  expect tab.is_visible("Our House: change house") and tab.is_visible("Zoë's Gate #2/3")
  expect tune_on(tab) == blank
  expect tab.texts(css(".headline")) == ["Too long without a snore at Doormat"]
  solve_and_ride(tab)
  expect all_saved(tab).is_empty() and listed_houses(tab).size == 6
  if each(false, true) { tab.reload() }
  tab.click("Keep it")
  tab.reload()
  for each in [tab, open_tab("/")] {
    expect listed_houses(each)[6..] == ["Our House"] and tune_on(each) == answer
    expect stamps_at(each, 7) == ["Tucked in", "Cheeky"] and stamps_at(each, 1).is_empty()
  }
}

test "an identical house is listed once, and one that differs is listed beside it" {
  tab = open_tab(puzzle_link(our_house()))
  solve_and_ride(tab)
  tab.click("Keep it")
  keep(tab, our_house())
  expect listed_houses(tab).size == 7 and tune_on(tab) == blank
  tab.click("Undo")
  expect tune_on(tab) == answer
  keep(tab, our_house([:patience(13)]))
  expect listed_houses(tab)[6..] == ["Our House", "Our House"]
  expect stamps_at(tab, 7) == ["Tucked in", "Cheeky"] and stamps_at(tab, 8).is_empty()
}

test "a visitor can try free play, which saves nothing, and keeps both tunes" {
  tab = open_tab(puzzle_link(our_house()))
  for target in ["Dog 1, silent", "Free play", "Clear", "Free play"] { tab.click(target) }
  tab.reload()
  expect tune_on(tab) == "oooo-oooo-xoo-ooo" and all_saved(tab).is_empty()
  for target in ["Keep it", "Free play"] { tab.click(target) }
  expect tune_on(tab) == "oooooooooooo-oooooooo-oooooooooo-ooooo"
}

const half_solved = "oogooz-xoxooooo-ooo-ooo"

fn leave_half_solved() -> BrowserTab {
  tab = open_tab(puzzle_link(our_house()))
  for target in ["Ask Teddy", "Ask Teddy", "Free play"] { tab.click(target) }
  tab
}

test "a visitor's puzzle tune outlasts free play in a second house" {
  tab = leave_half_solved()
  tab.visit(puzzle_link(long_boat()))
  tab.click("Free play")
  tab.back()
  tab.click("Free play")
  expect tab.is_visible("Our House: change house") and tune_on(tab) == half_solved
}

test "a visitor's puzzle tune outlasts another tab's keeping the house, and is saved by Keep it" {
  first = leave_half_solved()
  second = open_tab(puzzle_link(our_house()))
  second.click("Keep it")
  is_kept = each(false, true)
  if is_kept { first.click("Keep it") }
  first.click("Free play")
  expect tune_on(first) == half_solved and first.is_visible("Keep it") == not is_kept
  expect tune_on(second) == if is_kept { half_solved } else { blank }
}

type Detour = other_house | same_link | one_of_the_six | back_to_mine | reload | kept_elsewhere

// Each of these ends where it began, in free play at Our House.
fn make_detour(tab: BrowserTab, detour: Detour) {
  match detour {
    :other_house => free_play_at(tab, puzzle_link(annex()))
    :same_link => free_play_at(tab, puzzle_link(our_house()))
    :one_of_the_six => free_play_at(tab, "/#home/{answer}")
    :back_to_mine => tab.click("Back to mine")
    :reload => tab.reload()
    :kept_elsewhere => {
      other = open_tab(puzzle_link(our_house()))
      for target in ["Dog 1, silent", "Keep it"] { other.click(target) }
      other.close()
    }
  }

  while not tab.is_visible("Our House: change house") { tab.back() }
}

fn free_play_at(tab: BrowserTab, address: Str) {
  tab.visit(address)
  tab.click("Free play")
}

test "whatever happens in free play, the puzzle tune comes back, and replaces no saved one" {
  set_time_limit(240s)
  tab = leave_half_solved()
  detours = [each(0..Detour.all.size), each(0..Detour.all.size)].map(index => Detour.all[index])
  for detour in detours { make_detour(tab, detour) }
  before = tab.stored(:local, "tunes")
  tab.click("Free play")
  expect tune_on(tab) == half_solved and tab.stored(:local, "tunes") == before
  if detours.has(:kept_elsewhere) {
    for target in ["Keep it", "Undo"] { tab.click(target) }
    expect tune_on(tab) == "oooo-oooo-xoo-ooo"
  }
}

test "the puzzle tune comes back if the house was kept first, or after Back to mine in it" {
  tab = open_tab(puzzle_link(our_house()))
  for _ in 0..2 { tab.click("Ask Teddy") }
  is_kept_first = each(true, false)
  if not is_kept_first { tab.click("Free play") }
  open_tab(puzzle_link(our_house())).click("Keep it")
  tab.click(if is_kept_first { "Free play" } else { "Back to mine" })
  tab.click("Free play")
  expect tune_on(tab) == half_solved

  // Once it has been turned down, it doesn't come back in place of your own.
  for target in ["Back to mine", "Free play", "Free play"] { tab.click(target) }
  expect tune_on(tab) == blank and not tab.is_visible("Keep it")
}

test "the silent loops of a house that another tab has kept don't take the puzzle tune's place" {
  tab = leave_half_solved()
  open_tab(puzzle_link(our_house())).click("Keep it")
  tab.visit(puzzle_link(annex()))
  tab.click("Back to mine")
  expect tab.is_visible("Our House: change house") and tune_on(tab) == blank
  for _ in 0..2 { tab.click("Free play") }
  expect tune_on(tab) == half_solved
}

test "Keep it in free play leaves another tab's puzzle tune, and still brings back yours" {
  first = leave_half_solved()
  second = open_tab(puzzle_link(our_house()))
  for target in ["Keep it", "Dog 1, silent"] { second.click(target) }
  for target in ["Keep it", "Free play"] { first.click(target) }
  expect tune_on(first) == half_solved and tune_on(second) == "oooo-oooo-xoo-ooo"
  first.click("Keep it")
  expect tune_on(second) == half_solved
}

test "an older tune doesn't come back in place of one that has been emptied, or kept" {
  tab = open_tab(puzzle_link(our_house()))
  for target in ["Dog 1, silent", "Free play", "Free play", "Clear", "Free play", "Free play"] {
    tab.click(target)
  }

  expect tune_on(tab) == blank
  for target in ["Dog 1, silent", "Free play", "Free play", "Dog 2, silent", "Keep it"] {
    tab.click(target)
  }

  go_to(tab, "Home")
  tab.click("Free play")
  go_to(tab, "Our House")
  tab.click("Free play")
  expect tune_on(tab) == "oooo-oooo-xxo-ooo" and not tab.is_visible("Keep it")
}

test "a second tune that's set aside takes the first one's place, unless it's untouched" {
  tab = leave_half_solved()
  tab.visit(puzzle_link(our_house()))
  for _ in 0..2 { tab.click("Free play") }
  expect tune_on(tab) == half_solved
  tab.click("Free play")
  tab.visit(puzzle_link(our_house()))
  for target in ["Dog 1, silent", "Free play", "Free play"] { tab.click(target) }
  expect tune_on(tab) == "oooo-oooo-xoo-ooo"
}

test "a tune that's set aside goes with its house, if this tab deletes that" {
  first = leave_half_solved()
  second = open_tab(puzzle_link(our_house()))
  second.click("Keep it")
  delete_first(first, "Delete")
  for tab in [first, second] { expect tab.is_visible("Home: change house") }
  first.visit(puzzle_link(our_house()))
  for _ in 0..2 { first.click("Free play") }
  expect tune_on(first) == blank and listed_houses(first).size == 6
}

test "a visitor who doesn't keep a house goes back to where they were, and Back returns to it" {
  tab = open_tab("/")
  go_to(tab, "Flat 3C")
  before = all_saved(tab)
  tab.visit(puzzle_link(our_house()))
  for target in ["Dog 1, silent", "Back to mine"] { tab.click(target) }
  expect tab.is_visible("Flat 3C: change house") and all_saved(tab) == before
  tab.back()
  expect tune_on(tab) == "oooo-oooo-xoo-ooo"
}

test "from a house that isn't yours, Back to mine goes to the one that any tab last entered" {
  tab = open_tab("/")
  go_to(tab, "Flat 3C")
  tab.visit(puzzle_link(our_house()))
  go_to(open_tab("/"), "The Cousins'")
  tab.click("Back to mine")
  expect tab.is_visible("The Cousins': change house")
}

test "a bad house's link is refused with a message, and changes nothing" {
  set_time_limit(120s)
  good = puzzle_link(our_house())
  tab = open_tab("/")
  keep(tab, our_house())
  tab.visit(each("/", "/#home/gzgo-xoxo-xoxo-ooo", puzzle_link(annex())))
  before = (all_saved(tab), tune_on(tab), tab.address())
  tab.visit(
    each(
      "/#{forged(it => it.house.patience = 11)}",
      "/#{forged(it => it.house.patience = 14)}",
      "/#{forged(it => it.house.lines[1].sound = :dog)}",
      "{good.first_bytes(good.size / 2)}",
    )
  )
  expect tab.has_text(css(".toasts"), "That link's house can't be opened.")
  expect (all_saved(tab), tune_on(tab), tab.address()) == before
}

test "a bad house in storage is left out, and the others still open" {
  unsolved = forged(it => it.house.patience = 11)
  bad = unsolved.cut('/').0
  respelled = our_house().name().replace(".house", "\n.house")
  tab = open_blank_tab()
  for name in [bad, "built.!.house", "home", respelled, our_house().name()] {
    tab.store(:local, "kept/{name}", "1")
  }

  tab.store(:local, "house", "\"{bad}\"")
  tab.visit("/")
  expect tab.is_visible("Home: change house") and listed_houses(tab)[6..] == ["Our House"]
  go_to(tab, "Our House")
  expect tune_on(tab) == blank
}

test "two tabs keep each other's houses, even one that they haven't heard about" {
  first = open_tab(puzzle_link(our_house()))
  second = open_tab(puzzle_link(annex()))
  first.store(:local, "kept/{our_house([:title("Unheard")]).name()}", "1", is_heard: false)
  for tab in [first, second] { tab.click("Keep it") }
  for tab in [first, second] {
    expect listed_houses(tab)[6..] == ["Unheard", "Our House", "The Annex"]
  }
}

test "keeping a house that another tab has kept loses neither tab's stamps" {
  rider = open_tab(puzzle_link(our_house()))
  idler = open_tab(puzzle_link(our_house()))
  solve_and_ride(rider)
  for tab in each([rider, idler], [idler, rider]) { tab.click("Keep it") }
  expect stamps_at(idler, 7) == ["Tucked in", "Cheeky"] and listed_houses(idler).size == 7
}

test "a visitor's stamps are saved when another tab keeps the house" {
  rider = open_in_full_swing(Venue { lodging: our_house() })
  ride_to_bed(rider)
  keeper = open_in_full_swing(Venue { lodging: our_house() })
  keeper.click("Keep it")
  rider.click("Back to mine")
  rider.close()
  for tab in [keeper, open_tab("/")] { expect stamps_at(tab, 7) == ["Tucked in", "Cheeky"] }
}

// This is what a ride leaves in a visitor's tab.
fn visit_with_sight(seen: Str) -> BrowserTab {
  tab = open_blank_tab()
  card = json.fill(`{"has_reached_bed": true, "sights": [?]}`, seen)
  tab.store(:session, "visitor-travelcards", "\{\"{our_house().name()}\": {card}}")
  tab.visit(puzzle_link(our_house()))
  tab
}

test "several visitors' sights add up, though one has left the house and one's save is lost" {
  visitors = ["snail", "biscuits", "rocket"].map(seen => visit_with_sight(seen))
  visitors[1].click("Back to mine")
  keeper = open_tab(puzzle_link(our_house()))
  keeper.click("Keep it")

  // Another tab saved at the same instant, from what it had read before.
  visitors[2].store(:local, "travelcards", "\{}")
  for tab in visitors { tab.close() }
  keeper.reload()
  expect stamps_at(keeper, 7) == ["Tucked in", "Nosy"]
}

test "a visitor's stamps are saved later if the tab was frozen, or storage was full" {
  tab = visit_with_sight("snail")
  is_frozen = each(true, false)
  if is_frozen { tab.hide() } else { tab.set_storage_full(true) }
  tab.store(:local, "kept/{our_house().name()}", "1", is_heard: not is_frozen)
  expect tab.stored(:local, "travelcards") is none
  tab.set_storage_full(false)
  if is_frozen { tab.show() } else { tab.reload() }
  expect stamps_at(open_tab("/"), 7) == ["Tucked in"]
}

test "a house that can't be saved stays in the address, and can be kept later" {
  tab = open_tab(puzzle_link(our_house()))
  tab.set_storage_full(true)
  tab.click("Keep it")
  expect tab.is_visible("This browser couldn't save the house. Its link still opens it.")
  expect tab.address() == puzzle_link(our_house())
  tab.set_storage_full(false)
  tab.click("Keep it")
  expect listed_houses(tab).size == 7
}

fn delete_first(tab: BrowserTab, reply: Str) {
  tab.click(css("button.house"))
  tab.click(css(".houses li:nth-child(7) .delete"))
  tab.click(reply)
  tab.click("Close")
}

test "deleting asks first, and takes a house's tunes and stamps, but not its namesake's" {
  tab = open_tab(puzzle_link(our_house()))
  solve_and_ride(tab)
  for target in ["Keep it", "Free play", "Clear"] { tab.click(target) }
  keep(tab, our_house([:patience(13)]))
  tab.click("Dog 1, silent")
  before = all_saved(tab)
  delete_first(tab, "Cancel")
  expect all_saved(tab) == before
  delete_first(tab, "Delete")
  tab.reload()
  expect listed_houses(tab).size == 7 and tune_on(tab) == "oooo-oooo-xoo-ooo"
  expect tab.attribute(css(".gauge-doubt"), "aria-valuemax") == "13"
  for (key, text) in all_saved(tab) {
    expect not "{key}{text else ""}".contains(our_house().name())
  }
}

test "every tab that's in a deleted house goes Home, and a ride there saves nothing" {
  first = open_tab(puzzle_link(our_house()))
  solve_and_ride(first)
  first.click("Keep it")
  (second, third) = (open_tab("/"), open_tab("/"))
  third.click("Carry me in")
  delete_first(first, "Delete")
  wait(20s)
  third.click("Back to the car")
  for tab in [first, second, third] {
    expect tab.is_visible("Home: change house") and listed_houses(tab).size == 6
  }

  expect first.stored(:local, "travelcards") == "\{}"
}

test "a visitor's stamps go with a house that's deleted, and don't return if it's kept again" {
  visitor = visit_with_sight("snail")
  keeper = open_tab("/")
  keep(keeper, our_house())
  delete_first(keeper, "Delete")
  keep(keeper, our_house())
  for tab in [keeper, visitor] { expect stamps_at(tab, 7).is_empty() }
}

test "the six can't be deleted" {
  tab = open_tab("/")
  keep(tab, annex())
  tab.click("The Annex: change house")
  expect tab.count(css(".delete")) == 1 and tab.is_visible("Delete The Annex")
}
