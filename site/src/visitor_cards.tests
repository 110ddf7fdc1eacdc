import json
import test_tabs { BrowserTab, open_blank_tab, open_tab }
import ./acting { delete_first, keep_house, open_in_full_swing, ride_to_bed, solve_and_ride }
import ./listening { Ear }
import ./reading { listed_houses, stamps_at }
import ./samples { our_house, puzzle_link }
import ./speaker { Speaker }
import ./venue { Venue }

with test_tabs, Speaker = Ear {}

test "keeping a house that another tab has kept loses neither tab's stamps" {
  rider = open_tab(puzzle_link(our_house()))
  idler = open_tab(puzzle_link(our_house()))
  solve_and_ride(rider)
  for tab in each([rider, idler], [idler, rider]) { tab.click("Keep it") }
  expect stamps_at(idler, 7) == ["Tucked in", "Cheeky"] and listed_houses(idler).size == 7
}

test "a visitor's stamps are saved when another tab keeps the house" {
  rider = open_in_full_swing(Venue { lodging: our_house() })
  ride_to_bed(rider)
  keeper = open_in_full_swing(Venue { lodging: our_house() })
  keeper.click("Keep it")
  rider.click("Back to mine")
  rider.close()
  for tab in [keeper, open_tab("/")] { expect stamps_at(tab, 7) == ["Tucked in", "Cheeky"] }
}

// This is what a ride leaves in a visitor's tab.
fn visit_with_sight(seen: Str) -> BrowserTab {
  tab = open_blank_tab()
  card = json.fill(`{"has_reached_bed": true, "sights": [?]}`, seen)
  tab.store(:session, "visitor-travelcards", "\{\"{our_house().name()}\": {card}}")
  tab.visit(puzzle_link(our_house()))
  tab
}

test "several visitors' sights add up, though one has left the house and one's save is lost" {
  visitors = ["snail", "biscuits", "rocket"].map(seen => visit_with_sight(seen))
  visitors[1].click("Back to mine")
  keeper = open_tab(puzzle_link(our_house()))
  keeper.click("Keep it")

  // Another tab saved at the same instant, from what it had read before.
  visitors[2].store(:local, "travelcards", "\{}")
  for tab in visitors { tab.close() }
  keeper.reload()
  expect stamps_at(keeper, 7) == ["Tucked in", "Nosy"]
}

test "a visitor's stamps are saved later if the tab was frozen, or storage was full" {
  tab = visit_with_sight("snail")
  is_frozen = each(true, false)
  if is_frozen { tab.hide() } else { tab.set_storage_full(true) }
  tab.store(:local, "kept/{our_house().name()}", "1", is_heard: not is_frozen)
  expect tab.stored(:local, "travelcards") is none
  tab.set_storage_full(false)
  if is_frozen { tab.show() } else { tab.reload() }
  expect stamps_at(open_tab("/"), 7) == ["Tucked in"]
}

test "a visitor's stamps go with a house that's deleted, and don't return if it's kept again" {
  visitor = visit_with_sight("snail")
  keeper = open_tab("/")
  keep_house(keeper, our_house())
  delete_first(keeper, "Delete")
  keep_house(keeper, our_house())
  for tab in [keeper, visitor] { expect stamps_at(tab, 7).is_empty() }
}
