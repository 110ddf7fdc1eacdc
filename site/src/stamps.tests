import test_tabs { css, open_tab, wait }
import ./acting { open_with_saved, solve_home, take_ride }
import ./listening { Ear }
import ./samples { home_cheeky }
import ./speaker { Speaker }

with test_tabs, Speaker = Ear {}

test "sights add up over rides, each counts once, and they outlast a reload" {
  tab = open_tab("/")
  solve_home(tab)
  take_ride(tab, peeks: [5, 21])
  expect tab.texts(css(".souvenirs li")) == ["You saw a snail, out past its bedtime."]
  expect tab.texts(css(".stamp small")) == ["Reach Bed", "1 of 3 sights", "8 of 24 giggles"]
  expect tab.texts(css(".earned b")) == ["Tucked in"]
  expect tab.stored(:local, "travelcards") is not none
  tab.reload()
  take_ride(tab, peeks: [5, 20, 43])
  expect tab.texts(css(".earned small")) == ["Reach Bed", "3 of 3 sights"]
  tab.click("On to The Cousins'")
  tab.click("The Cousins': change house")
  expect tab.texts(css("[aria-label='Stamps for Home'] .earned b")) == ["Tucked in", "Nosy"]
  expect tab.count(css(".earned")) == 2
}

test "a ride on which you're caught earns nothing, not even its sights" {
  tab = open_tab("/")
  solve_home(tab)
  take_ride(tab, peeks: [5, 13])
  tab.click("Back to the car")
  take_ride(tab)
  expect tab.is_visible("0 of 3 sights")
}

test "exactly enough giggles earn the stamp for cheek" {
  tab = open_with_saved(home_cheeky)
  take_ride(tab)
  expect tab.texts(css(".earned small")) == ["Reach Bed", "24 of 24 giggles"]
}

test "two tabs that ride at the same time both add to the travelcard" {
  cheeky = open_tab("/#home/{home_cheeky}")
  nosy = open_tab("/")
  solve_home(nosy)
  cheeky.click("Carry me in")
  take_ride(nosy, peeks: [5, 20])
  for tab in [cheeky, nosy] {
    expect tab.texts(css(".stamp small")) == ["Reach Bed", "2 of 3 sights", "24 of 24 giggles"]
  }
}

test "free play has no ride, even by its shortcut, and so earns nothing" {
  tab = open_tab("/#home-free/zzz-ooo-ooo-ooo")
  tab.press("c")
  wait(20s)
  expect Speaker.play.calls.is_empty() and tab.stored(:local, "travelcards") is none
}

test "a sight is announced as it's seen, and shown on the map" {
  tab = open_tab("/")
  tab.click("Carry me in")
  tab.click("Open one eye")
  expect tab.count(css(".sight.seen")) == 0
  wait(2s)
  expect tab.texts(css(".board .detail")) == ["You saw a snail, out past its bedtime."]
  expect tab.count(css(".sight.seen")) == 1
}

test "the picker says what earns each stamp, with each house's own figure" {
  tab = open_tab("/")
  tab.click("Home: change house")
  expect tab.texts(css("[aria-label='Stamps for Home'] small"))
    == ["Reach Bed", "See 3 sights", "Hide 24 giggles"]
  expect tab.texts(css("[aria-label='Stamps for Flat 3C'] small"))[2] == "Hide 28 giggles"
}
