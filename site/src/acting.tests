// Steps that several of the page tests take.
import json
import test_tabs { BrowserTab, css, open_blank_tab, open_tab, wait }
import ./link
import ./lodging { Lodging }
import ./notation
import ./reading { in_bed, tune_on }
import ./samples { home_answer, puzzle_link }
import ./venue { Venue }

// Opens the page in a browser that has this text saved as its tune for Home.
pub fn open_with_saved(text: Str) -> BrowserTab {
  tab = open_blank_tab()
  tab.store(:local, "tunes", json.fill(`{"pages": {"home": ?}}`, text))
  tab.visit("/")
  tab
}

// Opens a house by a link, with a tune in which every line sounds.
pub fn open_in_full_swing(venue: Venue) -> BrowserTab {
  tune = if venue.is_free { venue.opening() } else { venue.lodging.answer() }
  tab = open_tab("/#{link.write(venue, tune)}")
  expect tune_on(tab) == notation.write(tune)
  tab
}

// A draft that's built from Home with Teddy's answer kept as your tune.
pub fn open_draft() -> BrowserTab {
  tab = open_tab("/#home/{home_answer}")
  tab.click("Keep it")
  build_here(tab)
  tab
}

pub fn go_to(tab: BrowserTab, title: Str) {
  tab.click(css("button.house"))
  tab.click("Go to {title}")
}

pub fn build_here(tab: BrowserTab) {
  tab.click(css("button.house"))
  tab.click("Build a house")
}

pub fn keep_house(tab: BrowserTab, lodging: Lodging) {
  tab.visit(puzzle_link(lodging))
  tab.click("Keep it")
}

// Presses Delete on the first built house in the picker, and answers its question.
pub fn delete_first(tab: BrowserTab, reply: Str) {
  tab.click(css("button.house"))
  tab.click(css(".houses li:nth-child(7) .delete"))
  tab.click(reply)
  tab.click("Close")
}

// Types a key at a time while the list is closed, where `tab.type` would pick from it.
pub fn type_in_list(tab: BrowserTab, list: Str, text: Str) {
  tab.focus(list)
  for letter in text.chars {
    tab.press(if letter == ' ' { "space" } else { "{letter}" })
  }
}

// Takes Home from its opening to "oogooz-xoxo-ooxooo-xooox", which reaches Bed.
pub fn solve_home(tab: BrowserTab) {
  for station in ["Footsteps 1, silent", "You 6, silent", "You 6, giggle"] { tab.click(station) }
  tab.press_in("Dog length", "right")
}

// It takes at most one hint for each line. Returns how many there were.
pub fn ask_teddy_until_solved(tab: BrowserTab) -> ignorable Int {
  lines = tab.count(css(".loop"))
  var hints = 0
  while hints < lines and tab.is_enabled("Ask Teddy") {
    tab.click("Ask Teddy")
    hints += 1
  }

  expect tab.texts(css(".headline")) == ["Good service all the way to Bed"]
  expect tab.is_disabled("Ask Teddy")
  hints
}

// Rides until the ending is shown, with an eye open for just these steps, at Home's pace.
pub fn take_ride(tab: BrowserTab, peeks: [Int] = []) {
  tab.click("Carry me in")
  var elapsed = 0ms
  for peek in peeks {
    opening_time = 300ms + 290ms * (peek - 1)
    wait(opening_time - elapsed)
    tab.click("Open one eye")
    wait(290ms)
    tab.click("Shut your eye")
    elapsed = opening_time + 290ms
  }

  wait(20s)
}

pub fn ride_to_bed(tab: BrowserTab) {
  take_ride(tab)
  expect tab.is_visible(in_bed)
  tab.click("Back to the car")
}

// Takes Our House from its silent loops to Bed, which earns Tucked in and Cheeky.
pub fn solve_and_ride(tab: BrowserTab) {
  expect ask_teddy_until_solved(tab) == 4
  expect tab.has_text(css(".board"), "All 8 giggles are hidden.")
  ride_to_bed(tab)
}
