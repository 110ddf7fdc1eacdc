// Ways for the page tests to read what's drawn, and steps that several of them take.
import json
import test_tabs { BrowserTab, css, open_blank_tab, open_tab, wait }
import ./level { Level }
import ./link
import ./lodging { Lodging }
import ./notation
import ./samples
import ./venue { Venue }

// The steps of the route map that have something matching this selector.
pub fn steps_with(tab: BrowserTab, selector: Str) -> List<Int> {
  steps = List.filled_by(tab.count(css(".step")), step => step)
  steps.filter(step => tab.count(css(".step[data-step='{step}'] {selector}")) > 0)
}

// The loops as they're drawn, in the notation of a link.
pub fn tune_on(tab: BrowserTab) -> Text {
  List.filled_by(tab.count(css(".loop")), index => loop_on(tab, index)).join("-")
}

// The draft shows its loops on a bench of their own.
pub fn draft_tune(tab: BrowserTab) -> Text {
  tab.click("Tune")
  tune_on(tab)
}

fn loop_on(tab: BrowserTab, index: Int) -> Text {
  var letters = ""
  for station in 0..tab.count(css(".station[id^='station-{index}-']")) {
    letters += match (tab.attribute(css("#station-{index}-{station}"), "class") else "") {
      "station silent" => "o"
      "station noise" => "x"
      "station giggle" => "g"
      "station snore" => "z"
      else => panic("a station has no mark")
    }
  }

  letters
}

// Takes Home from its opening to "oogooz-xoxo-ooxooo-xooox", which reaches Bed.
pub fn solve_home(tab: BrowserTab) {
  for station in ["Footsteps 1, silent", "You 6, silent", "You 6, giggle"] { tab.click(station) }
  tab.press_in("Dog length", "right")
}

pub fn go_to(tab: BrowserTab, title: Str) {
  tab.click(css("button.house"))
  tab.click("Go to {title}")
}

// Opens the page in a browser that has this text saved as its tune for Home.
pub fn open_with_saved(text: Str) -> BrowserTab {
  tab = open_blank_tab()
  tab.store(:local, "tunes", json.fill(`{"pages": {"home": ?}}`, text))
  tab.visit("/")
  tab
}

// Opens a house by a link, with a tune in which every line sounds.
pub fn open_in_full_swing(venue: Venue) -> BrowserTab {
  tune = if venue.is_free { venue.opening() } else { venue.lodging.answer() }
  tab = open_tab("/#{link.write(venue, tune)}")
  expect tune_on(tab) == notation.write(tune)
  tab
}

// A test that calls this is run once for each house.
pub fn each_level() -> Level { Level.all[each(0..Level.all.size)] }

// A test that calls this is run once for each of the six, and once for a built house.
pub fn each_lodging() -> Lodging {
  Level.all.get(each(0..=Level.all.size)).map(found => Lodging.stock(found)) else samples.annex()
}

pub fn puzzle_link(lodging: Lodging) -> Text { "/#{link.puzzle(lodging)}" }

pub fn ride_to_bed(tab: BrowserTab) {
  tab.click("Carry me in")
  wait(20s)
  expect tab.is_visible("This is Bed. Please take all your teddies with you.")
  tab.click("Back to the car")
}

fn picker_texts(tab: BrowserTab, selector: Str) -> List<Text> {
  tab.click(css("button.house"))
  found = tab.texts(css(".houses > ul > {selector}"))
  tab.click("Close")
  found
}

pub fn listed_houses(tab: BrowserTab) -> List<Text> { picker_texts(tab, "li strong") }

// The stamps that have been earned in the house at this place in the picker, counting from 1.
pub fn stamps_at(tab: BrowserTab, place: Int) -> List<Text> {
  picker_texts(tab, "li:nth-child({place}) .earned b")
}

pub fn build_here(tab: BrowserTab) {
  tab.click(css("button.house"))
  tab.click("Build a house")
}

// The ticket's draft, which is built from Home with Teddy's answer kept as your tune.
pub fn open_draft() -> BrowserTab {
  tab = open_tab("/#home/oogooz-xoxooooo-xoxo-xooxx")
  tab.click("Keep it")
  build_here(tab)
  tab
}

// Types a key at a time while the list is closed, where `tab.type` would pick from it.
pub fn type_in_list(tab: BrowserTab, list: Str, text: Str) {
  tab.focus(list)
  for letter in text.chars {
    tab.press(if letter == ' ' { "space" } else { "{letter}" })
  }
}

pub fn all_saved(tab: BrowserTab) -> List<(Text, Text?)> {
  tab.stored_keys(:local).map(key => (key, tab.stored(:local, key)))
}

pub fn solve_and_ride(tab: BrowserTab) {
  for _ in 0..4 { tab.click("Ask Teddy") }
  expect tab.has_text(css(".board"), "All 8 giggles are hidden.")
  ride_to_bed(tab)
}

pub fn keep_house(tab: BrowserTab, lodging: Lodging) {
  tab.visit(puzzle_link(lodging))
  tab.click("Keep it")
}

pub fn delete_first(tab: BrowserTab, reply: Str) {
  tab.click(css("button.house"))
  tab.click(css(".houses li:nth-child(7) .delete"))
  tab.click(reply)
  tab.click("Close")
}
