// Ways for the page tests to read what's drawn and what's saved.
import test_tabs { BrowserTab, css }

// The announcer's words at the end of a ride that gets there.
pub const in_bed = "This is Bed. Please take all your teddies with you."

// The steps of the route map that have something matching this selector.
pub fn steps_with(tab: BrowserTab, selector: Str) -> List<Int> {
  steps = List.filled_by(tab.count(css(".step")), step => step)
  steps.filter(step => tab.count(css(".step[data-step='{step}'] {selector}")) > 0)
}

// The loops as they're drawn, in the notation of a link.
pub fn tune_on(tab: BrowserTab) -> Text {
  List.filled_by(tab.count(css(".loop")), index => loop_on(tab, index)).join("-")
}

// The draft shows its loops on a bench of their own.
pub fn draft_tune(tab: BrowserTab) -> Text {
  tab.click("Tune")
  tune_on(tab)
}

fn loop_on(tab: BrowserTab, index: Int) -> Text {
  var letters = ""
  for station in 0..tab.count(css(".station[id^='station-{index}-']")) {
    letters += match (tab.attribute(css("#station-{index}-{station}"), "class") else "") {
      "station silent" => "o"
      "station noise" => "x"
      "station giggle" => "g"
      "station snore" => "z"
      else => panic("a station has no mark")
    }
  }

  letters
}

fn picker_texts(tab: BrowserTab, selector: Str) -> List<Text> {
  tab.click(css("button.house"))
  found = tab.texts(css(".houses > ul > {selector}"))
  tab.click("Close")
  found
}

pub fn listed_houses(tab: BrowserTab) -> List<Text> { picker_texts(tab, "li strong") }

// The stamps that have been earned in the house at this place in the picker, counting from 1.
pub fn stamps_at(tab: BrowserTab, place: Int) -> List<Text> {
  picker_texts(tab, "li:nth-child({place}) .earned b")
}

pub fn all_saved(tab: BrowserTab) -> List<(Text, Text?)> {
  tab.stored_keys(:local).map(key => (key, tab.stored(:local, key)))
}
