import test_tabs { BrowserTab, css, open_tab, role, wait }
import ./acting { open_in_full_swing }
import ./listening { Ear, last_notes }
import ./samples { each_lodging, home_cheeky }
import ./sound { Sound }
import ./venue { Venue }

with test_tabs, Speaker = Ear {}

// The sounds that are drawn at the step where the map's train is.
fn drawn_sounds(tab: BrowserTab) -> List<Sound> {
  Sound.all.filter(sound => {
    selector = if sound is :giggle | :snore { ".{sound.name}" } else { ".noise.sound-{sound.name}" }
    tab.count(css(".step.sounding {selector}")) == 1
  })
}

test "what sounds at each step is what's drawn there, even as the tune is changed" {
  tab = open_tab("/")
  tab.click("Rehearse")
  wait(300ms)
  for step in 0..60 {
    expect tab.attribute(css(".step.sounding"), "data-step") == "{step % 48}"
    expect last_notes().map(note => note.sound).sorted_by(sound => Int(sound)) == drawn_sounds(tab)
    if step == 7 { tab.click("You 3, giggle") }
    if step == 18 { tab.press_in("Dog length", "left") }
    if step == 25 { tab.click("Footsteps 2, silent") }
    wait(290ms)
  }
}

test "in every house, each line is played, and each step sounds just as it's drawn" {
  set_time_limit(120s)
  venue = Venue { lodging: each_lodging(), is_free: each(false, true) }
  tab = open_in_full_swing(venue)
  tab.press("r")
  wait(220ms)
  var played = Set<Sound>()
  for step in 0..venue.house().steps() {
    lit = ".sounding[data-step='{step}']"
    notes = last_notes()
    expect tab.count(css("{lit} .noise, {lit} .giggle, {lit} .snore")) == notes.size
    for note in notes {
      played.add(note.sound)
      symbol = match note.sound {
        :giggle => css("{lit} .giggle", text: "{note.loudness}")
        :snore => css("{lit} .snore")
        else => css("{lit} .noise.sound-{note.sound.name}")
      }

      expect tab.count(symbol) == 1
    }

    wait(score.step_time(venue.lodging.level().step_time, step))
  }

  expect venue.house().lines.all(line => played.has(line.sound))
}

test "the steps shuffle, long and short, and stop when they're told to" {
  tab = open_tab("/")
  tab.click("Rehearse")
  wait(900ms)
  tab.click("Stop")
  wait(5s)
  times = Speaker.play.calls.map(call => call.args.due)
  expect times.map(time => (time - times[0]).to_fixed(3)) == ["0.000", "0.348", "0.580"]
}

test "everything is muffled until you open one eye" {
  tab = open_tab("/")
  tab.click("Rehearse")
  wait(300ms)
  expect last_notes().map(note => note.is_muffled) == [true]
  tab.click("Open one eye")
  wait(580ms)
  expect last_notes().map(note => note.is_muffled) == [false, false]
}

test "a station's sample is its own sound, and there's none while the trains run" {
  tab = open_tab("/")
  for target in [
    "You 1, silent", "You 1, giggle", "Open one eye", "Dog 1, silent", "Dog 2, silent",
  ] {
    tab.click(target)
  }

  tab.click("Rehearse")
  tab.click("Keys 2, silent")
  played = Speaker.play.calls.flat_map(call => call.args.notes)
  expect played.map(note => (note.sound, note.loudness, note.is_muffled))
    == [(:giggle, 1, true), (:snore, 1, true), (:dog, 4, false)]
}

test "nobody is caught in a rehearsal, and nothing is earned" {
  tab = open_tab(each("/", "/#home/{home_cheeky}"))
  tab.click("Rehearse")
  tab.click("Open one eye")
  wait(300ms + 290ms * 50)
  expect Speaker.play.calls.size == 51 and Speaker.say.calls.is_empty()
  expect tab.is_visible("Stop") and tab.stored(:local, "travelcards") is none
}

test "the trains wait at the first trouble, and the gauges read as they would there" {
  tab = open_tab("/")
  expect tab.texts(css(".station[aria-current]")) == ["", "1", "4", "4"]
  expect tab.texts(css(".loop.away h3")) == ["Dog"]
  expect tab.attribute(role(:progressbar, "Giggles"), "aria-valuenow") == "6"
  expect tab.attribute(role(:progressbar, "Suspicion"), "aria-valuenow") == "9"
  expect tab.attribute(css(".gauge-doubt div"), "style")?.contains("75%") == true
  ring = tab.attribute(css(".sound-keys .train"), "transform")
  expect ring == tab.attribute("Keys 4, silent", "transform")
}

test "hiding the tab stops the trains" {
  tab = open_tab("/")
  start = each("Rehearse", "Carry me in")
  tab.click(start)
  wait(300ms)
  tab.hide()
  wait(5s)
  tab.show()
  expect tab.is_visible(start) and Speaker.play.calls.size == 1
}
