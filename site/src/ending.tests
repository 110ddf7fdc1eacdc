import test_tabs { BrowserTab, css, open_tab, role, wait }
import ./acting { open_with_saved, solve_home, take_ride }
import ./listening { Ear }
import ./reading { in_bed, tune_on }
import ./samples { home_cheeky, home_opening, opening_with_bark }
import ./speaker { Speaker }

with test_tabs, Speaker = Ear {}

test "a giggle that's heard ends the ride there, and the announcer says that you can walk" {
  tab = open_tab("/")
  expect tab.texts(css(".headline")) == ["A giggle will be heard at Doormat"]
  take_ride(tab)
  expect tab.texts(css(".ending h2")) == ["This service terminates here. You can walk."]
  expect tab.texts(css(".board .detail")) == tab.texts(css(".ending h2"))
  expect tab.is_visible("You giggled at Doormat, and nothing was louder.")
  expect Speaker.say.calls.map(call => call.args.words) == tab.texts(css(".ending h2"))

  // These are the nine steps up to the giggle, and then the announcer's chime.
  sounds = Speaker.play.calls.map(call => call.args.notes.map(note => note.sound.name).join("+"))
  expect sounds.join(",") == "keys,,footsteps+giggle,,keys,keys,footsteps,,giggle,bell,bell,bell"
  tab.click("Back to the car")
  expect not tab.is_visible(role(:dialog))
}

test "a good alibi rides to Bed, past each stop in turn" {
  tab = open_tab("/")
  solve_home(tab)
  expect tab.texts(css(".headline")) == ["Good service all the way to Bed"]
  tab.click("Carry me in")
  wait(8s)
  expect tab.texts(css(".board p")) == ["This is Third Stair", "The next stop is Landing."]
  wait(10s)
  expect tab.is_visible(in_bed)
  expect tab.has_text(role(:dialog), "You got away with 8 giggles")
}

test "an eye that's open at a glance gets you caught" {
  tab = open_tab("/")
  solve_home(tab)
  tab.click("Carry me in")
  tab.click("Open one eye")
  wait(4s)
  expect tab.is_visible("Mind the glance! Don't be seen looking.")
  wait(5s)
  expect tab.is_visible("The grown-up looked down at Doormat, and you were looking back.")
}

test "a ride starts from the car with both eyes shut, even in the middle of a rehearsal" {
  tab = open_tab("/")
  tab.click("Rehearse")
  tab.click("Open one eye")
  wait(6s)
  tab.click("Carry me in")
  wait(300ms)
  expect tab.attribute(css(".step.sounding"), "data-step") == "0"
  expect tab.is_visible("Open one eye")
}

test "the tune can't be changed during a ride, but can once you've got down" {
  tab = open_tab("/")
  tab.click("Carry me in")
  tab.press_in("Dog 1, silent", "enter")
  tab.press_in("Dog length", "right")
  expect tune_on(tab) == home_opening
  tab.click("Put me down")
  wait(20s)
  tab.click("Dog 1, silent")
  expect tune_on(tab) == opening_with_bark
}

type Meddling = undo | redo | tap_loop | tap_route | resize

fn meddle(tab: BrowserTab, how: Meddling) {
  match how {
    :undo => tab.press("ctrl+z")
    :redo => tab.press("ctrl+shift+z")
    :tap_loop => tab.press_in("You 1, silent", "enter")
    :tap_route => tab.click(css("[data-step='1'] .reach.sound-footsteps"))
    :resize => tab.press_in("Dog length", "right")
  }
}

test "no edit works while you're aboard, or once you're caught, though each does afterwards" {
  how = Meddling.all[each(0..Meddling.all.size)]
  tab = open_tab("/")
  for target in ["Dog 1, silent", "Keys 2, silent", "Undo"] { tab.click(target) }
  saved = tab.stored(:local, "tunes")
  tab.click("Carry me in")
  for headline in ["This is Gravel", "All change, please"] {
    wait(1500ms)
    expect tab.texts(css(".headline")) == [headline]
    meddle(tab, how)
    expect tune_on(tab) == opening_with_bark and tab.stored(:local, "tunes") == saved
    expect ["Undo", "Redo", "Clear", "Ask Teddy"].all(tool => tab.is_disabled(tool))
  }

  tab.click("Put me down")
  meddle(tab, how)
  expect tune_on(tab) != opening_with_bark and tab.stored(:local, "tunes") != saved
}

test "a link that's opened in mid-ride puts you down, and doesn't take the ride over" {
  tab = open_tab("/")
  tab.click("Carry me in")
  wait(1s)
  tab.visit("/#home/{home_cheeky}")
  wait(20s)
  expect tune_on(tab) == home_cheeky and tab.is_visible("Carry me in")
  expect tab.stored(:local, "travelcards") is none
}

test "getting down and straight back up starts again from the car" {
  tab = open_tab("/")
  tab.press("c")
  wait(1500ms)
  tab.press("c")
  tab.press("c")
  wait(300ms)
  expect tab.attribute(css(".step.sounding"), "data-step") == "0"
}

test "an overdue snore ends the ride, and is given as the reason" {
  tab = open_with_saved("ogoo-oxoo-ooo-ooo")
  take_ride(tab)
  expect tab.attribute(css(".step.sounding"), "data-step") == "11"
  expect tab.is_visible("By Doormat, nobody had heard you snore for a suspiciously long time.")
}

test "setting off again at once cuts the announcer short" {
  tab = open_tab("/")
  tab.click("Carry me in")
  wait(3s)
  expect tab.is_visible("All change, please")
  tab.click("Rehearse")
  wait(3s)
  expect Speaker.say.calls.is_empty() and not tab.is_visible(role(:dialog))
}
