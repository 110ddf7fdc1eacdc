import test_tabs { BrowserTab, css, open_tab, role, wait }
import ./acting {
  ask_teddy_until_solved, build_here, go_to, open_in_full_swing, ride_to_bed, take_ride,
}
import ./draft { Change }
import ./link
import ./listening { Ear }
import ./reading { in_bed, stamps_at, steps_with, tune_on }
import ./samples { belfry, long_boat, our_house }
import ./speaker { Speaker }
import ./venue { Venue }

with test_tabs, Speaker = Ear {}

const wary = "Wary grown-up"
const boast = "And the grown-up was wary, too."
const grans_answer = "zzgoogo-ooxox-xoooooxo-ooxoox-ooooxoxoo"

fn limit_on(tab: BrowserTab) -> Int {
  tab.attribute(role(:progressbar, "Suspicion"), "aria-valuemax")?.to_int()
    else panic("it has none")
}

fn open_kept_at_grans() -> BrowserTab {
  tab = open_tab("/#gran/{grans_answer}")
  tab.click("Keep it")
  tab
}

test "a wary ride that reaches Bed earns its stamp, and its ending says that it was wary" {
  tab = open_tab("/#gran/{grans_answer}")
  expect limit_on(tab) == 12 and not tab.is_checked(wary)
  tab.click(wary)
  expect limit_on(tab) == 10 and tab.has_text(css(".board"), "All 14 giggles are hidden.")
  take_ride(tab)
  expect tab.is_visible(in_bed) and tab.is_visible(boast)
  expect tab.texts(css(".ending .earned b")) == ["Tucked in"]
  tab.click("Back to the car")
  tab.click(wary)
  expect limit_on(tab) == 12 and stamps_at(tab, 3) == ["Tucked in"]
  take_ride(tab)
  expect tab.is_visible(in_bed) and not tab.is_visible(boast)
}

// Whiskery Kiss is steps 24 to 31.
test "a wary grown-up catches a tune that's otherwise good, where the board and the map say" {
  tab = open_tab("/#gran/ozgozoog-ooxo-ooooxox-ooxx-ooooooox")
  expect tab.texts(css(".headline")) == ["Good service all the way to Bed"]
  tab.click(wary)
  expect tab.texts(css(".headline")) == ["Too long without a snore at Whiskery Kiss"]
  expect steps_with(tab, ".doubt") == [27]
  take_ride(tab)
  expect steps_with(tab, ".doubt") == [27] and tab.attribute(css(".sounding"), "data-step") == "27"
  expect tab.is_visible(
    "By Whiskery Kiss, nobody had heard you snore for a suspiciously long time."
  )
  expect not tab.is_visible(boast) and tab.stored(:local, "travelcards") is none
  tab.click("Back to the car")
  tab.click(wary)
  take_ride(tab)
  expect tab.is_visible(in_bed) and tab.has_text(css(".ending"), "You got away with 12 giggles")
}

test "in Flat 3C the wary limit is 9, which one tune just misses and another meets at the last step" {
  tab = open_tab("/#flat/oogzooogo-oxxoox-oxx-oooxooooxox-ooxox")
  tab.click(wary)
  expect limit_on(tab) == 9
  ride_to_bed(tab)
  tab.visit("/#flat/ogooogzo-oxoo-xxoo-ooxoxoxoooooo-oooxx")
  tab.click(wary)
  take_ride(tab)
  expect steps_with(tab, ".doubt") == [55] and tab.attribute(css(".sounding"), "data-step") == "55"
  expect tab.is_visible("By Night Light, nobody had heard you snore for a suspiciously long time.")
}

test "switching in a rehearsal changes the map at once, and not the trains, the sounds or Undo" {
  tune = "gozogoooooo-ooooxooo-oxoooo-xoooo-ooxooxx"
  tab = open_tab("/#boat/{tune}")
  tab.click("Rehearse")
  wait(300ms + 280ms * 6)
  tab.click(wary)
  marks = steps_with(tab, ".doubt")
  expect marks.size == 4 and marks[0] == 12 and tab.attribute(css(".sounding"), "data-step") == "6"
  expect tune_on(tab) == tune and tab.is_disabled("Undo")
  wait(280ms * 42)
  tab.click(wary)
  expect steps_with(tab, ".doubt").is_empty() and tab.is_disabled("Undo")
  wait(280ms * 47)

  // The first lap was mostly wary, and the second wasn't.
  played = Speaker.play.calls.map(call => call.args.notes)
  expect played.size == 96 and played[..48] == played[48..]
}

fn shared_link(tab: BrowserTab) -> Text {
  tab.click("Share")
  address = tab.value(css("dialog input"))
  tab.click("Close")
  address
}

test "the switch isn't shared or saved, can't be changed in a ride, and isn't in free play" {
  tab = open_kept_at_grans()
  calm_link = shared_link(tab)
  tab.click(wary)
  expect shared_link(tab) == calm_link and calm_link.ends_with("#gran/{grans_answer}")
  tab.click("Carry me in")
  wait(5s)
  expect tab.is_disabled(wary) and tab.is_checked(wary)
  tab.click("Put me down")
  expect tab.is_enabled(wary) and tab.is_checked(wary)
  tab.reload()
  expect not tab.is_checked(wary) and limit_on(tab) == 12
  tab.click(wary)
  tab.click("Free play")
  expect not tab.is_visible(wary)
  tab.click("Free play")
  expect not tab.is_checked(wary) and limit_on(tab) == 12
}

test "a draft copies the house's own limit and has no switch, and the house that it opens has one" {
  tab = open_kept_at_grans()
  tab.click(wary)
  build_here(tab)
  expect not tab.is_visible(wary)
    and limit_on(tab) == 12
    and tab.value("Limit on suspicion") == "12"
  tab.type("Limit on suspicion", "13")
  tab.click("Open the house")
  expect not tab.is_checked(wary) and limit_on(tab) == 13
  tab.click(wary)
  expect limit_on(tab) == 11
  ride_to_bed(tab)
}

test "it stays off, and says why, in a house where nothing could get past a wary grown-up" {
  creaks = List.filled_by(10, step => Change.event(step / 8, step % 8, :noise(:creak)))
  creaky = our_house(creaks + [Change.event(1, 2, :sight(:snail))])
  tab = open_in_full_swing(Venue { lodging: each(belfry(), creaky) })
  tab.click(wary)
  expect tab.has_text(css(".toasts"), "Teddy can't find a tune that gets past a wary grown-up")
  expect tab.has_text(css(".toasts"), "A tune of your own that gets past will let it go on.")
  expect not tab.is_checked(wary) and limit_on(tab) == 12
  ride_to_bed(tab)
}

test "a tune on the map that gets past lets it go on, and Teddy's hints then lead back to one" {
  set_time_limit(120s)
  tab = open_in_full_swing(Venue { lodging: long_boat() })
  tab.click(wary)
  expect not tab.is_checked(wary)
  tab.visit("/#{link.sealed(long_boat().name(), "gzzgzzzzzzgzzzzz-ooooxo-ooo-xoox-xxxoo")}")
  tab.click(wary)
  expect tab.is_checked(wary) and limit_on(tab) == 10
  take_ride(tab)
  expect tab.has_text(css(".ending"), "You got away with 9 giggles") and tab.is_visible(boast)
  for target in ["Back to the car", "Clear"] { tab.click(target) }
  ask_teddy_until_solved(tab)
  take_ride(tab)
  expect tab.is_visible(in_bed) and tab.is_visible(boast)
}

test "Teddy forgets a tune that he learned from the map, once the switch is off" {
  set_time_limit(120s)
  tab = open_tab("/#{link.sealed(long_boat().name(), "gzzgzzzzzzgzzzzz-ooooxo-ooo-xoox-xxxoo")}")
  tab.click(wary)
  expect tab.is_checked(wary)
  for target in ["Clear", wary, wary] { tab.click(target) }
  expect not tab.is_checked(wary)
  expect tab.has_text(css(".toasts"), "Teddy can't find a tune that gets past a wary grown-up")
  for target in ["Undo", wary] { tab.click(target) }
  expect tab.is_checked(wary)
}

type Leaving = link | back_to_mine | other_house

test "a link, Back to mine and a change of house each switch it off" {
  tab = open_tab("/#gran/{grans_answer}")
  tab.click(wary)
  match Leaving.all[each(0..Leaving.all.size)] {
    :link => tab.visit("/#gran/ozgozoog-ooxo-ooooxox-ooxx-ooooooox")
    :back_to_mine => tab.click("Back to mine")
    :other_house => go_to(tab, "Home")
  }

  expect not tab.is_checked(wary) and limit_on(tab) == 12
}

test "it stays on through edits, Undo, a refused link, Keep it and another tab's edit" {
  tab = open_tab("/#gran/{grans_answer}")
  for target in ["Clear", wary, "Undo"] { tab.click(target) }
  expect tune_on(tab) == grans_answer
  tab.visit("/#gran/zz")
  tab.click("Keep it")
  go_to(tab, "Gran's Cottage")
  other = open_tab("/")
  other.click("Clear")
  expect tune_on(tab) == tune_on(other) and tab.is_checked(wary) and not other.is_checked(wary)
  expect steps_with(tab, ".doubt") == [9] and steps_with(other, ".doubt") == [11]
}

test "in any window the switch fits and works by its key, and the shortcuts work on from it" {
  set_time_limit(120s)
  (width, height) = each((320, 640), (720, 900), (1001, 700), (1366, 650))
  tab = open_tab("/#hotel/gzozoogoogo-oxoooxo-ooooxoox-oox-xooxox")
  tab.resize(width, height)
  expect not tab.overflows_horizontally(css("html"))
  expect tab.bounding_box(css(".app > header")).height < 150.0
  tab.press_in("The Grand Hotel: change house", "tab")
  tab.press("space")
  expect tab.is_focused(wary) and limit_on(tab) == 11

  // A ride disables the switch while it has the focus.
  tab.press("c")
  wait(500ms)
  for key in ["space", "e"] { tab.press(key) }
  expect tab.is_visible("Shut your eye") and limit_on(tab) == 11
  tab.press("c")
  expect tab.is_visible("Carry me in")
}
