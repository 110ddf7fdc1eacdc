import test_tabs { BrowserTab, css, open_tab }
import ./listening { Ear }
import ./reading { build_here, go_to, listed_houses, open_draft, ride_to_bed, stamps_at, tune_on }
import ./speaker { Speaker }

with test_tabs, Speaker = Ear {}

const answer = "oogooz-xoxooooo-xoxo-xooxx"
const caught = "The tune has to reach Bed, and you'd be caught at Doormat."

fn expect_refusal(tab: BrowserTab, why: Str) {
  tab.click("Open the house")
  expect tab.is_visible("It can't open yet. {why}") and tab.is_visible("Draft")
}

test "an opened draft is a seventh house, with its own tune and stamps" {
  set_time_limit(120s)
  tab = open_draft()
  tab.type("Title", "Our House")
  tab.type("Stop 1", "Zoë's Gate #2/3")
  tab.reload()
  tab.click("Open the house")
  expect tab.is_disabled("Undo") and tab.address() == "/"
  tab.reload()
  expect listed_houses(tab)[6..] == ["Our House"] and tune_on(tab) == answer
  ride_to_bed(tab)
  expect stamps_at(tab, 7) == ["Tucked in", "Cheeky"] and stamps_at(tab, 1).is_empty()
  for target in ["Clear", "Our House: change house"] { tab.click(target) }
  expect tab.texts(css("[aria-label='Stamps for Our House'] small"))[2] == "Hide 8 giggles"
  expect tab.texts(css(".building button")) == ["Build a house"]
  tab.click("Go to Home")
  expect tab.texts(css(".stop"))[0] == "Gravel" and tune_on(tab) == answer
}

test "an opened house's tune is your own, and Free play there has a part for each line" {
  tab = open_draft()
  for target in ["Lines", "Add a line", "Open the house", "Free play"] { tab.click(target) }
  expect tune_on(tab) == "ooogooozoogo-xoooxoox-ooxoooxooo-oxoxx-ooooxoo"
  tab.click("Free play")
  expect tune_on(tab) == "oogooz-xoxooooo-xoxo-xooxx-ooo" and not tab.is_visible("Keep it")
}

test "opening a house that you already have lets Undo bring back your tune there" {
  tab = open_draft()
  tab.type("Title", "Ours")
  for target in ["Open the house", "Clear"] { tab.click(target) }
  go_to(tab, "Home")
  build_here(tab)
  tab.type("Title", "Ours")
  tab.click("Open the house")
  expect tune_on(tab) == answer
  tab.click("Undo")
  expect tune_on(tab) == "oooooo-oooooooo-oooo-ooooo"
}

test "a house won't open until its tune reaches Bed" {
  tab = open_draft()
  tab.click("Doormat: Ticklish")
  expect_refusal(tab, caught)
  tab.click("Lines")
  tab.type("Dog: First stop", "Doormat")
  expect tab.count(css("[data-step='14'] .interchange")) == 1
  tab.click("Open the house")
  expect listed_houses(tab).size == 7
}

test "a house that won't open says all that's missing" {
  tab = open_draft()
  tab.type("Limit on suspicion", "11")
  expect_refusal(tab, caught)
  tab.type("Gravel: step 6", "Glance")
  expect_refusal(tab, "The house needs three sights, and has 2. {caught}")
  tab.type("Limit on suspicion", "12")
  expect tab.texts(css(".board p")) == [
    "Good service all the way to Bed",
    "All 8 giggles are hidden. The house needs three sights, and has 2.",
  ]
  expect_refusal(tab, "The house needs three sights, and has 2.")
  tab.type("Gravel: step 1", "Rocket: the rocket that you thought was lost")
  expect_refusal(tab, "The house needs three sights that are all different.")
}

test "building from a built house makes another, unless nothing is changed" {
  tab = open_draft()
  for title in ["First", "First", "Second"] {
    tab.type("Title", title)
    tab.click("Open the house")
    build_here(tab)
  }

  expect listed_houses(tab)[6..] == ["First", "Second"]
}

test "a house that can't be saved can still be ridden, and its draft isn't lost" {
  tab = open_draft()
  tab.type("Title", "Ours")
  tab.set_storage_full(true)
  tab.click("Open the house")
  tab.reload()
  expect tab.is_visible("Ours: change house") and tab.is_visible("Carry me in")
  tab.click("Back to mine")
  expect tab.value("Title") == "Ours"
}

test "in any window, nothing spills sideways, and the focus can be seen all down each bench" {
  set_time_limit(120s)
  (width, height) = each((360, 700), (860, 480), (1366, 650))
  tab = open_draft()
  tab.resize(width, height)
  for name in ["Title", "Stop 1"] { tab.type(name, "W".repeat(16)) }
  for bench in ["House", "Lines"] {
    tab.click(bench)
    expect not tab.overflows_horizontally(css("html"))
    tab.focus(if bench == "House" { "Title" } else { "You: Shortest" })
    for key in List.filled(14, "tab") + List.filled(10, "shift+tab") {
      tab.press(key)
      focused = tab.bounding_box(css(".bench :focus"))
      expect 0.0 <= focused.y and focused.y + focused.height <= F64(height)
      for cover in [".controls", ".map-frame", ".tools", "[role='tablist']"] {
        expect not focused.overlaps(tab.bounding_box(css(cover)))
      }
    }
  }

  tab.click("Open the house")
  expect not tab.overflows_horizontally(css("html"))
  build_here(tab)
  tab.click(css("button.house"))
  expect not tab.overflows_horizontally(css(".houses"))
}

test "nothing that's done at random breaks a draft" {
  set_time_limit(120s)
  tab = open_draft()
  tab.click(each("House", "Lines"))
  tab.run_random_steps(60)
}

test "a drag whose loop is taken out of view doesn't stay on the map" {
  tab = open_draft()
  tab.click("Tune")
  barks = tab.count(css(".noise.sound-dog"))
  tab.point_at(css(".sound-dog .circuit"), 140.0, 45.0)
  tab.pointer_down()
  tab.point_at(css(".sound-dog .circuit"), 240.0, 45.0)
  expect tab.count(css(".noise.sound-dog")) < barks
  tab.press_in("Tune", "home")
  tab.pointer_up()
  expect tab.count(css(".noise.sound-dog")) == barks
}
