import test_tabs { BrowserTab, css, open_tab, wait }
import ./acting { build_here, go_to, open_draft, ride_to_bed }
import ./listening { Ear }
import ./reading { draft_tune, listed_houses, stamps_at, tune_on }
import ./samples { annex, answer_cleared, home_answer, our_house, puzzle_link }
import ./speaker { Speaker }

with test_tabs, Speaker = Ear {}

fn return_to_draft(tab: BrowserTab, title: Str) {
  tab.click(css("button.house"))
  tab.click("Your draft: {title}")
}

test "a draft starts from the puzzle and your own tune, even from free play or a link" {
  tab = open_tab("/")
  go_to(tab, "Flat 3C")
  tab.click("Cat 1, silent")
  if each(true, false) {
    tab.click("Free play")
  } else {
    tab.visit("/#flat/ooooooo-oooo-ooo-oooooooooo-ooooo")
  }

  build_here(tab)
  tab.reload()
  expect tab.is_visible("Draft") and draft_tune(tab) == "ogooogoo-oxooo-ooxo-oxoooooooooo-xoooxo"
  expect tab.texts(css(".stop.tickles")) == ["The Lift", "Shoes Off"]
}

test "a visitor's draft starts from the tune that they've made" {
  tab = open_tab(puzzle_link(annex()))
  tab.click("Pipes 1, silent")
  if each(true, false) { tab.click("Free play") }
  build_here(tab)
  expect tab.is_visible("The Annex: change house") and draft_tune(tab) == "oooo-oooo-xoo-ooo-ooo"
}

test "the draft outlasts a reload and a visit to its own original, whose tune it leaves alone" {
  tab = open_draft()
  tab.click("Clear")
  go_to(tab, "Home")
  expect tune_on(tab) == home_answer and not tab.is_visible("Draft")
  tab.click("Free play")
  tab.reload()
  return_to_draft(tab, "Home")
  expect draft_tune(tab) == answer_cleared and listed_houses(tab).size == 6
}

fn open_cleared_draft() -> BrowserTab {
  tab = open_draft()
  tab.type("Title", "Ours")
  tab.click("Clear")
  tab
}

test "the draft brings no Free play with it, to the house that you go to next" {
  tab = open_cleared_draft()
  go_to(tab, "Flat 3C")
  tab.click("Free play")
  return_to_draft(tab, "Ours")
  expect draft_tune(tab) == answer_cleared
  go_to(tab, "Home")
  expect not tab.is_checked("Free play") and tune_on(tab) == home_answer
}

test "Back to mine returns to the draft only from a house that isn't yours" {
  tab = open_cleared_draft()
  tab.visit("/#gran/zzgoogo-ooxox-xoooooxo-ooxoox-ooooxoxoo")
  tab.click("Back to mine")
  expect tab.is_visible("Gran's Cottage: change house")
  expect tune_on(tab) == "oogoogoo-oxoo-ooxooo-ooxoo-ooooxoooo"
  return_to_draft(tab, "Ours")
  tab.visit(puzzle_link(our_house()))
  tab.click("Back to mine")
  expect tab.is_visible("Draft") and tab.value("Title") == "Ours"
  expect draft_tune(tab) == answer_cleared
}

test "replacing the draft asks first" {
  (reply, left) = each(("Cancel", answer_cleared), ("Replace", home_answer))
  tab = open_draft()
  tab.click("Clear")
  build_here(tab)
  tab.click(reply)
  tab.reload()
  expect tab.is_visible("Draft") and draft_tune(tab) == left
}

test "the draft has no rides, Teddy, Free play or Share" {
  tab = open_draft()
  tab.press("c")
  wait(1s)
  expect Speaker.play.calls.is_empty()
  lacking = ["Carry me in", "Ask Teddy", "Free play", "Share"]
  expect not lacking.any(label => tab.is_visible(label))
  tab.visit(puzzle_link(annex()))
  expect lacking.all(label => tab.is_visible(label))
  tab.click("Share")
  tab.back()
  expect tab.is_visible("Draft") and tab.count(css("dialog")) == 0
}

const caught = "The tune has to reach Bed, and you'd be caught at Doormat."

fn expect_refusal(tab: BrowserTab, why: Str) {
  tab.click("Open the house")
  expect tab.is_visible("It can't open yet. {why}") and tab.is_visible("Draft")
}

test "an opened draft is a seventh house, with its own tune and stamps" {
  set_time_limit(120s)
  tab = open_draft()
  tab.type("Title", "Our House")
  tab.type("Stop 1", "Zoë's Gate #2/3")
  tab.reload()
  tab.click("Open the house")
  expect tab.is_disabled("Undo") and tab.address() == "/"
  tab.reload()
  expect listed_houses(tab)[6..] == ["Our House"] and tune_on(tab) == home_answer
  ride_to_bed(tab)
  expect stamps_at(tab, 7) == ["Tucked in", "Cheeky"] and stamps_at(tab, 1).is_empty()
  for target in ["Clear", "Our House: change house"] { tab.click(target) }
  expect tab.texts(css("[aria-label='Stamps for Our House'] small"))[2] == "Hide 8 giggles"
  expect tab.texts(css(".building button")) == ["Build a house"]
  tab.click("Go to Home")
  expect tab.texts(css(".stop"))[0] == "Gravel" and tune_on(tab) == home_answer
}

test "an opened house's tune is your own, and Free play there has a part for each line" {
  tab = open_draft()
  for target in ["Lines", "Add a line", "Open the house", "Free play"] { tab.click(target) }
  expect tune_on(tab) == "ooogooozoogo-xoooxoox-ooxoooxooo-oxoxx-ooooxoo"
  tab.click("Free play")
  expect tune_on(tab) == "{home_answer}-ooo" and not tab.is_visible("Keep it")
}

test "opening a house that you already have lets Undo bring back your tune there" {
  tab = open_draft()
  tab.type("Title", "Ours")
  for target in ["Open the house", "Clear"] { tab.click(target) }
  go_to(tab, "Home")
  build_here(tab)
  tab.type("Title", "Ours")
  tab.click("Open the house")
  expect tune_on(tab) == home_answer
  tab.click("Undo")
  expect tune_on(tab) == answer_cleared
}

test "a house won't open until its tune reaches Bed" {
  tab = open_draft()
  tab.click("Doormat: Ticklish")
  expect_refusal(tab, caught)
  tab.click("Lines")
  tab.type("Dog: First stop", "Doormat")
  expect tab.count(css("[data-step='14'] .interchange")) == 1
  tab.click("Open the house")
  expect listed_houses(tab).size == 7
}

test "a house that won't open says all that's missing" {
  tab = open_draft()
  tab.type("Limit on suspicion", "11")
  expect_refusal(tab, caught)
  tab.type("Gravel: step 6", "Glance")
  expect_refusal(tab, "The house needs three sights, and has 2. {caught}")
  tab.type("Limit on suspicion", "12")
  expect tab.texts(css(".board p")) == [
    "Good service all the way to Bed",
    "All 8 giggles are hidden. The house needs three sights, and has 2.",
  ]
  expect_refusal(tab, "The house needs three sights, and has 2.")
  tab.type("Gravel: step 1", "Rocket: the rocket that you thought was lost")
  expect_refusal(tab, "The house needs three sights that are all different.")
}

test "building from a built house makes another, unless nothing is changed" {
  tab = open_draft()
  for title in ["First", "First", "Second"] {
    tab.type("Title", title)
    tab.click("Open the house")
    build_here(tab)
  }

  expect listed_houses(tab)[6..] == ["First", "Second"]
}

test "a house that can't be saved can still be ridden, and its draft isn't lost" {
  tab = open_draft()
  tab.type("Title", "Ours")
  tab.set_storage_full(true)
  tab.click("Open the house")
  tab.reload()
  expect tab.is_visible("Ours: change house") and tab.is_visible("Carry me in")
  tab.click("Back to mine")
  expect tab.value("Title") == "Ours"
}
