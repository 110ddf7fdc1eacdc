import test_tabs { BrowserTab, css, open_tab, wait }
import ./listening { Ear }
import ./reading { build_here, draft_tune, go_to, listed_houses, open_draft, puzzle_link, tune_on }
import ./samples { annex, our_house }
import ./speaker { Speaker }

with test_tabs, Speaker = Ear {}

fn resume(tab: BrowserTab, title: Str) {
  tab.click(css("button.house"))
  tab.click("Your draft: {title}")
}

test "a draft starts from the puzzle and your own tune, even from free play or a link" {
  tab = open_tab("/")
  go_to(tab, "Flat 3C")
  tab.click("Cat 1, silent")
  if each(true, false) {
    tab.click("Free play")
  } else {
    tab.visit("/#flat/ooooooo-oooo-ooo-oooooooooo-ooooo")
  }

  build_here(tab)
  tab.reload()
  expect tab.is_visible("Draft") and draft_tune(tab) == "ogooogoo-oxooo-ooxo-oxoooooooooo-xoooxo"
  expect tab.texts(css(".stop.tickles")) == ["The Lift", "Shoes Off"]
}

test "a visitor's draft starts from the tune that they've made" {
  tab = open_tab(puzzle_link(annex()))
  tab.click("Pipes 1, silent")
  if each(true, false) { tab.click("Free play") }
  build_here(tab)
  expect tab.is_visible("The Annex: change house") and draft_tune(tab) == "oooo-oooo-xoo-ooo-ooo"
}

test "the draft outlasts a reload and a visit to its own original, whose tune it leaves alone" {
  tab = open_draft()
  tab.click("Clear")
  go_to(tab, "Home")
  expect tune_on(tab) == "oogooz-xoxooooo-xoxo-xooxx" and not tab.is_visible("Draft")
  tab.click("Free play")
  tab.reload()
  resume(tab, "Home")
  expect draft_tune(tab) == "oooooo-oooooooo-oooo-ooooo" and listed_houses(tab).size == 6
}

fn open_cleared_draft() -> BrowserTab {
  tab = open_draft()
  tab.type("Title", "Ours")
  tab.click("Clear")
  tab
}

test "the draft brings no Free play with it, to the house that you go to next" {
  tab = open_cleared_draft()
  go_to(tab, "Flat 3C")
  tab.click("Free play")
  resume(tab, "Ours")
  expect draft_tune(tab) == "oooooo-oooooooo-oooo-ooooo"
  go_to(tab, "Home")
  expect not tab.is_checked("Free play") and tune_on(tab) == "oogooz-xoxooooo-xoxo-xooxx"
}

test "Back to mine returns to the draft only from a house that isn't yours" {
  tab = open_cleared_draft()
  tab.visit("/#gran/zzgoogo-ooxox-xoooooxo-ooxoox-ooooxoxoo")
  tab.click("Back to mine")
  expect tab.is_visible("Gran's Cottage: change house")
  expect tune_on(tab) == "oogoogoo-oxoo-ooxooo-ooxoo-ooooxoooo"
  resume(tab, "Ours")
  tab.visit(puzzle_link(our_house()))
  tab.click("Back to mine")
  expect tab.is_visible("Draft") and tab.value("Title") == "Ours"
  expect draft_tune(tab) == "oooooo-oooooooo-oooo-ooooo"
}

test "replacing the draft asks first" {
  (reply, left) =
    each(("Cancel", "oooooo-oooooooo-oooo-ooooo"), ("Replace", "oogooz-xoxooooo-xoxo-xooxx"))
  tab = open_draft()
  tab.click("Clear")
  build_here(tab)
  tab.click(reply)
  tab.reload()
  expect tab.is_visible("Draft") and draft_tune(tab) == left
}

test "the draft has no rides, Teddy, Free play or Share" {
  tab = open_draft()
  tab.press("c")
  wait(1s)
  expect Speaker.play.calls.is_empty()
  lacking = ["Carry me in", "Ask Teddy", "Free play", "Share"]
  expect not lacking.any(label => tab.is_visible(label))
  tab.visit(puzzle_link(annex()))
  expect lacking.all(label => tab.is_visible(label))
  tab.click("Share")
  tab.back()
  expect tab.is_visible("Draft") and tab.count(css("dialog")) == 0
}
