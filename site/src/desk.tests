import random
import test_tabs { BrowserTab, css, open_tab, wait }
import ./listening { Ear }
import ./reading { go_to, open_with_saved, solve_home, steps_with, tune_on }
import ./speaker { Speaker }

with test_tabs, Speaker = Ear {}

test "each house keeps its own tune, and a reload comes back to the last house" {
  tab = open_tab("/")
  tab.click("Dog 1, silent")
  go_to(tab, "The Cousins'")
  tab.click("Washing machine 1, silent")
  tab.reload()
  expect tab.texts(css(".stop.tickles")) == ["Hanging Socks"]
  expect tune_on(tab) == "ooogoog-oooxo-xoxooo-ooooox-oxooooo"
  go_to(tab, "Home")
  expect tune_on(tab) == "oogooo-ooxo-xoxoo-xooox"
}

test "changing house stops the trains, even from a step that the new house hasn't got" {
  tab = open_tab("/")
  go_to(tab, "The Grand Hotel")
  tab.click("Rehearse")
  wait(14s)
  go_to(tab, "Home")
  wait(5s)
  expect tab.count(css(".step")) == 48 and tab.count(css(".step.sounding")) == 0
}

test "a saved tune that breaks the house's limits gives way to the opening" {
  (saved, shown) = each(
    ("gooo-xxxx-ooo-ooo", "oogooo-ooxo-ooxoo-xooox"),
    ("gooo-xxoo-ooo-ooo", "gooo-xxoo-ooo-ooo"),
  )
  tab = open_with_saved(saved)
  expect tune_on(tab) == shown
}

test "the page can still be played when nothing can be saved" {
  tab = open_tab("/")
  tab.set_storage_full(true)
  tab.click("Dog 1, silent")
  expect tune_on(tab) == "oogooo-ooxo-xoxoo-xooox"
}

test "another tab can't change the tune under a ride, or lose this one's work in another house" {
  first = open_tab("/")
  second = open_tab("/")
  first.click("Carry me in")
  second.click("Footsteps 1, silent")
  expect tune_on(first) == "oogooo-ooxo-ooxoo-xooox"
  go_to(first, "Flat 3C")
  first.click("Cat 1, silent")
  go_to(first, "Home")
  expect tune_on(first) == "oogooo-xoxo-ooxoo-xooox"
}

test "a tap in a tab that was left open doesn't wipe out the tune that was made in another" {
  first = open_tab("/")
  second = open_tab("/")
  solve_home(second)
  first.click("Keys 2, silent")
  second.reload()
  expect tune_on(second) == "oogooz-xoxo-ooxooo-xxoox"
}

test "a tab catches up with the others once its ride is over" {
  first = open_tab("/")
  first.click("Carry me in")
  open_tab("/").click("Dog 1, silent")
  first.click("Put me down")
  expect tune_on(first) == "oogooo-ooxo-xoxoo-xooox"
}

test "a tab that was frozen catches up when it's shown" {
  tab = open_tab("/")
  tab.hide()
  tab.store(:local, "tunes", `{"pages": {"home": "gzgo-xoxo-xoxo-ooo"}}`, is_heard: false)
  tab.show()
  expect tune_on(tab) == "gzgo-xoxo-xoxo-ooo"
}

test "another tab's work in another house leaves this one's Undo alone" {
  first = open_tab("/")
  second = open_tab("/")
  first.click("Clear")
  go_to(second, "Flat 3C")
  second.click("Cat 1, silent")
  first.click("Undo")
  expect tune_on(first) == "oogooo-ooxo-ooxoo-xooox"
}

test "a tune that couldn't be saved isn't swapped for the one that was" {
  tab = open_with_saved("oogooo-ooxo-ooxoo-xooox")
  tab.set_storage_full(true)
  tab.click("Dog 1, silent")
  tab.hide()
  tab.show()
  expect tune_on(tab) == "oogooo-ooxo-xoxoo-xooox"
  tab.store(:local, "tunes", none)
  expect tune_on(tab) == "oogooo-ooxo-xoxoo-xooox"
}

test "free play lifts the limits, and keeps its tune apart from the puzzle's" {
  tab = open_tab("/")
  tab.click("Carry me in")
  tab.click("Free play")
  expect tab.texts(css(".controls button")) == ["Play", "Open one eye"]
  tab.click("Dog 1, silent")
  tab.press_in("Dog length", "end")
  tab.reload()
  expect tune_on(tab) == "ooogooozoogo-xoooxoox-xoxoooxooooooooo-oxoxx"
  expect steps_with(tab, ".noise.sound-dog") == [0, 2, 6, 16, 18, 22, 32, 34, 38]
  tab.click("Free play")
  expect tune_on(tab) == "oogooo-ooxo-ooxoo-xooox"
}

type Move = tap | shorten | lengthen | undo | redo | ride | reload | keep_link | stay_home

fn make_move(tab: BrowserTab, move: Move) {
  match move {
    :tap => tab.press_in(css("#station-0-1"), "enter")
    :shorten => tab.press_in("Keys length", "left")
    :lengthen => tab.press_in("Dog length", "right")
    :undo => tab.press("ctrl+z")
    :redo => tab.press("ctrl+shift+z")
    :ride => tab.press("c")
    :reload => tab.reload()
    :keep_link => {
      tab.visit("/#home/gzgo-xoxo-xoxo-oooooooo")
      tab.click("Keep it")
    }
    :stay_home => go_to(tab, "Home")
  }
}

// Opening a tab is slow, so this takes a few long walks and not hundreds of short ones.
test "whatever two tabs do, a saved tune that's replaced can be had back" {
  set_time_limit(120s)
  var dice = random.new(each(1, 2, 3, 4))
  tabs = [open_with_saved("oogooo-ooxo-ooxoo-xooox"), open_tab("/")]
  make_move(tabs[0], :tap)
  for _ in 0..40 {
    tab = tabs[dice.below(2)]
    move = Move.all[dice.below(Move.all.size)]
    before = tab.stored(:local, "tunes")
    make_move(tab, move)
    if tab.stored(:local, "tunes") == before { continue }
    (back, again) = if move == :undo { (Move.redo, Move.undo) } else { (Move.undo, Move.redo) }
    make_move(tab, back)
    expect tab.stored(:local, "tunes") == before
    make_move(tab, again)
  }
}

test "after any move but a reload or a link, Undo still leads back to where you began" {
  set_time_limit(120s)
  moves = Move.all.filter(move => move is not (:reload | :keep_link))
  tab = open_tab("/")
  tab.click("Clear")
  make_move(tab, moves[each(0..moves.size)])
  if tab.is_visible("Put me down") { tab.click("Put me down") }
  while tab.is_enabled("Undo") { tab.click("Undo") }
  expect tune_on(tab) == "oogooo-ooxo-ooxoo-xooox"
}
