import random
import test_tabs { BrowserTab, css, open_tab }
import ./acting { go_to, open_with_saved }
import ./listening { Ear }
import ./reading { tune_on }
import ./samples { home_opening }
import ./speaker { Speaker }

with test_tabs, Speaker = Ear {}

type Move = tap | shorten | lengthen | undo | redo | ride | reload | keep_link | stay_home

fn make_move(tab: BrowserTab, move: Move) {
  match move {
    :tap => tab.press_in(css("#station-0-1"), "enter")
    :shorten => tab.press_in("Keys length", "left")
    :lengthen => tab.press_in("Dog length", "right")
    :undo => tab.press("ctrl+z")
    :redo => tab.press("ctrl+shift+z")
    :ride => tab.press("c")
    :reload => tab.reload()
    :keep_link => {
      tab.visit("/#home/gzgo-xoxo-xoxo-oooooooo")
      tab.click("Keep it")
    }
    :stay_home => go_to(tab, "Home")
  }
}

// Opening a tab is slow, so this takes a few long walks and not hundreds of short ones.
test "whatever two tabs do, a saved tune that's replaced can be had back" {
  set_time_limit(120s)
  var dice = random.new(each(1, 2, 3, 4))
  tabs = [open_with_saved(home_opening), open_tab("/")]
  make_move(tabs[0], :tap)
  for _ in 0..40 {
    tab = tabs[dice.below(2)]
    move = Move.all[dice.below(Move.all.size)]
    before = tab.stored(:local, "tunes")
    make_move(tab, move)
    if tab.stored(:local, "tunes") == before { continue }
    (back, again) = if move == :undo { (Move.redo, Move.undo) } else { (Move.undo, Move.redo) }
    make_move(tab, back)
    expect tab.stored(:local, "tunes") == before
    make_move(tab, again)
  }
}

test "after any move but a reload or a link, Undo still leads back to where you began" {
  set_time_limit(120s)
  moves = Move.all.filter(move => move is not (:reload | :keep_link))
  tab = open_tab("/")
  tab.click("Clear")
  make_move(tab, moves[each(0..moves.size)])
  if tab.is_visible("Put me down") { tab.click("Put me down") }
  while tab.is_enabled("Undo") { tab.click("Undo") }
  expect tune_on(tab) == home_opening
}
