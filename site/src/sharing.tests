import test_tabs { BrowserTab, css, open_tab, wait }
import ./acting { build_here, go_to, keep_house, open_draft, solve_home, take_ride }
import ./listening { Ear }
import ./reading { all_saved, tune_on }
import ./samples {
  annex, forged, home_blank, home_cheeky, home_opening, opening_with_bark, our_house, puzzle_link,
}
import ./speaker { Speaker }

with test_tabs, Speaker = Ear {}

const sent = "gzgo-xoxo-xoxo-ooo"

test "a copied link opens the same tune, in the same house and mode, in another browser" {
  mine = open_tab("/")
  go_to(mine, "Flat 3C")
  mine.click("Free play")
  mine.click("Cat 1, silent")
  mine.click("Share")
  mine.click("Copy link")
  expect mine.is_visible("Copied.")
  copied = mine.copied() else ""
  theirs = open_tab("/#{copied.cut('#').1 else ""}", browser: "friend")
  expect tune_on(theirs) == tune_on(mine)
  expect theirs.is_checked("Free play") and theirs.is_visible("Flat 3C: change house")
}

test "Back, with Share open, doesn't leave the last tune's link to be copied" {
  tab = open_tab("/")
  tab.visit("/#home/{sent}")
  tab.click("Share")
  tab.back()
  tab.click("Copy link")
  expect tab.copied()?.ends_with("#home/{home_opening}") == true
}

type Surprise = link | other_tab | ride_ends

test "whatever changes the tune behind Share, it offers the new one, as yet uncopied" {
  surprise = Surprise.all[each(0..Surprise.all.size)]
  tab = open_tab("/")
  solve_home(tab)
  if surprise == :ride_ends { tab.click("Carry me in") }
  for target in ["Share", "Copy link"] { tab.click(target) }
  match surprise {
    :link => tab.visit("/#home/{sent}")
    :other_tab => open_tab("/").click("Clear")
    :ride_ends => {
      wait(20s)
      tab.click("On to The Cousins'")
    }
  }

  expect tab.value(css("dialog input")).ends_with("/{tune_on(tab)}")
  expect not tab.is_visible("Copied.")
}

test "a tune that's sent doesn't replace yours, even if you play with it" {
  tab = open_tab("/")
  tab.click("Dog 1, silent")
  tab.visit("/#home/{sent}")
  expect tune_on(tab) == sent
  tab.click("Keys 1, silent")
  if each(true, false) { tab.click("Back to mine") } else { tab.back() }
  expect tune_on(tab) == opening_with_bark
  tab.reload()
  expect tune_on(tab) == opening_with_bark
}

test "changes to a tune that was sent outlast a reload" {
  tab = open_tab("/#home/{sent}")
  tab.click("Keys 1, silent")
  tab.reload()
  expect tune_on(tab) == "gzgo-xoxo-xoxo-xoo" and tab.is_visible("Keep it")
}

type Exit = back_to_mine | other_house | free_play | next_house | other_link

fn leave(tab: BrowserTab, exit: Exit) {
  match exit {
    :back_to_mine => tab.click("Back to mine")
    :other_house => go_to(tab, "Flat 3C")
    :free_play => tab.click("Free play")
    :next_house => {
      take_ride(tab)
      tab.click("On to The Cousins'")
    }
    :other_link => tab.visit("/#gran-free/goz-xoo-oxo-oox-xxx")
  }
}

test "however you leave a tune that was sent, Back returns to it as you left it" {
  set_time_limit(120s)
  tab = open_tab("/")
  tab.visit("/#home/{sent}")
  for target in ["Keys 1, silent", "Clear", "Undo"] { tab.click(target) }
  tab.press_in("Keys length", "right")
  leave(tab, Exit.all[each(0..Exit.all.size)])
  expect tune_on(tab) != "gzgo-xoxo-xoxo-xooo"
  tab.back()
  expect tune_on(tab) == "gzgo-xoxo-xoxo-xooo" and tab.stored(:local, "tunes") is none
}

test "leaving a tune that was sent says how to get it back, unless it was kept" {
  button = each("Back to mine", "Keep it")
  tab = open_tab("/#home/{sent}")
  tab.click(button)
  expect tab.address() == "/"
  expect tab.is_visible("That tune wasn't kept. Your browser's Back button returns to it.")
    == (button == "Back to mine")
}

test "leaving a link for the draft says how to get back, unless the draft has the same tune" {
  is_same = each(true, false)
  tab = open_tab("/")
  tab.visit(if is_same { "/#home/{home_opening}" } else { "/#home/{sent}" })
  build_here(tab)
  expect tab.address() == "/"
  expect tab.has_text(css(".toasts"), "That tune wasn't kept.") == not is_same
}

test "a tune that's kept is yours, and so are the changes after that" {
  tab = open_tab("/#home/{sent}")
  tab.reload()
  tab.click("Keep it")
  tab.click("Keys 1, silent")
  tab.reload()
  expect tune_on(tab) == "gzgo-xoxo-xoxo-xoo" and not tab.is_visible("Keep it")
}

test "keeping a tune saves it at once, along with its house" {
  tab = open_tab("/#gran-free/goz-xoo-oxo-oox-xxx")
  tab.click("Keep it")
  tab.reload()
  expect tune_on(tab) == "goz-xoo-oxo-oox-xxx" and not tab.is_visible("Keep it")
}

test "Undo brings back the tune that Keep it replaced" {
  tab = open_tab("/")
  solve_home(tab)
  tab.visit("/#home/{sent}")
  tab.click("Keep it")
  tab.press("ctrl+z")
  tab.reload()
  expect tune_on(tab) == "oogooz-xoxo-ooxooo-xooox"
}

test "a broken link says so, and leaves your own tune" {
  tab = open_tab(each("/#home/gzgo-xoxo", "/#castle/{sent}", "/#home/gzgo-xxxx-xoxo-ooo", "/#%"))
  expect tab.is_visible("That link has no tune in it. It may have been cut short.")
  expect tune_on(tab) == home_opening
}

test "a broken link leaves a tune that was sent where it is, with its changes" {
  tab = open_tab("/#home/{sent}")
  tab.click("Keys 1, silent")
  tab.visit("/#home/gz")
  expect tab.is_visible("That link has no tune in it. It may have been cut short.")
  expect tune_on(tab) == "gzgo-xoxo-xoxo-xoo"
  if each(true, false) { tab.reload() } else { tab.back() }
  expect tune_on(tab) == "gzgo-xoxo-xoxo-xoo" and tab.stored_keys(:local).is_empty()
}

test "each of a built house's links works in a browser that has never seen it" {
  set_time_limit(120s)
  (is_free, is_puzzle) = (each(false, true), each(false, true))
  mine = open_draft()
  mine.type("Title", "Our House")
  mine.type("Stop 1", "Zoë's Gate #2/3")
  mine.click("Open the house")
  if is_free { mine.click("Free play") }
  mine.click("Share")
  if is_puzzle { mine.click("Send as a puzzle") }
  mine.click("Copy link")
  copied = mine.copied() else ""
  theirs = open_tab("/#{copied.cut('#').1 else ""}", browser: "friend")
  expect theirs.is_visible("Our House: change house") and theirs.is_visible("Zoë's Gate #2/3")
  expect theirs.is_checked("Free play") == (is_free and not is_puzzle)
  expect tune_on(theirs) == if is_puzzle { home_blank } else { tune_on(mine) }
  expect (theirs.address() == puzzle_link(our_house())) == is_puzzle
}

test "one of the six isn't offered as a puzzle, even if Share was already open" {
  tab = open_tab(puzzle_link(our_house()))
  for target in ["Share", "Send as a puzzle"] { tab.click(target) }
  tab.visit("/#home/{sent}")
  expect not tab.is_visible("Send as a puzzle") and tab.value(css("dialog input")).ends_with(sent)
}

test "a bad house's link is refused with a message, and changes nothing" {
  set_time_limit(120s)
  good = puzzle_link(our_house())
  tab = open_tab("/")
  keep_house(tab, our_house())
  tab.visit(each("/", "/#home/{home_cheeky}", puzzle_link(annex())))
  before = (all_saved(tab), tune_on(tab), tab.address())
  tab.visit(
    each(
      "/#{forged(it => it.house.patience = 11)}",
      "/#{forged(it => it.house.patience = 14)}",
      "/#{forged(it => it.house.lines[1].sound = :dog)}",
      "{good.first_bytes(good.size / 2)}",
    )
  )
  expect tab.has_text(css(".toasts"), "That link's house can't be opened.")
  expect (all_saved(tab), tune_on(tab), tab.address()) == before
}
