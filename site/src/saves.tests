import test_tabs { css, open_blank_tab, open_tab }
import ./acting { go_to, open_with_saved }
import ./listening { Ear }
import ./reading { tune_on }
import ./samples { home_opening, opening_with_bark }
import ./speaker { Speaker }

with test_tabs, Speaker = Ear {}

test "each house keeps its own tune, and a reload comes back to the last house" {
  tab = open_tab("/")
  tab.click("Dog 1, silent")
  go_to(tab, "The Cousins'")
  tab.click("Washing machine 1, silent")
  tab.reload()
  expect tab.texts(css(".stop.tickles")) == ["Hanging Socks"]
  expect tune_on(tab) == "ooogoog-oooxo-xoxooo-ooooox-oxooooo"
  go_to(tab, "Home")
  expect tune_on(tab) == opening_with_bark
}

test "a saved tune that breaks the house's limits gives way to the opening" {
  (saved, expected) =
    each(("gooo-xxxx-ooo-ooo", home_opening), ("gooo-xxoo-ooo-ooo", "gooo-xxoo-ooo-ooo"))
  tab = open_with_saved(saved)
  expect tune_on(tab) == expected
}

test "the page can still be played when nothing can be saved" {
  tab = open_tab("/")
  tab.set_storage_full(true)
  tab.click("Dog 1, silent")
  expect tune_on(tab) == opening_with_bark
}

test "a tune that couldn't be saved isn't swapped for the one that was" {
  tab = open_with_saved(home_opening)
  tab.set_storage_full(true)
  tab.click("Dog 1, silent")
  tab.hide()
  tab.show()
  expect tune_on(tab) == opening_with_bark
  tab.store(:local, "tunes", none)
  expect tune_on(tab) == opening_with_bark
}

test "a draft that can't be read is left out" {
  tab = open_blank_tab()
  tab.store(:local, "house", `"draft"`)
  tab.store(:local, "draft", `"guNX0myD"`)
  tab.visit("/")
  expect tab.is_visible("Carry me in") and tune_on(tab) == home_opening
}
