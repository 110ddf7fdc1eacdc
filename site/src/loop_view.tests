import test_tabs { css, open_tab }
import ./reading { steps_with, tune_on }

with test_tabs

test "tapping a station makes it sound on every lap, and hides the giggles that it lands on" {
  tab = open_tab("/")
  expect tune_on(tab) == "oogooo-ooxo-ooxoo-xooox"
  tab.click("Footsteps 1, silent")
  expect tune_on(tab) == "oogooo-xoxo-ooxoo-xooox"
  expect steps_with(tab, ".noise.sound-footsteps") == List.filled_by(16, lap => 2 * lap)
  expect steps_with(tab, ".giggle.heard") == [38, 44]
  expect tab.texts(css(".allowance")) == ["2 of 2 used", "1 of 2 used", "2 of 3 used"]
  expect tab.texts(css(".loop header b")) == ["3", "4", "3"]
}

test "a snore is heard only where nothing else sounds" {
  tab = open_tab("/")
  tab.click("You 6, silent")
  tab.click("You 6, giggle")
  expect steps_with(tab, ".snore") == [5, 11, 17, 23, 29, 35, 41, 47]
  expect steps_with(tab, ".snore.heard") == [11, 23, 29, 35, 41]
  expect steps_with(tab, ".doubt").is_empty()
}

test "a full line says so, and stays as it was" {
  tab = open_tab("/")
  tab.click("Dog 1, silent")
  tab.click("Dog 2, silent")
  expect tab.is_visible("The Dog line is full. Switch one of its stations off first.")
  expect tune_on(tab) == "oogooo-ooxo-xoxoo-xooox"
}

test "the arrow keys go round a loop, and Enter taps a station" {
  tab = open_tab("/")
  tab.press_in("Dog 1, silent", "left")
  tab.press("enter")
  expect tab.is_focused("Dog 5, sounding")
}
