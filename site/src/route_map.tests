import test_tabs { css, open_tab }
import ./listening { Ear, last_notes }
import ./reading { steps_with, tune_on }
import ./speaker { Speaker }

with test_tabs, Speaker = Ear {}

// Home opens with a giggle every 6 steps, a footstep every 4, a bark every 5 and two jingles in 5.
test "the map shows each noise on its step, and only at the stops that its line serves" {
  tab = open_tab("/")
  expect tab.texts(css(".stop"))
    == ["Gravel", "Doormat", "Coat Hooks", "Third Stair", "Landing", "Toy Box"]
  expect steps_with(tab, ".noise.sound-footsteps") == [2, 6, 10, 14, 18, 22, 26, 30]
  expect steps_with(tab, ".noise.sound-dog") == [17, 22, 27, 32, 37, 42, 47]
  expect steps_with(tab, ".noise.sound-keys") == [0, 4, 5, 9, 10, 14, 15, 19, 20]
  expect steps_with(tab, ".noise.sound-creak") == [26]
  expect steps_with(tab, ".glance") == [13, 35]
  expect steps_with(tab, ".sight") == [5, 20, 43]
}

test "a hidden giggle is an interchange, and the others are marked as heard" {
  tab = open_tab("/")
  expect tab.texts(css(".map .giggle")) == ["1", "2", "2", "2", "2", "2", "2", "2"]
  expect steps_with(tab, ".interchange") == [2, 14, 20, 26, 32]
  expect steps_with(tab, ".giggle.heard") == [8, 38, 44]
  expect steps_with(tab, ".doubt") == [11]

  // The interchange at step 32 reaches the dog's lane.
  expect tab.attribute(css("[data-step='32'] .interchange"), "d") == "M 0 0 V 23"
  expect tab.attribute(css("[data-step='32'] .noise.sound-dog"), "cy") == "23"
}

test "a station can be tapped on the route too, and is heard as it's switched on" {
  tab = open_tab("/")
  tab.click(css("[data-step='38'] .reach.sound-dog"))
  expect tune_on(tab) == "oogooo-ooxo-ooxxo-xooox"
  expect last_notes().map(note => note.sound) == [:dog]
  tab.click(css("[data-step='18'] .reach.sound-dog"))
  expect tune_on(tab) == "oogooo-ooxo-ooxoo-xooox"
  expect Speaker.play.calls.size == 1
}

test "pointing at a station lights up each of its laps" {
  tab = open_tab("/")
  tab.hover("Keys 2, silent")
  expect steps_with(tab, ".pointed.sound-keys") == [1, 6, 11, 16, 21]
  tab.hover("Rehearse")
  expect tab.count(css(".pointed")) == 0
}

// Home's track starts at x = 70. A stop is 236 long, and its first step is 27 along it.
test "the steps, the rails and the train are drawn in their places" {
  tab = open_tab("/")
  doormat = "translate(333.0 650.0) rotate(0)"
  expect tab.attribute(css("[data-step='8'] > g:first-child"), "transform") == doormat
  expect tab.attribute(css(".map .train > g:first-child"), "transform") == doormat
  expect tab.attribute(css(".map .rail.sound-dog"), "d")?.starts_with("M 542.0 673.0 ") == true
  expect tab.attribute(css(".map .rail.sound-keys"), "d")?.ends_with(" L 778.0 608.0") == true
}
