import test_tabs { css, open_tab }
import ./journey
import ./listening { Ear }
import ./samples { cottage, tune_of }
import ./sound { Sound }
import ./speaker { Speaker }

with test_tabs, Speaker = Ear {}

test "the help gives each of the house's noises the loudness that it really has" {
  tab = open_tab("/")
  tab.click("How to play")
  (creak, door, bell) = (Sound.creak.loudness, Sound.door.loudness, Sound.bell.loudness)
  expect creak == door
  expect tab.has_text(css(".help"), "a creak or a door has loudness {door}, and a bell has {bell}.")
}

fn first_giggle_at(step: Int) -> Int {
  yours = "g".pad_start(step + 1, 'o').pad_end(16, 'o')
  journey.beats(cottage, tune_of("{yours}-ooo-ooo"))[step].giggle else panic("there's no giggle")
}

test "the help says how long a giggle really takes to grow, and how loud it is before it bursts" {
  tab = open_tab("/")
  tab.click("How to play")
  giggles = List.filled_by(journey.most_held, step => first_giggle_at(step))
  expect tab.has_text(css(".help"), "louder for every {giggles.count(each => each == 2)} steps")
  expect tab.has_text(css(".help"), "Past loudness {giggles[giggles.size - 1]} it bursts")
}

test "the help says what a wary grown-up does" {
  tab = open_tab("/")
  tab.click("How to play")
  expect tab.has_text(css(".help"), "Wary grown-up switched on, the limit on suspicion is 2 lower.")
}
