import test_tabs { BrowserTab, css, open_blank_tab, open_tab }
import ./acting { go_to }
import ./listening { Ear }
import ./reading { steps_with, tune_on }
import ./samples { home_opening, opening_with_bark }
import ./speaker { Speaker }

with test_tabs, Speaker = Ear {}

test "tapping a station makes it sound on every lap, and hides the giggles that it lands on" {
  tab = open_tab("/")
  expect tune_on(tab) == home_opening
  tab.click("Footsteps 1, silent")
  expect tune_on(tab) == "oogooo-xoxo-ooxoo-xooox"
  expect steps_with(tab, ".noise.sound-footsteps") == List.filled_by(16, lap => 2 * lap)
  expect steps_with(tab, ".giggle.heard") == [38, 44]
  expect tab.texts(css(".allowance")) == ["2 of 2 used", "1 of 2 used", "2 of 3 used"]
  expect tab.texts(css(".loop header b")) == ["3", "4", "3"]
}

test "a snore is heard only where nothing else sounds" {
  tab = open_tab("/")
  tab.click("You 6, silent")
  tab.click("You 6, giggle")
  expect steps_with(tab, ".snore") == [5, 11, 17, 23, 29, 35, 41, 47]
  expect steps_with(tab, ".snore.heard") == [11, 23, 29, 35, 41]
  expect steps_with(tab, ".doubt").is_empty()
}

test "a full line says so, and stays as it was" {
  tab = open_tab("/")
  tab.click("Dog 1, silent")
  tab.click("Dog 2, silent")
  expect tab.is_visible("The Dog line is full. Switch one of its stations off first.")
  expect tune_on(tab) == opening_with_bark
}

test "the arrow keys go round a loop, and Enter taps a station" {
  tab = open_tab("/")
  tab.press_in("Dog 1, silent", "left")
  tab.press("enter")
  expect tab.is_focused("Dog 5, sounding")
}

// The dog's loop has 5 stations, the second of them at (95, 21). Each 25 units is one more or less.
const dog = css(".sound-dog .circuit")

test "dragging the track lengthens a loop, which moves its later laps along the route" {
  tab = open_tab("/")
  tab.point_at(dog, 166.0, 45.0)
  tab.pointer_down()
  tab.point_at(dog, 192.0, 45.0)
  expect steps_with(tab, ".noise.sound-dog") == [20, 26, 32, 38, 44]
  tab.pointer_up()
  tab.point_at(dog, 300.0, 45.0)
  expect tune_on(tab) == "oogooo-ooxo-ooxooo-xooox"
  expect tab.texts(css(".handle")) == ["6", "4", "6", "5"]
}

test "a drag that begins on a station doesn't tap it, and loses nothing if it comes back" {
  tab = open_tab("/")
  tab.click("Dog 5, silent")
  tab.point_at(dog, 95.0, 21.0)
  tab.pointer_down()
  tab.point_at(dog, 5.0, 21.0)
  expect tune_on(tab) == "oogooo-ooxo-oox-xooox"
  tab.point_at(dog, 95.0, 21.0)
  tab.pointer_up()
  expect tune_on(tab) == "oogooo-ooxo-ooxox-xooox"
}

test "a finger taps a station once, and a drag that's interrupted changes nothing" {
  tab = open_blank_tab()
  tab.add_touch_screen()
  tab.visit("/")
  tab.tap("Dog 1, silent")
  tab.finger_down(dog, 166.0, 45.0)
  tab.finger_move(dog, 300.0, 45.0)
  expect tune_on(tab) == "oogooo-ooxo-xoxooooo-xooox"
  tab.cancel_touch()
  expect tune_on(tab) == opening_with_bark
}

test "two fingers can drag two loops at once" {
  keys = css(".sound-keys .circuit")
  tab = open_tab("/")
  tab.finger_down(dog, 166.0, 45.0)
  tab.finger_move(dog, 192.0, 45.0)
  tab.finger_down(keys, 166.0, 45.0, finger: 2)
  tab.finger_move(keys, 140.0, 45.0, finger: 2)
  tab.finger_up()
  tab.finger_up(finger: 2)
  expect tune_on(tab) == "oogooo-ooxo-ooxooo-xooo"
}

test "lifting one finger doesn't cost the stations that another has pushed in" {
  keys = css(".sound-keys .circuit")
  tab = open_tab("/")
  tab.finger_down(dog, 166.0, 45.0)
  tab.finger_move(dog, 192.0, 45.0)
  tab.finger_down(keys, 166.0, 45.0, finger: 2)
  tab.finger_move(keys, 110.0, 45.0, finger: 2)
  tab.finger_up()
  tab.finger_move(keys, 166.0, 45.0, finger: 2)
  tab.finger_up(finger: 2)
  expect tune_on(tab) == "oogooo-ooxo-ooxooo-xooox"
}

test "a drag that began in the puzzle doesn't cut short the tune in free play" {
  tab = open_tab("/")
  tab.point_at(dog, 166.0, 45.0)
  tab.pointer_down()
  tab.point_at(dog, 192.0, 45.0)
  tab.press_in("Free play", "space")
  tab.point_at(dog, 166.0, 45.0)
  tab.pointer_up()
  expect tune_on(tab) == "ooogooozoogo-xoooxoox-ooxoooxooo-oxoxx"
}

type Interruption = tap | resize | undo | teddy | free_play | link | short_ride

fn interrupt(tab: BrowserTab, how: Interruption) {
  match how {
    :tap => tab.press_in("You 1, silent", "enter")
    :resize => tab.press_in("Keys length", "right")
    :undo => tab.press("ctrl+z")
    :teddy => tab.press_in("Ask Teddy", "enter")
    :free_play => tab.press_in("Free play", "space")
    :link => tab.visit("/#home/gzgo-xoxo-xoooooox-ooo")
    :short_ride => for _ in 0..2 { tab.press("c") }
  }
}

test "a drag that comes back to where it began changes nothing, whatever happens on the way" {
  set_time_limit(120s)
  how = Interruption.all[each(0..Interruption.all.size)]
  (dragged, still) = (open_tab("/"), open_tab("/", browser: "other"))
  for tab in [dragged, still] { tab.click("Dog 5, silent") }
  interrupt(still, how)
  dragged.point_at(dog, 166.0, 45.0)
  dragged.pointer_down()
  dragged.point_at(dog, 110.0, 45.0)
  expect tune_on(dragged) == "oogooo-ooxo-oox-xooox"
  interrupt(dragged, how)
  dragged.point_at(dog, 166.0, 45.0)
  dragged.pointer_up()
  expect tune_on(dragged) == tune_on(still)
}

test "the arrow keys resize a loop, as far as its limit" {
  tab = open_tab("/")
  tab.press_in("Dog length", "right")
  tab.press_in("Footsteps length", "left")
  expect tune_on(tab) == "oogooo-ooxo-ooxooo-xooox"
}

test "Alt+Left, the browser's Back, doesn't shorten a loop" {
  tab = open_tab("/")
  tab.press_in("Keys length", "alt+left")
  expect tune_on(tab) == home_opening
}

test "a loop leaves the browser's chords alone" {
  set_time_limit(120s)
  target = each("Dog length", "Dog 2, silent")
  tab = open_tab("/")
  for modifier in ["alt", "ctrl", "meta"] {
    for key in ["left", "right", "up", "down", "home", "end"] {
      tab.press_in(target, "{modifier}+{key}")
      expect tab.is_focused(target) and tab.stored(:local, "tunes") is none
    }
  }
}

test "the arrows on a loop's handle can be tapped" {
  tab = open_tab("/")
  tab.click(css(".sound-dog .longer"))
  tab.click(css(".sound-keys .shorter"))
  expect tune_on(tab) == "oogooo-ooxo-ooxooo-xooo"
}

test "a drag that's still going when a ride begins is dropped" {
  tab = open_tab("/")
  tab.point_at(dog, 166.0, 45.0)
  tab.pointer_down()
  tab.point_at(dog, 192.0, 45.0)
  tab.press("c")
  tab.point_at(dog, 220.0, 45.0)
  tab.pointer_up()
  expect tab.is_visible("Put me down") and tune_on(tab) == home_opening
}

test "each loop shows its line's loudness" {
  (title, expected) = each(
    ("The Cousins'", "Footsteps 3, Washing machine 5, Keys 3, Dog 4"),
    ("Gran's Cottage", "Clock 2, Cat 3, Footsteps 3, Pipes 4"),
    ("The Houseboat", "Dog 4, Dripping tap 2, Footsteps 3, Pipes 4"),
  )

  tab = open_tab("/")
  go_to(tab, title)
  (names, figures) = (tab.texts(css(".loop h3")), tab.texts(css(".loop header b")))
  expect List.filled_by(4, index => "{names[index + 1]} {figures[index]}").join(", ") == expected
}
