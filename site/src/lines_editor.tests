import test_tabs { css, open_tab, wait }
import ./acting { build_here, go_to, open_draft, type_in_list }
import ./listening { Ear, last_notes }
import ./reading { steps_with, tune_on }
import ./samples { home_answer }
import ./score
import ./speaker { Speaker }

with test_tabs, Speaker = Ear {}

test "a loop follows its limits, and one Undo takes back the change and its effect" {
  tab = open_draft()
  tab.click("Lines")
  tab.type("Keys: May sound", "2")
  expect tune_on(tab) == "oogooz-xoxooooo-xoxo-xooxo"
  expect tab.texts(css(".headline")) == ["A giggle will be heard at Doormat"]
  tab.press("ctrl+z")
  expect tune_on(tab) == home_answer and tab.value("Keys: May sound") == "3"
  tab.type("Footsteps: Longest", "6")
  expect tune_on(tab) == "oogooz-xoxooo-xoxo-xooxx"
  expect tab.texts(css(".headline")) == ["Good service all the way to Bed"]
}

test "one end of a range pushes the other along, on your own line too" {
  tab = open_draft()
  tab.click("Lines")
  tab.type("You: Shortest", "10")
  tab.type("Footsteps: Longest", "3")
  tab.type("Keys: First stop", "Toy Box")
  tab.type("Dog: Last stop", "Gravel")
  expect tune_on(tab) == "oogoozoooo-xox-xoxo-xooxx"
  expect tab.value("You: Longest") == "10" and tab.value("Footsteps: Shortest") == "3"
  expect steps_with(tab, ".noise.sound-keys") == [40, 43, 44, 45]
  expect steps_with(tab, ".noise.sound-dog") == [0, 2, 4, 6]
}

test "there are one to four noise lines, and no noise is offered twice" {
  tab = open_draft()
  for target in ["Lines", "Add a line"] { tab.click(target) }
  expect tune_on(tab) == "{home_answer}-ooo" and not tab.is_visible("Add a line")
  expect tab.is_focused("Clock 1, silent")
  expect tab.count(css("[aria-label='Clock: Noise'] option")) == 5
  for name in ["Dog", "Clock", "Footsteps"] { tab.click("Remove {name}") }
  expect tune_on(tab) == "oogooz-xooxx" and not tab.is_visible("Remove Keys")
  expect tab.texts(css("[aria-label='Keys: Noise'] option:checked")) == ["Keys"]
  for _ in 0..4 { tab.click("Undo") }
  expect tune_on(tab) == home_answer
}

test "once a rehearsal's clock is swapped for a cat, each step sounds just as it's drawn" {
  set_time_limit(120s)
  tab = open_tab("/")
  go_to(tab, "The Grand Hotel")
  build_here(tab)
  tab.click("Lines")
  tab.type("Clock: First stop", "Red Carpet")
  tab.click("Rehearse")
  wait(220ms)
  var ticks = List<Int>(), mews = List<Int>()
  for step in 0..64 {
    sounds = last_notes().map(note => note.sound)
    lit = ".sounding[data-step='{step}']"
    expect tab.count(css("{lit} .noise, {lit} .giggle, {lit} .snore")) == sounds.size
    if sounds.has(:clock) { ticks.push(step) }
    if sounds.has(:cat) { mews.push(step) }
    if step == 6 { tab.type("Clock: Noise", "Cat") }
    if step == 20 { tab.click("Remove Pipes") }
    wait(score.step_time(240ms, step))
  }

  expect ticks == [1, 4] and mews.size == 19
  expect steps_with(tab, ".noise.sound-cat") == ticks + mews
}

test "a limit that's typed keeps the stations that it allows, and one Undo takes it back" {
  tab = open_draft()
  tab.click("Lines")
  tab.type("Keys: May sound", "16")
  type_in_list(tab, "Keys: May sound", "12")
  expect tab.value("Keys: May sound") == "12" and tune_on(tab) == home_answer
  expect tab.texts(css(".headline")) == ["Good service all the way to Bed"]
  tab.click("Undo")
  expect tab.value("Keys: May sound") == "16" and tune_on(tab) == home_answer
}

test "a length that's typed cuts the loop no shorter, and leaves the other end of its range" {
  tab = open_draft()
  tab.click("Lines")
  tab.type("Dog: Longest", "16")
  tab.type("Dog: Shortest", "13")
  tab.press_in("Dog length", "end")
  for station in ["Dog 1, sounding", "Dog 12, silent"] { tab.click(station) }
  expect tune_on(tab) == "oogooz-xoxooooo-ooxooooooooxoooo-xooxx"
  type_in_list(tab, "Dog: Longest", "14")
  for _ in 0..2 {
    expect (tab.value("Dog: Shortest"), tab.value("Dog: Longest")) == ("13", "14")
    expect tune_on(tab) == "oogooz-xoxooooo-ooxooooooooxoo-xooxx"
    tab.reload()
    tab.click("Lines")
  }
}
