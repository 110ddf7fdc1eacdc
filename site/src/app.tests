import test_tabs { css, open_tab, wait }
import ./acting { go_to }
import ./listening { Ear }
import ./reading { in_bed, tune_on }
import ./samples { home_opening, opening_cleared }

with test_tabs

test "the README's first ride works just as it's shown" with Speaker = Ear {} {
  set_time_limit(120s)
  tab = open_tab("/")
  expect tab.texts(css(".headline")) == ["A giggle will be heard at Doormat"]
  tab.click("Footsteps 1, silent")
  expect tab.texts(css(".headline")) == ["Too long without a snore at Doormat"]
  tab.double_click("You 6, silent")
  expect tab.texts(css(".headline")) == ["A giggle will be heard at Landing"]
  tab.click(css(".sound-dog .longer"))
  expect tab.attribute("Dog length", "aria-valuenow") == "6"
  expect tab.texts(css(".headline")) == ["Good service all the way to Bed"]
  tab.click("Carry me in")
  wait(16s)
  expect tab.is_visible(in_bed) and tab.texts(css(".ending .earned b")) == ["Tucked in"]
}

test "the shortcuts do what the help says" with Speaker = Ear {} {
  tab = open_tab("/")
  tab.click("How to play")
  expect tab.is_visible("Open or shut one eye")
  tab.press("escape")
  tab.click("Clear")
  tab.press("c")
  tab.key_down("e")
  tab.key_repeat("e")
  tab.key_up("e")
  tab.press("ctrl+z")
  expect tab.texts(css(".controls button")) == ["Put me down", "Rehearse", "Shut your eye"]
  expect tune_on(tab) == opening_cleared
  tab.press("r")
  tab.press("ctrl+z")
  expect tab.texts(css(".controls button")) == ["Carry me in", "Stop", "Shut your eye"]
  expect tune_on(tab) == home_opening
}

test "on a phone, nothing spills sideways and the buttons are in reach" with Speaker = Ear {} {
  tab = open_tab("/")
  tab.resize(360, 700)
  go_to(tab, each("The Cousins'", "The Grand Hotel"))
  expect not tab.overflows_horizontally(css("html"))
  expect not tab.overflows_horizontally(css(".loop header"))
  eye = tab.bounding_box("Open one eye")
  expect eye.x + eye.width <= 360.0 and eye.y + eye.height <= 700.0
}

test "on a laptop, all five loops are in view" with Speaker = Ear {} {
  (width, height) = each((1366, 650), (1536, 740))
  tab = open_tab("/")
  tab.resize(width, height)
  go_to(tab, "The Cousins'")
  last = tab.bounding_box(css(".loop.sound-dog"))
  expect last.y + last.height <= tab.bounding_box(css(".tools")).y
}

test "in a narrow window, Tab doesn't put the focus behind the buttons" with Speaker = Ear {} {
  tab = open_tab("/")
  tab.resize(700, 900)
  tab.press_in("Footsteps 1, silent", "tab")
  expect not tab.bounding_box("Dog length").overlaps(tab.bounding_box(css(".controls")))
}

test "in any window, the focus can be seen all through the loops and back" with Speaker = Ear {} {
  set_time_limit(120s)
  (width, height) = each((390, 800), (700, 900), (860, 480), (1366, 650))
  tab = open_tab("/")
  tab.resize(width, height)
  tab.focus("Open one eye")
  for key in List.filled(10, "tab") + List.filled(9, "shift+tab") {
    tab.press(key)
    focused = tab.bounding_box(css(".panel :focus"))
    expect 0.0 <= focused.y and focused.y + focused.height <= F64(height)
    for cover in [".controls", ".map-frame"] {
      expect not focused.overlaps(tab.bounding_box(css(cover)))
    }
  }
}

// This one has the real speaker.
test "nothing that's done at random breaks the page" {
  set_time_limit(120s)
  tab = open_tab("/")
  tab.click("Rehearse")
  wait(2s)
  tab.run_random_steps(60)
}
