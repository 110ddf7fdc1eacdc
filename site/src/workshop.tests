import test_tabs { css }
import ./acting { build_here, open_draft }
import ./listening { Ear }
import ./speaker { Speaker }

with test_tabs, Speaker = Ear {}

test "in any window, nothing spills sideways, and the focus can be seen all down each bench" {
  set_time_limit(120s)
  (width, height) = each((360, 700), (860, 480), (1366, 650))
  tab = open_draft()
  tab.resize(width, height)
  for name in ["Title", "Stop 1"] { tab.type(name, "W".repeat(16)) }
  for bench in ["House", "Lines"] {
    tab.click(bench)
    expect not tab.overflows_horizontally(css("html"))
    tab.focus(if bench == "House" { "Title" } else { "You: Shortest" })
    for key in List.filled(14, "tab") + List.filled(10, "shift+tab") {
      tab.press(key)
      focused = tab.bounding_box(css(".bench :focus"))
      expect 0.0 <= focused.y and focused.y + focused.height <= F64(height)
      for cover in [".controls", ".map-frame", ".tools", "[role='tablist']"] {
        expect not focused.overlaps(tab.bounding_box(css(cover)))
      }
    }
  }

  tab.click("Open the house")
  expect not tab.overflows_horizontally(css("html"))
  build_here(tab)
  tab.click(css("button.house"))
  expect not tab.overflows_horizontally(css(".houses"))
}

test "nothing that's done at random breaks a draft" {
  set_time_limit(120s)
  tab = open_draft()
  tab.click(each("House", "Lines"))
  tab.run_random_steps(60)
}

test "a drag whose loop is taken out of view doesn't stay on the map" {
  tab = open_draft()
  tab.click("Tune")
  barks = tab.count(css(".noise.sound-dog"))
  tab.point_at(css(".sound-dog .circuit"), 140.0, 45.0)
  tab.pointer_down()
  tab.point_at(css(".sound-dog .circuit"), 240.0, 45.0)
  expect tab.count(css(".noise.sound-dog")) < barks
  tab.press_in("Tune", "home")
  tab.pointer_up()
  expect tab.count(css(".noise.sound-dog")) == barks
}
