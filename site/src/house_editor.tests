import test_tabs { css }
import ./acting { go_to, open_draft }
import ./listening { Ear }
import ./reading { steps_with }
import ./speaker { Speaker }

with test_tabs, Speaker = Ear {}

test "names reach the map as they're typed, outlast a reload, and leave the original alone" {
  tab = open_draft()
  tab.type("Title", " Our House ")
  tab.type("Stop 1", "Zoë's Gate #2/3")
  for _ in 0..2 {
    expect tab.texts(css(".stop"))[0] == "Zoë's Gate #2/3"
    expect tab.is_visible("Our House: change house")
    tab.reload()
  }

  go_to(tab, "Home")
  expect tab.texts(css(".stop"))[0] == "Gravel"
}

test "a blank or a long name is refused, with the reason" {
  tab = open_draft()
  tab.click("Gravel: Ticklish")
  tab.type("Stop 1", "G")
  tab.type("Stop 1", each("", " \u{200b}", "Seventeen letters"))
  expect tab.texts(css(".name small")) == ["A name has 1 to 16 characters, and isn't blank."]
  tab.press("tab")
  expect tab.value("Stop 1") == "Gravel" and tab.texts(css(".stop"))[0] == "Gravel"
  tab.click("Undo")
  expect not tab.is_checked("Gravel: Ticklish")
}

test "typing sets off no shortcut, and one Undo takes back all of a name" {
  tab = open_draft()
  tab.type("Stop 2", "Mat")
  tab.type("Stop 1", "A")
  for key in ["c", "r", "e", "tab"] { tab.press(key) }
  expect tab.texts(css(".stop"))[..2] == ["Acre", "Mat"]
  expect tab.is_visible("Rehearse") and tab.is_visible("Open one eye")
  tab.press("ctrl+z")
  expect tab.texts(css(".stop"))[..2] == ["Gravel", "Mat"] and tab.value("Stop 1") == "Gravel"
  tab.click("Redo")
  tab.reload()
  expect tab.value("Stop 1") == "Acre"
}

test "the board follows a ticklish stop, and the limit on suspicion" {
  tab = open_draft()
  tab.click("Doormat: Ticklish")
  expect tab.texts(css("[data-step='14'] .giggle.heard")) == ["3"]
  expect tab.texts(css(".headline")) == ["A giggle will be heard at Doormat"]
  tab.click("Doormat: Ticklish")
  tab.type("Limit on suspicion", "11")
  expect tab.texts(css(".headline")) == ["Too long without a snore at Doormat"]
}

test "each step has one event, which the map shows" {
  tab = open_draft()
  tab.type("Gravel: step 6", "Glance")
  tab.type("Doormat: step 6", "Nothing")
  tab.type("Doormat: step 1", "Door, loudness 5")
  tab.type("Toy Box: step 8", "Cake: an entire unguarded cake")
  expect steps_with(tab, ".glance") == [5, 35] and steps_with(tab, ".sight") == [20, 43, 47]
  expect steps_with(tab, ".sound-door") == [8]
}

test "the arrow keys go round a stop's steps, and Tab goes on to the next stop" {
  tab = open_draft()
  tab.press_in("Gravel: Ticklish", "tab")
  tab.press("left")
  expect tab.is_focused("Gravel: step 8") and tab.is_disabled("Undo")
  tab.press("tab")
  expect tab.is_focused("Stop 2")
}
