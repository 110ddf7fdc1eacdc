import test_tabs { BrowserTab, css }
import ./listening { Ear }
import ./reading { open_draft, type_in_list }
import ./speaker { Speaker }

with test_tabs, Speaker = Ear {}

// Dog has 16 stations and the last one sounds, and it's heard at just one stop. So it shows any
// other limit that it's given on the way.
fn open_fragile_draft() -> BrowserTab {
  tab = open_draft()
  tab.type("Stop 2", "Toys")
  tab.click("Lines")
  for (limit, number) in [("Longest", "16"), ("Shortest", "13"), ("May sound", "16")] {
    tab.type("Dog: {limit}", number)
  }

  tab.type("Dog: First stop", "Landing")
  tab.type("Dog: Last stop", "Landing")
  tab.press_in("Dog length", "end")
  tab.click("Dog 16, silent")
  tab
}

fn saved_draft(tab: BrowserTab) -> Text { tab.stored(:local, "draft") else panic("there's none") }

test "in each kind of list, typing any value does what picking it does, and is one step for Undo" {
  set_time_limit(240s)
  (bench, list) = each(
    ("House", "Limit on suspicion"),
    ("House", "Gravel: step 6"),
    ("Lines", "Dog: Noise"),
    ("Lines", "Dog: First stop"),
    ("Lines", "Dog: Last stop"),
    ("Lines", "Dog: Shortest"),
    ("Lines", "Dog: Longest"),
    ("Lines", "Dog: May sound"),
  )
  tab = open_fragile_draft()
  tab.click(bench)
  before = saved_draft(tab)
  field = if list.has(':') { "[aria-label='{list}']" } else { ".part > label > select" }
  options = tab.texts(css("{field} option:not(:checked)"))
  expect options.size >= 2
  for option in options {
    tab.type(list, option)
    picked = saved_draft(tab)
    tab.click("Undo")

    // What comes after a colon or a comma only describes an event.
    type_in_list(tab, list, option.cut(':').0.cut(',').0)
    expect (option, saved_draft(tab)) == (option, picked)
    tab.click("Undo")
    expect (option, saved_draft(tab)) == (option, before)
  }
}
