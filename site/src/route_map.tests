import test_tabs { BrowserTab, css, open_tab }
import ./acting { open_in_full_swing }
import ./level { house_of }
import ./line { Line }
import ./listening { Ear, last_notes }
import ./reading { steps_with, tune_on }
import ./samples { each_level, each_lodging, home_opening }
import ./speaker { Speaker }
import ./venue { Venue }

with test_tabs, Speaker = Ear {}

// Home opens with a giggle every 6 steps, a footstep every 4, a bark every 5 and two jingles in 5.
test "the map shows each noise on its step, and only at the stops that its line serves" {
  tab = open_tab("/")
  expect tab.texts(css(".stop"))
    == ["Gravel", "Doormat", "Coat Hooks", "Third Stair", "Landing", "Toy Box"]
  expect steps_with(tab, ".noise.sound-footsteps") == [2, 6, 10, 14, 18, 22, 26, 30]
  expect steps_with(tab, ".noise.sound-dog") == [17, 22, 27, 32, 37, 42, 47]
  expect steps_with(tab, ".noise.sound-keys") == [0, 4, 5, 9, 10, 14, 15, 19, 20]
  expect steps_with(tab, ".noise.sound-creak") == [26]
  expect steps_with(tab, ".glance") == [13, 35]
  expect steps_with(tab, ".sight") == [5, 20, 43]
}

test "a hidden giggle is an interchange, and the others are marked as heard" {
  tab = open_tab("/")
  expect tab.texts(css(".map .giggle")) == ["1", "2", "2", "2", "2", "2", "2", "2"]
  expect steps_with(tab, ".interchange") == [2, 14, 20, 26, 32]
  expect steps_with(tab, ".giggle.heard") == [8, 38, 44]
  expect steps_with(tab, ".doubt") == [11]

  // The interchange at step 32 reaches the dog's lane.
  expect tab.attribute(css("[data-step='32'] .interchange"), "d") == "M 0 0 V 23"
  expect tab.attribute(css("[data-step='32'] .noise.sound-dog"), "cy") == "23"
}

test "a station can be tapped on the route too, and is heard as it's switched on" {
  tab = open_tab("/")
  tab.click(css("[data-step='38'] .reach.sound-dog"))
  expect tune_on(tab) == "oogooo-ooxo-ooxxo-xooox"
  expect last_notes().map(note => note.sound) == [:dog]
  tab.click(css("[data-step='18'] .reach.sound-dog"))
  expect tune_on(tab) == home_opening
  expect Speaker.play.calls.size == 1
}

// At the Cousins', step 12 is at x = 437. The washing machine runs at y = 673, and the dog at 692.
test "a tap on the edge of a big dot switches it off, and leaves the next lane alone" {
  tab = open_tab("/#cousins-free/ooo-ooo-xoo-ooo-ooo")
  tab.point_at(css(".map"), 437.0, 681.0)
  tab.pointer_down()
  tab.pointer_up()
  expect tune_on(tab) == "ooo-ooo-ooo-ooo-ooo"
}

test "pointing at a station lights up each of its laps" {
  tab = open_tab("/")
  tab.hover("Keys 2, silent")
  expect steps_with(tab, ".pointed.sound-keys") == [1, 6, 11, 16, 21]
  tab.hover("Rehearse")
  expect tab.count(css(".pointed")) == 0
}

test "the keyboard's focus lights up a station's laps too" {
  tab = open_tab("/")
  tab.press_in("Keys 1, sounding", "right")
  expect steps_with(tab, ".pointed.sound-keys") == [1, 6, 11, 16, 21]
  tab.focus("Rehearse")
  expect tab.count(css(".pointed")) == 0
}

test "on every line, the focus lights just what the pointer does" {
  set_time_limit(120s)
  tab = open_tab("/")
  for index in 0..tab.count(css(".loop")) {
    station = css("#station-{index}-{index}")
    tab.hover(station)
    pointed = steps_with(tab, ".pointed")
    tab.hover("Rehearse")
    tab.focus(station)
    expect not pointed.is_empty() and steps_with(tab, ".pointed") == pointed
  }
}

// Home's track starts at x = 70. A stop is 236 long, and its first step is 27 along it.
test "the steps, the rails and the train are drawn in their places" {
  tab = open_tab("/")
  doormat = "translate(333.0 650.0) rotate(0)"
  expect tab.attribute(css("[data-step='8'] > g:first-child"), "transform") == doormat
  expect tab.attribute(css(".map .train > g:first-child"), "transform") == doormat
  expect tab.attribute(css(".map .rail.sound-dog"), "d")?.starts_with("M 542.0 673.0 ") == true
  expect tab.attribute(css(".map .rail.sound-keys"), "d")?.ends_with(" L 778.0 608.0") == true
}

fn figure(tab: BrowserTab, selector: Str, name: Str) -> F64 {
  tab.attribute(css(selector), name)?.to_float() else panic("that isn't a number")
}

test "in every house, each line has a lane to itself, with its stations on its rail" {
  set_time_limit(120s)
  venue = Venue { lodging: each_lodging() }
  tab = open_in_full_swing(venue)
  var taken = List<(F64, F64)>()
  for line in venue.house().lines {
    own = ".sound-{line.sound.name}"
    dot = if line.is_yours() { ".giggle circle" } else { ".noise{own}" }
    step = "[data-step='{steps_with(tab, dot)[0]}']"
    lane = figure(tab, "{step} .call{own}", "cy")
    expect tab.attribute(css(".map .rail{own}"), "d")
      == plan_of(venue.lodging.level()).track.path(line.first_stop, line.last_stop, lane)

    // Its dots are wider than a rail, fit inside the carriage, and touch no other line's. A dot's
    // dark outline covers the last unit of its radius.
    radius = figure(tab, "{step} {dot}", "r") - 1.0
    expect radius > 5.0 and lane.abs() + radius < 55.0
    expect taken.all(((other, other_radius)) => (lane - other).abs() > radius + other_radius)
    taken.push((lane, radius))
  }
}

test "in every house, each hidden giggle is joined to a louder noise on its step" {
  set_time_limit(120s)
  venue = Venue { lodging: each_lodging() }
  tab = open_in_full_swing(venue)
  giggles = steps_with(tab, ".giggle")
  expect steps_with(tab, ".interchange") == giggles and tab.count(css(".map .giggle.heard")) == 0
  for step in giggles {
    here = "[data-step='{step}']"
    loudness = tab.texts(css("{here} .giggle"))[0].to_int() else panic("that isn't a number")
    path = tab.attribute(css("{here} .interchange"), "d") else panic("it has no path")
    lane = path.strip_prefix("M 0 0 V ")?.to_float() else panic("it doesn't cross the lanes")
    verge_place = plan_of(venue.lodging.level()).track.place_of(step).moved(aside: lane).upright()
    expect Sound.all.any(sound => {
      noise = ".noise.sound-{sound.name}"
      sound.loudness > loudness
        and tab.count(
          css("{here} {noise}[cy='{lane}'], {here} [transform='{verge_place}'] {noise}")
        ) == 1
    })
  }
}

test "in every house, a tap on the route reaches the station of that line and that step" {
  set_time_limit(120s)
  venue = Venue { lodging: each_lodging() }
  tab = open_in_full_swing(venue)
  tab.click("Clear")
  for line in venue.house().lines[1..] {
    here = "[data-step='{8 * line.last_stop + 3}']"
    tab.click(css("{here} .reach.sound-{line.sound.name}"))
    expect tab.count(css("{here} .noise.sound-{line.sound.name}")) == 1
    expect last_notes().map(note => note.sound) == [line.sound]
  }
}

test "every house shows its glances, sights and ticklish stops, and where a snore is overdue" {
  set_time_limit(120s)
  venue = Venue { lodging: each_lodging() }
  house = venue.house()
  tab = open_in_full_swing(venue)
  tab.click("Clear")
  steps = List.filled_by(house.steps(), step => step)
  expect steps_with(tab, ".glance") == steps.filter(step => house.event_at(step) == :glance)
  expect steps_with(tab, ".sight") == steps.filter(step => house.event_at(step) is some(:sight(_)))
  expect steps_with(tab, ".doubt") == [house.patience - 1]
  expect tab.texts(css(".stop.tickles"))
    == house.stops.filter(stop => stop.tickle == 2).map(stop => stop.name)
  expect tab.attribute(css(".gauge-doubt"), "aria-valuemax") == "{house.patience}"
}

test "the route shows a burst in advance, in place of the snore that it spoils" {
  tab = open_tab("/#home/zzzz-oooo-ooo-ooo")
  expect steps_with(tab, ".giggle.heard") == [16, 33]
  expect tab.texts(css(".map .giggle")) == ["5", "5"] and tab.count(css(".map .snore")) == 46
  expect tab.texts(css(".headline")) == ["A giggle will burst out at Coat Hooks"]
}

test "on a phone, the mark for an overdue snore doesn't hide the bark on its step" {
  tab = open_tab("/#boat/oogoooooo-oxooo-ooo-oooo-ooooo")
  tab.resize(390, 800)
  mark = tab.bounding_box(css("[data-step='11'] .doubt circle"))
  bark = tab.bounding_box(css("[data-step='11'] .noise.sound-dog"))
  (x, y) = (bark.x + bark.width / 2.0, bark.y + bark.height / 2.0)
  expect not (mark.x < x < mark.x + mark.width and mark.y < y < mark.y + mark.height)
}

test "however crowded a house is, every badge is still 20 across" {
  level = each_level()
  (drawn, house) = (plan_of(level), house_of(level))
  events = List.filled_by(house.steps(), step => event_disc(drawn, step))
  for boundary in 1..house.stops.size {
    // Each of the four noise lines either ends before this boundary, or starts after it.
    for choices in 0..16 {
      lines = List.filled_by(4, index => {
        stop = boundary - ((choices >> index) & 1)
        Line { ..house.lines[1], first_stop: stop, last_stop: stop }
      })

      ends = ends_of_lines(drawn, House { ..house, lines: house.lines[..1] + lines })
      all = events + ends.map(((_, disc)) => disc)
      for disc in all { expect 2.0 * disc.radius * disc.scale_among(all) >= 20.0 }
    }
  }
}
