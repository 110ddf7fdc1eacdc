import ./level { house_of }
import ./notation
import ./samples { draft_of, each_level, home_answer, home_with }

const home_lines = house_of(:home).lines

test "each of the six can be built from" {
  level = each_level()
  expect draft_of(level).blueprint.house == house_of(level)
}

test "a change that breaks a limit is refused" {
  changes: List<Change> = [
    :title(" "),
    :name(2, "Seventeen letters"),
    :patience(10),
    :patience(14),
    :event(0, 0, :noise(:dog)),
    :line(0, Line { ..home_lines[0], last_stop: 4 }),
    :line(0, Line { ..home_lines[0], allowance: 4 }),
    :line(0, Line { ..home_lines[0], sound: :cat }),
    :line(1, Line { ..home_lines[1], sound: :dog }),
    :line(1, Line { ..home_lines[1], sound: :bell }),
    :line(1, Line { ..home_lines[1], allowance: 0 }),
    :line(1, Line { ..home_lines[1], allowance: 17 }),
    :line(1, Line { ..home_lines[1], first_stop: 4 }),
    :line(1, Line { ..home_lines[1], last_stop: 6 }),
    :remove_line(0),
  ]

  for change in changes { expect home_with([]).changed(change) is none }
}

test "the ends of every range are allowed" {
  widest = Line {
    sound: :washer,
    shortest: 3,
    longest: 16,
    allowance: 16,
    first_stop: 0,
    last_stop: 5,
  }

  narrowest = Line {
    sound: :tap,
    shortest: 16,
    longest: 16,
    allowance: 1,
    first_stop: 5,
    last_stop: 5,
  }

  draft = home_with([:patience(11), :patience(13), :line(1, widest), :line(2, narrowest)])
  expect notation.write(draft.tune) == "oogooz-xoxooooo-xooooooooooooooo-xooxx"
}

test "there are one to four noise lines, and a new one is silent and at its shortest" {
  full = home_with([:add_line])
  expect notation.write(full.tune) == "{home_answer}-ooo"
  expect full.changed(:add_line) is none
  bare = home_with([:remove_line(1), :remove_line(2)])
  expect notation.write(bare.tune) == "oogooz-xoxo" and bare.changed(:remove_line(1)) is none
}

test "a step has one event, and the order in which they're set makes no difference" {
  draft = home_with([:event(0, 7, :glance), :event(0, 5, :noise(:door)), :event(0, 1, :glance)])
  expect draft.blueprint.house.stops[0].events == [(1, :glance), (5, :noise(:door)), (7, :glance)]
  expect home_with([:event(0, 5, none), :event(0, 5, :sight(:snail))]) == home_with([])
}
