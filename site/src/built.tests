import ./draft { Change }
import ./notation
import ./samples { home_blank, home_with }

fn opens(changes: [Change]) -> Bool { Built.opened(home_with(changes)) is not none }

test "a house opens with just three sights, all different" {
  expect opens([]) and opens([:event(0, 5, none), :event(5, 7, :sight(:ghost))])
  expect not opens([:event(0, 5, :glance)])
  expect not opens([:event(0, 0, :sight(:ghost))])
  expect not opens([:event(0, 0, :sight(:snail))])
  expect not opens([:event(0, 5, :sight(:rocket))])
  expect not opens([:event(0, 5, :sight(:biscuits))])
  expect not opens([:event(2, 4, :sight(:rocket))])
}

test "a house opens only if its tune reaches Bed" {
  expect not opens([:patience(11)]) and not opens([:tickle(1, true)])
  expect opens([:tickle(1, true), :event(1, 6, :noise(:bell))])
}

test "Cheeky asks for the answer's giggles, and a puzzle starts silent and short" {
  opened = Built.opened(home_with([])) else panic("it won't open")
  expect opened.cheek() == 8 and notation.write(opened.blank()) == home_blank
}
