const hill = Track(0.0, 100.0, [:stop(:east), :link(:northeast, 100.0), :stop(:north)])

test "steps are evenly spaced along their stop, and links have none" {
  expect hill.place_of(0).point() == "27.0 100.0"
  expect hill.place_of(7).point() == "209.0 100.0"
  expect hill.place_of(8).point() == "306.7 2.3"
}

test "a lane on the outside of a bend goes the long way round" {
  expect hill.path(0, 1, 20.0).starts_with("M 0.0 120.0 L 211.0 120.0 Q 244.3 120.0 ")
}

test "a name on westbound track is the right way up" {
  expect Place { x: 1.0, y: 2.0, heading: :west }.readable() == "translate(1.0 2.0) rotate(0)"
}
