import ./level { house_of }

test "every step of every house is on its map, with room for the lanes" {
  level = Level.all[each(0..Level.all.size)]
  house = house_of(level)
  plan = plan_of(level)
  expect plan.track.stop_count() == house.stops.size
  for step in 0..house.steps() {
    place = plan.track.place_of(step)
    expect 90.0 < place.x < width - 90.0 and 90.0 < place.y < height - 90.0
  }
}
