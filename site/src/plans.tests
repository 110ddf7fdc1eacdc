import ./level { house_of }
import ./samples { each_level }

test "every step of every house is on its map, with room for the lanes" {
  level = each_level()
  house = house_of(level)
  plan = plan_of(level)
  expect plan.track.stop_count() == house.stops.size
  for step in 0..house.steps() {
    place = plan.track.place_of(step)
    expect 90.0 < place.x < width - 90.0 and 90.0 < place.y < height - 90.0
  }
}
