import ./samples { each_level }

test "no house is solved before you've touched it" {
  level = each_level()
  expect ride_asleep(level, opening(level)).ending is some(:caught(_))
}

table cheeky_text(level: Level) -> Str {
  :home    => "gzgo-xoxo-xoxo-ooo"
  :cousins => "gggoggzz-xxoo-oxoxo-oxx-ooxox"
  :gran    => "ogzgogzg-oxx-ooxox-oxox-oooxoxo"
  :boat    => "ogozggzgg-ooxoo-oxx-xxxo-xoooo"
  :flat    => "gzgzgoog-xoxx-xoo-ooxoxooxoo-xooxo"
  :hotel   => "gzgzgzgogo-ooxoxoo-xoooxo-oox-xoxoxo"
}

test "every house's stamp for cheek can be earned" {
  level = each_level()
  tune = notation.parse(house_of(level), cheeky_text(level)) else panic("the house refuses it")
  ride = ride_asleep(level, tune)
  expect ride.ending == :in_bed and ride.giggles_hidden() >= level.cheek
}

test "every house has three sights, with two steps to spare on each side for opening an eye" {
  level = each_level()
  house = house_of(level)
  var ride = Ride(house, answer(level))
  for step in 0..=house.steps() {
    nearby = List.filled_by(5, index => step + index - 2).filter(near => 0 <= near < house.steps())
    ride.advance(nearby.any(near => house.event_at(near) is some(:sight(_))))
  }

  expect ride.ending == :in_bed and ride.sights.size == 3 and Set.of(ride.sights).size == 3
}

// The map finds a noise's lane by its sound.
test "your line comes first and runs all the way, and no two lines share a sound" {
  house = house_of(each_level())
  expect house.lines[0].is_yours()
  expect house.lines[0].serves(0) and house.lines[0].serves(house.stops.size - 1)
  expect Set.of(house.lines.map(line => line.sound)).size == house.lines.size
}

test "Teddy has another answer for a wary grown-up just where his usual one would be caught" {
  level = each_level()
  harder = house_of(level).wary()
  expect ride.asleep(harder, wary_answer(level)).ending == :in_bed
  expect (wary_answer(level) == answer(level)) == ride.reaches_bed(harder, answer(level))
}
