import ./journey

test "every venue is found by its name, and opens with a tune that fits it" {
  venue = Venue { level: Level.all[each(0..Level.all.size)], is_free: each(false, true) }
  expect Venue.from_name(venue.name()) == venue
  expect venue.house().accepts(venue.opening())
}

test "in free play, a silent tune is silent all the way" {
  venue = Venue { level: :home, is_free: true }
  silent = notation.parse(venue.house(), "ooo-ooo-ooo-ooo") else panic("free play refuses it")
  for beat in journey.beats(venue.house(), silent) {
    expect beat.noises.is_empty() and beat.giggle is none and beat.doubt < venue.house().patience
  }
}
