import ./journey
import ./samples { each_lodging, our_house }

test "every venue is found by its name, and opens with a tune that fits it" {
  venue = Venue { lodging: each_lodging(), is_free: each(false, true) }
  expect Venue.from_name(venue.name()) == venue
  expect venue.house().accepts(venue.opening())
}

test "in free play, a silent tune is silent all the way" {
  venue = Venue { lodging: :stock(:home), is_free: true }
  silent = notation.parse(venue.house(), "ooo-ooo-ooo-ooo") else panic("free play refuses it")
  for beat in journey.beats(venue.house(), silent) {
    expect beat.noises.is_empty() and beat.giggle is none and beat.doubt < venue.house().patience
  }
}

test "a built house with fewer lines has a groove too" {
  smaller = our_house([:event(1, 6, :noise(:bell)), :remove_line(3)])
  groovy = Venue { lodging: smaller, is_free: true }.opening()
  expect notation.write(groovy) == "ooogooozoogo-xoooxoox-ooxoooxooo"
}
