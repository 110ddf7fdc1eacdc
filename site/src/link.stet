// A tune in a link, after the "#", as in "home/oogooz-xoxo-ooxooo-xooox". A built house's link goes
// on with a checksum, or one wrong letter could open another house.
import crc
import ./house { Tune }
import ./lodging { Lodging }
import ./notation
import ./venue { Venue }

fn checksum(name: Str, letters: Str) -> Text { "{crc.crc32(crc.crc32(0, name), letters)}" }

pub fn sealed(name: Str, letters: Str) -> Text { "{name}/{letters}/{checksum(name, letters)}" }

pub fn write(venue: Venue, tune: Tune) -> Text {
  (name, letters) = (venue.name(), notation.write(tune))
  if venue.lodging is :built(_) { sealed(name, letters) } else { "{name}/{letters}" }
}

pub fn puzzle(sent: Lodging) -> Text { write(Venue { lodging: sent }, sent.opening()) }

pub fn parse(fragment: Str) -> (Venue, Tune)? {
  // A link can't bring a tune from free play, or from another house, into a puzzle.
  claim if result is some((place, tune)) { place.house().accepts(tune) }

  (name, rest) = fragment.cut('/')
  (letters, seal) = (try rest).cut('/')
  venue = try Venue.from_name(name)
  is_intact = if venue.lodging is :built(_) {
    seal == checksum(name, letters)
  } else {
    seal is none
  }

  if not is_intact { return none }
  (venue, try notation.parse(venue.house(), letters))
}

// A link opens the very tune that was shared, in the same house and mode.
pub proof fn reads_back(venue: Venue, tune: Tune) {
  require venue.house().accepts(tune)
  claim parse(write(venue, tune)) == some((venue, tune))
}
