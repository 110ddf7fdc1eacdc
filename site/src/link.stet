// A tune in a link, after the "#", as in "home/oogooz-xoxo-ooxooo-xooox". A built house's link goes
// on with a checksum, or one wrong letter could open another house.
import crc
import ./house { Tune }
import ./lodging { Lodging }
import ./notation
import ./venue { Venue, name_reads_back }

fn checksum(name: Str, letters: Str) -> Text { "{crc.crc32(crc.crc32(0, name), letters)}" }

pub fn sealed(name: Str, letters: Str) -> Text { "{name}/{letters}/{checksum(name, letters)}" }

pub fn write(venue: Venue, tune: Tune) -> Text {
  (name, letters) = (venue.name(), notation.write(tune))
  if venue.lodging is :built(_) { sealed(name, letters) } else { "{name}/{letters}" }
}

pub fn puzzle(lodging: Lodging) -> Text { write(Venue { lodging }, lodging.opening()) }

pub fn parse(fragment: Str) -> (Venue, Tune)? {
  // A link can't bring a tune from free play, or from another house, into a puzzle.
  claim if result is some((opened, tune)) { opened.house().accepts(tune) }

  venue = try Venue.from_name(fragment.cut('/').0)
  letters = try unsealed(fragment, venue.lodging is :built(_))
  (venue, try notation.parse(venue.house(), letters))
}

// The tune's letters, if the link has the checksum that it should.
fn unsealed(fragment: Str, is_sealed: Bool) -> Text? {
  (name, rest) = fragment.cut('/')
  if not is_sealed { return "{try rest}" }
  (letters, seal) = (try rest).cut('/')
  if try seal == checksum(name, letters) { "{letters}" } else { none }
}

proof fn seal_opens(name: Str, letters: Str) {
  require not name.has('/') and not letters.has('/')
  claim sealed(name, letters).cut('/').0 == name
  claim unsealed(sealed(name, letters), true) is some(found) and found == letters
}

// A link opens the very tune that was shared, in the same house and mode.
pub proof fn reads_back(venue: Venue, tune: Tune) {
  require venue.house().accepts(tune)
  claim parse(write(venue, tune)) == some((venue, tune))

  name_reads_back(venue)
  spec name = venue.name()
  spec letters = notation.write(tune)
  seal_opens(name, letters)
}
