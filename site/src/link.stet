// A tune in a link, after the "#", as in "home/oogooz-xoxo-ooxooo-xooox".
import ./house { Tune }
import ./notation
import ./venue { Venue }

pub fn write(venue: Venue, tune: Tune) -> Text { "{venue.name()}/{notation.write(tune)}" }

pub fn parse(fragment: Str) -> (Venue, Tune)? {
  // A link can't bring a tune from free play, or from another house, into a puzzle.
  claim if result is some((place, tune)) { place.house().accepts(tune) }

  (name, letters) = fragment.cut('/')
  venue = try Venue.from_name(name)
  (venue, try notation.parse(venue.house(), try letters))
}

// A link opens the very tune that was shared, in the same house and mode.
pub proof fn reads_back(venue: Venue, tune: Tune) {
  require venue.house().accepts(tune)
  claim parse(write(venue, tune)) == some((venue, tune))
}
