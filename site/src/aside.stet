// The tunes that Free play has taken off the map. The address has room for only one unsaved tune,
// so these wait in this tab, one for each built house and mode.
//
// Everything that sets one aside, brings it back, saves it or forgets it is a `when_` function
// here. Other files only say what has happened.
import storage
import ./house { Tune }
import ./link
import ./lodging { Lodging }
import ./saves
import ./venue { Venue }

// Each line is a link.
live links = storage.slot("visitor-tune", "", area: :session)

// Free play is being switched, and this tune is leaving the map. Returns the one that comes back.
pub fn when_switched(from: Venue, left: Tune, is_borrowed: Bool, is_edited: Bool) -> Tune? {
  // An untouched opening is nobody's work, so it doesn't take the place of one left earlier.
  is_opening = left == from.opening()
  if from.lodging is :built(_) and (is_edited or not is_opening) {
    set(from, if is_borrowed and not is_opening { copy left } else { none })
  }

  tune_in(from.other_mode())
}

// Keep it saves the other mode's tune too. But Undo couldn't bring back one that was replaced
// there, so if you've worked on one, this one waits until it's kept in its own mode.
pub fn when_kept(venue: Venue) {
  other = venue.other_mode()
  if tune_in(other) is some(waiting) and saves.tune_in(other) == other.opening() {
    saves.set_tune(other, waiting)
  }
}

// A tune that's saved is newer. But keeping a house from a fresh link saves only its opening, and
// that doesn't cost you the tune that you'd set aside there.
pub fn when_saved(venue: Venue, yours: Tune) {
  if yours != venue.opening() { set(venue, none) }
}

// Free play shouldn't bring back a tune that you've left by Back to mine.
pub fn when_turned_down(venue: Venue, unwanted: Tune) {
  if tune_in(venue) == unwanted { set(venue, none) }
}

pub fn when_deleted(lodging: Lodging) {
  for venue in Venue.both_modes(lodging) { set(venue, none) }
}

pub fn tune_in(venue: Venue) -> Tune? {
  name = venue.name()
  link.parse(try @links.value.lines().first_where(each => is_link_to(name, each)))?.1
}

fn set(venue: Venue, waiting: Tune?) {
  name = venue.name()
  var kept = @links.value.lines().filter(each => not is_link_to(name, each)).map(each => "{each}")
  if waiting is some(tune) { kept.push(link.write(venue, tune)) }
  text = kept.join("\n")
  if text != @links.value { @links.set(text) }
}

fn is_link_to(venue_name: Str, fragment: Str) -> Bool { fragment.cut('/').0 == venue_name }
