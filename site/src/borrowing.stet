// What can be done with a tune from a link, and with its house if that isn't yours either.
import ./aside
import ./desk
import ./house { Tune }
import ./moving
import ./saves
import ./shelf
import ./venue { Venue }

// A visitor has followed a link to a house that isn't in their picker.
pub live is_visiting = desk.whereabouts is :borrowed(venue) and not shelf.has(venue.lodging)

pub fn borrow(venue: Venue, sent: Tune) { desk.lay_out(:borrowed(venue), sent) }

pub fn keep() {
  venue = desk.venue else return
  kept = save_as_yours(venue, desk.settled) else return
  desk.stop_borrowing()
  desk.let_undo_restore(kept.replaced)
}

pub fn give_back() {
  if @is_visiting { return moving.enter_last() }
  venue = desk.venue else return
  aside.when_turned_down(venue, desk.settled)
  moving.enter_venue(venue)
}

// If the house was already yours, this has the tune that you had there.
pub data Kept { replaced: Tune? }

// Returns none, and saves nothing, if the browser won't save the house.
pub fn save_as_yours(venue: Venue, yours: Tune) -> Kept? {
  was_yours = shelf.has(venue.lodging)
  if not shelf.add(venue.lodging) { return none }
  aside.when_kept(venue)
  kept = Kept { replaced: if was_yours { saves.tune_in(venue) } else { none } }
  saves.set_last_entered(:own(venue))
  saves.set_tune(venue, yours)
  kept
}

// Your tune in this puzzle. A visitor has none saved, so theirs is on the map or set aside.
pub fn puzzle_tune(puzzle: Venue) -> Tune {
  if not @is_visiting { return saves.tune_in(puzzle) }
  if desk.is_free { aside.tune_in(puzzle) else puzzle.opening() } else { desk.settled }
}
