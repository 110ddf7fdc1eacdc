// Going from one of your own houses to another, and giving one up.
import ./aside
import ./built { Built }
import ./desk
import ./draft { Draft }
import ./house { Tune }
import ./lodging { Lodging }
import ./saves
import ./shelf
import ./stamps
import ./venue { Venue, home }
import ./whereabouts { Whereabouts }

// A reload comes back to wherever you last entered.
fn enter(next: Whereabouts, first: Tune) {
  desk.lay_out(next, first)
  saves.set_last_entered(next)
}

pub fn enter_venue(venue: Venue) { enter(:own(venue), saves.tune_in(venue)) }

pub fn enter_draft(draft: Draft) { enter(:draft(draft.blueprint), draft.tune) }

pub fn enter_last() {
  (last, first) = saves.last_entered()
  enter(last, first)
}

// Free play stays as it is.
pub fn open(lodging: Lodging) {
  if lodging != desk.lodging { enter_venue(Venue { lodging, is_free: desk.is_free }) }
}

pub fn delete(deleted: Built) {
  gone = Lodging.built(deleted)
  if desk.lodging == gone { enter_venue(home) }
  if saves.last_entered().0.venue()?.lodging == gone { saves.set_last_entered(:own(home)) }
  shelf.remove(deleted)
  stamps.forget(deleted)
  for each in Venue.both_modes(gone) { aside.set(each, none) }
  saves.forget_tunes(gone)
}
