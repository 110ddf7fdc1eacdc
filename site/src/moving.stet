// Changing house or mode, and deleting a house.
import ./aside
import ./borrowing
import ./built { Built }
import ./desk
import ./draft { Draft }
import ./house { Tune }
import ./lodging { Lodging }
import ./saves
import ./shelf
import ./venue { Venue, home }
import ./wallet
import ./whereabouts { Whereabouts }

// A reload comes back to wherever you last entered.
fn enter(next: Whereabouts, first: Tune) {
  desk.lay_out(next, first)
  saves.set_last_entered(next)
}

pub fn enter_venue(venue: Venue) { enter(:own(venue), saves.tune_in(venue)) }

pub fn enter_draft(draft: Draft) { enter(:draft(draft.blueprint), draft.tune) }

pub fn enter_last() {
  (last, first) = saves.last_entered()
  enter(last, first)
}

// Free play stays as it is.
pub fn open(lodging: Lodging) {
  if lodging != desk.lodging { enter_venue(Venue { lodging, is_free: desk.is_free }) }
}

pub fn toggle_free_play() {
  from = desk.venue else return
  next = from.other_mode()
  returned = aside.when_switched(from, desk.settled, desk.is_borrowed, desk.history.can_go(:back))
  if returned is some(tune) { return borrowing.borrow(next, tune) }
  if borrowing.is_visiting { borrowing.borrow(next, next.opening()) } else { enter_venue(next) }
}

pub fn delete(deleted: Built) {
  gone = Lodging.built(deleted)
  if desk.lodging == gone { enter_venue(home) }
  if saves.last_entered().0.venue()?.lodging == gone { saves.set_last_entered(:own(home)) }
  shelf.remove(deleted)
  wallet.forget(gone)
  aside.when_deleted(gone)
  saves.forget_tunes(gone)
}
