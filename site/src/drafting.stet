// Starting the draft, and opening it as a house.
import widgets/toasts
import ./announcer
import ./blueprint { Blueprint }
import ./borrowing
import ./built { Built }
import ./desk
import ./draft { Draft }
import ./drags
import ./lodging { Lodging }
import ./moving
import ./saves
import ./venue { Venue }

// The house that Build a house copies. From inside the draft, it starts again from the level.
pub live original = desk.lodging else Lodging.stock(desk.level)

// That house as a puzzle, with your puzzle tune there.
pub fn copy_of_original() -> Draft {
  blueprint = Blueprint { title: @original.title(), level: desk.level, house: @original.house() }
  Draft.checked(blueprint, borrowing.puzzle_tune(Venue { lodging: @original }))
    else panic("a house breaks the builder's limits")
}

pub fn start(first: Draft) {
  saves.set_draft(first)
  moving.enter_draft(first)
}

pub fn resume() {
  if not desk.is_drafting and saves.draft is some(latest) { moving.enter_draft(latest) }
}

pub fn open_house() {
  drags.cancel_all()
  built = Built.opened(desk.present_draft() else return) else {
    why = announcer.snags(desk.house, desk.beats).join(" ")
    return toasts.show("It can't open yet. {why}", kind: :warning, duration: 8s)
  }

  (venue, yours) = (Venue { lodging: :built(built) }, built.draft.tune)

  // If the house can't be saved, you're a visitor there, and the draft stays.
  kept = borrowing.save_as_yours(venue, yours) else return borrowing.borrow(venue, yours)
  desk.lay_out(:own(venue), yours)
  desk.let_undo_restore(kept.replaced)
  saves.forget_draft()
  toasts.show("{desk.title} is open. Share can send it as a puzzle.", kind: :success)
}
