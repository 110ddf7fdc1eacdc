// The travelcards of your own houses, which are saved.
import storage
import ./lodging { Lodging }
import ./ride { Ride }
import ./shelf
import ./travelcard { Cards, Travelcard, merge_cards }
import ./visitor_cards

live slot = storage.slot("travelcards", Cards())
pub live saved = @slot.value

// Whatever is shown on one of your own houses is saved, so it doesn't go when the tab does.
tested claim every lodging in shelf.all { card_for(lodging) == saved_card(lodging) }

fn saved_card(lodging: Lodging) -> Travelcard { @saved.get(lodging.name()) else Travelcard {} }

pub fn card_for(lodging: Lodging) -> Travelcard {
  var card = saved_card(lodging)
  if visitor_cards.card_for(lodging) is some(earned) { card.merge(earned) }
  card
}

pub fn record(lodging: Lodging, trip: Ride) {
  if not shelf.has(lodging) { return visitor_cards.record(lodging, trip) }
  name = lodging.name()
  @slot.change(it => it.get_or_insert(name, Travelcard {}).record(trip))
}

// Returns false if they couldn't be saved.
pub fn add(earned: Cards) -> Bool {
  @slot.change(it => merge_cards(edit it, earned))
  not @slot.has_failed
}

pub fn forget(deleted: Lodging) {
  name = deleted.name()
  @slot.change(it => it.retain((other, _) => other != name))
  visitor_cards.forget(deleted)
}
