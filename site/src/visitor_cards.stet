// What's earned in a house that isn't yours. It stays in this tab until any tab keeps the house,
// and is then handed over to the wallet.
import storage
import ./lodging { Lodging }
import ./ride { Ride }
import ./shelf
import ./travelcard { Cards, Travelcard, merge_cards }
import ./wallet

live waiting = storage.slot("visitor-travelcards", Cards(), area: :session)

// All of a house's visitors hand over at once, and storage has no lock. So each remembers what it
// has handed over, and adds that again if another's save has left it out.
var handed_over = Cards()

pub fn card_for(lodging: Lodging) -> Travelcard? { @waiting.value.get(lodging.name()) }

pub fn record(lodging: Lodging, trip: Ride) {
  name = lodging.name()
  @waiting.change(it => it.get_or_insert(name, Travelcard {}).record(trip))
}

pub fn forget(deleted: Lodging) {
  name = deleted.name()
  @waiting.change(it => it.retain((other, _) => other != name))
}

task hand_over {
  restart on shelf.all, wallet.saved

  if @waiting.value.is_empty() and @handed_over.is_empty() { return }

  // A tab may hear that a deleted house's stamps have gone before it hears that the house has.
  shelf.read_again()
  yours = shelf.all.map(lodging => lodging.name())
  merge_cards(edit @handed_over, @waiting.value)
  @handed_over.retain((name, _) => yours.has(name))
  if not @handed_over.is_empty() and wallet.add(@handed_over) {
    @waiting.change(it => it.retain((name, _) => not yours.has(name)))
  }
}
