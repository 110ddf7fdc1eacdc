// Keeps each house's travelcard, and shows its stamps.
import storage
import ./built { Built }
import ./lodging { Lodging }
import ./ride { Ride }
import ./shelf
import ./travelcard { Travelcard }

live saved = storage.slot("travelcards", Map<Text, Travelcard>())

// What's earned in a house that hasn't been kept stays in this tab.
live visiting = storage.slot("visitor-travelcards", Map<Text, Travelcard>(), area: :session)

// What was earned that way in houses that have since been kept.
var handed_over = Map<Text, Travelcard>()

// Whatever is shown on one of your own houses is saved, so it doesn't go when the tab does.
tested claim every kept in shelf.all { card_for(kept) == saved_card(kept) }

fn saved_card(played: Lodging) -> Travelcard { @saved.value.get(played.name()) else Travelcard {} }

pub fn card_for(played: Lodging) -> Travelcard {
  var card = saved_card(played)
  if @visiting.value.get(played.name()) is some(earned) { card.merge(earned) }
  card
}

pub fn record(played: Lodging, trip: Ride) {
  name = played.name()
  if shelf.has(played) {
    @saved.change(it => it.get_or_insert(name, Travelcard {}).record(trip))
  } else {
    @visiting.change(it => it.get_or_insert(name, Travelcard {}).record(trip))
  }
}

// Whichever tab keeps a house, each of its visitors saves what they earned there. They all do so at
// once, and storage has no lock, so each adds theirs again if another's save has left it out.
task save_visitors_stamps {
  restart on shelf.all, @saved.value

  if @visiting.value.is_empty() and @handed_over.is_empty() { return }

  // A tab may hear that a deleted house's stamps have gone before it hears that the house has.
  shelf.read_again()
  names = shelf.all.map(kept => kept.name())
  @handed_over.retain((name, _) => names.has(name))
  for name, earned in @visiting.value {
    if names.has(name) {
      @handed_over.get_or_insert(name, Travelcard {}).merge(earned)
    }
  }

  if @handed_over.is_empty() { return }
  cards = copy @handed_over
  @saved.change(it => {
    for name, earned in cards { it.get_or_insert(name, Travelcard {}).merge(earned) }
  })

  if not @saved.has_failed {
    @visiting.change(it => it.retain((name, _) => not cards.has(name)))
  }
}

pub fn forget(deleted: Built) {
  name = Lodging.built(deleted).name()
  @saved.change(it => it.retain((other, _) => other != name))
  @visiting.change(it => it.retain((other, _) => other != name))
}

pub view Stamps(played: Lodging, is_small: Bool = false) {
  <ul class="stamps" class.small={is_small} aria-label="Stamps for {played.title()}">
    for stamp in card_for(played).stamps(played) {
      <li class="stamp" class.earned={stamp.is_earned}>
        <b>{stamp.name}</b>
        <small>
          {if is_small { stamp.goal } else { stamp.progress }}
        </small>
        <span class="sr-only">
          if stamp.is_earned { "earned" } else { "not earned" }
        </span>
      </li>
    }
  </ul>
}
