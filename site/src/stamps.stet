// Keeps each house's travelcard, and shows its stamps.
import storage
import ./lodging { Lodging }
import ./ride { Ride }
import ./travelcard { Travelcard }

live saved = storage.slot("travelcards", Map<Text, Travelcard>())

pub fn card_for(played: Lodging) -> Travelcard {
  @saved.value.get(played.name()) else Travelcard {}
}

pub fn record(played: Lodging, trip: Ride) {
  name = played.name()
  @saved.change(it => it.get_or_insert(name, Travelcard {}).record(trip))
}

pub view Stamps(played: Lodging, is_small: Bool = false) {
  <ul class="stamps" class.small={is_small} aria-label="Stamps for {played.title()}">
    for stamp in card_for(played).stamps(played) {
      <li class="stamp" class.earned={stamp.is_earned}>
        <b>{stamp.name}</b>
        <small>
          {if is_small { stamp.goal } else { stamp.progress }}
        </small>
        <span class="sr-only">
          if stamp.is_earned { "earned" } else { "not earned" }
        </span>
      </li>
    }
  </ul>
}
