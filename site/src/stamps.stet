// The three stamps on a house's travelcard.
import ./lodging { Lodging }
import ./wallet

pub view Stamps(lodging: Lodging, is_small: Bool = false) {
  <ul class="stamps" class.small={is_small} aria-label="Stamps for {lodging.title()}">
    for stamp in wallet.card_for(lodging).stamps(lodging) {
      <li class="stamp" class.earned={stamp.is_earned}>
        <b>{stamp.name}</b>
        <small>
          {if is_small { stamp.goal } else { stamp.progress }}
        </small>
        <span class="sr-only">
          if stamp.is_earned { "earned" } else { "not earned" }
        </span>
      </li>
    }
  </ul>
}
