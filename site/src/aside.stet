// The address has room for one unsaved tune, so this has those that Free play has taken off the
// map: one for each built house and mode. They stay in this tab.
import storage
import ./house { Tune }
import ./link
import ./venue { Venue }

// Each line is a link.
live links = storage.slot("visitor-tune", "", area: :session)

fn is_link_to(place_name: Str, fragment: Str) -> Bool { fragment.cut('/').0 == place_name }

pub fn tune_in(place: Venue) -> Tune? {
  name = place.name()
  link.parse(try @links.value.lines().first_where(each => is_link_to(name, each)))?.1
}

// With none, this forgets the tune that was left there.
pub fn set(place: Venue, left: Tune?) {
  name = place.name()
  var kept = @links.value.lines().filter(each => not is_link_to(name, each)).map(each => "{each}")
  if left is some(tune) { kept.push(link.write(place, tune)) }
  text = kept.join("\n")
  if text != @links.value { @links.set(text) }
}
