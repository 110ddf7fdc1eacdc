// Your tunes, your draft and where you last went, as the browser keeps them for all its tabs.
import json { Json }
import storage
import ./aside
import ./draft { Draft }
import ./house { Tune }
import ./lodging { Lodging }
import ./notation
import ./packing
import ./shelf
import ./venue { Venue, home }
import ./whereabouts { Whereabouts }

// Each venue's name, and its tune in notation.
pub data Tunebook { pages: Map<Text, Text> = Map() }
pub Tunebook is Json

// This is saved in place of a venue's name while you're in the draft.
const draft_name = "draft"

live entered = storage.slot("house", "")
live packed_draft = storage.slot("draft", "")
live tunebook = storage.slot("tunes", Tunebook {})

pub live tunes = @tunebook.value
pub live draft = packing.unpack(@packed_draft.value)

pub fn tune_in(venue: Venue) -> Tune {
  text = @tunes.pages.get(venue.name()) else ""
  notation.parse(venue.house(), text) else venue.opening()
}

pub fn set_tune(venue: Venue, yours: Tune) {
  (name, text) = (venue.name(), notation.write(yours))
  @tunebook.change(it => it.pages[name] = text)
  aside.when_saved(venue, yours)
}

pub fn forget_tunes(deleted: Lodging) {
  names = Venue.both_modes(deleted).map(venue => venue.name())
  @tunebook.change(it => it.pages.retain((name, _) => not names.has(name)))
}

pub fn set_draft(latest: Draft) { @packed_draft.set(packing.pack(latest)) }

pub fn forget_draft() { @packed_draft.set("") }

// Where any tab last went, other than by a link, and the tune that's saved there.
pub fn last_entered() -> (Whereabouts, Tune) {
  if @entered.value == draft_name and @draft is some(last) {
    return (:draft(last.blueprint), last.tune)
  }

  named = Venue.from_name(@entered.value) else home
  venue = if shelf.has(named.lodging) { named } else { home }
  (:own(venue), tune_in(venue))
}

pub fn set_last_entered(here: Whereabouts) { @entered.set(here.venue()?.name() else draft_name) }

pub fn read_again() {
  @entered.read_again()
  @packed_draft.read_again()
  @tunebook.read_again()
}
