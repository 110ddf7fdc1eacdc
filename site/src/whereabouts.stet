// Where you are, and whose tune is on the map.
import ./blueprint { Blueprint }
import ./house { House }
import ./level { Level }
import ./lodging { Lodging }
import ./venue { Venue }

pub type Whereabouts =
  // With your own tune, which is saved as you change it.
  | own(Venue)
  // With a tune from a link, which isn't saved unless it's kept. The house may not be yours either.
  | borrowed(Venue)
  | draft(Blueprint)

pub fn Whereabouts.venue(self) -> Venue? {
  match self {
    :own(venue) | :borrowed(venue) => venue
    :draft(_) => none
  }
}

pub fn Whereabouts.title(self) -> Text {
  match self {
    :own(venue) | :borrowed(venue) => venue.lodging.title()
    :draft(blueprint) => blueprint.title
  }
}

// Whose drawing and pace the map has.
pub fn Whereabouts.level(self) -> Level {
  match self {
    :own(venue) | :borrowed(venue) => venue.lodging.level()
    :draft(blueprint) => blueprint.level
  }
}

pub fn Whereabouts.house(self) -> House {
  match self {
    :own(venue) | :borrowed(venue) => venue.house()
    :draft(blueprint) => blueprint.house
  }
}

// Only a puzzle has rides, Teddy and a wary grown-up. Free play and the draft aren't puzzles.
pub fn Whereabouts.puzzle(self) -> Lodging? {
  venue = try @venue()
  if venue.is_free { none } else { venue.lodging }
}
