// A house that can be ridden, and so be in the picker: a Level or a Built, but never a Draft.
import ./built { Built }
import ./house { House, Tune }
import ./level { Level, answer, house_of, opening, story, wary_answer }
import ./packing
import ./ride { reaches_bed }
import ./search

pub type Lodging = stock(Level) | built(Built)

pub const built_prefix = "built."

// This ends the name, since packed text could itself end in "-free".
const built_suffix = ".house"

// A built house's name has the whole house in it. So a link needs nothing else, and two houses
// share their tunes and stamps only if they're identical.
pub fn Lodging.name(self) -> Text {
  match self {
    :stock(level) => level.name
    :built(built) => "{built_prefix}{packing.pack(built.draft)}{built_suffix}"
  }
}

pub fn Lodging.from_name(name: Str) -> Lodging? {
  rest = name.strip_prefix(built_prefix) else return :stock(try Level.from_name(name))
  :built(try Built.opened(try packing.unpack(try rest.strip_suffix(built_suffix))))
}

pub proof fn reads_back(lodging: Lodging) {
  claim Lodging.from_name(lodging.name()) == some(lodging)
}

pub proof fn has_own_name(one: Lodging, other: Lodging) {
  claim if one.name() == other.name() {
    Lodging.from_name(one.name()) == some(one) and one == other
  }

  reads_back(one)
}

// Whose drawing and pace it has.
pub fn Lodging.level(self) -> Level {
  match self {
    :stock(level) => level
    :built(built) => built.draft.blueprint.level
  }
}

pub fn Lodging.title(self) -> Text {
  match self {
    :stock(level) => level.title
    :built(built) => built.draft.blueprint.title
  }
}

pub fn Lodging.story(self) -> Text {
  match self {
    :stock(level) => story(level)
    :built(built) =>
      "Calling at {built.draft.blueprint.house.stops.map(stop => stop.name).join(", ")} and Bed."
  }
}

pub fn Lodging.house(self) -> House {
  match self {
    :stock(level) => house_of(level)
    :built(built) => built.draft.blueprint.house
  }
}

pub fn Lodging.cheek(self) -> Int {
  match self {
    :stock(level) => level.cheek
    :built(built) => built.cheek()
  }
}

pub fn Lodging.opening(self) -> Tune {
  match self {
    :stock(level) => opening(level)
    :built(built) => built.blank()
  }
}

pub fn Lodging.answer(self) -> Tune {
  // Every house that can be ridden has a rhythm that reaches Bed, and Teddy knows it.
  claim @house().accepts(result) and reaches_bed(@house(), result)

  match self {
    :stock(level) => answer(level)
    :built(built) => built.draft.tune
  }
}

// A house can be built so that nothing gets past a wary grown-up, and then there's no such answer.
// Where Teddy finds none of his own, he learns yours if it's good enough.
pub fn Lodging.wary_answer(self, yours: Tune) -> Tune? {
  require @house().accepts(yours)

  spec harder = @house().wary()
  claim if result is some(known) { harder.accepts(known) and reaches_bed(harder, known) }
  claim if self is :stock(_) or reaches_bed(harder, @answer()) { result is not none }
  claim if reaches_bed(harder, yours) { result is not none }

  match self {
    :stock(level) => wary_answer(level)
    :built(_) => answer_for(@house().wary(), @answer(), yours)
  }
}

// The search isn't proved, so whatever it finds is checked.
fn answer_for(house: House, usual: Tune, yours: Tune) -> Tune? {
  if reaches_bed(house, usual) { return usual }
  found = search.find(house, usual) else {
    return if reaches_bed(house, yours) { yours } else { none }
  }

  if not (house.accepts(found) and reaches_bed(house, found)) {
    panic("the search found a bad tune")
  }

  found
}
