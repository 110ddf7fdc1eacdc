// A house that can be ridden: one of the six, or one that someone has built.
import ./built { Built }
import ./house { House, Tune }
import ./level { Level, house_of }
import ./packing
import ./ride { reaches_bed }
import ./search

pub type Lodging = stock(Level) | built(Built)

pub const built_prefix = "built."

// This ends the name, since packed text could itself end in "-free".
const built_suffix = ".house"

// A built house's name has the whole house in it. So a link needs nothing else, and two houses
// share their tunes and stamps only if they're identical.
pub fn Lodging.name(self) -> Text {
  match self {
    :stock(chosen) => chosen.name
    :built(made) => "{built_prefix}{packing.pack(made.draft)}{built_suffix}"
  }
}

pub fn Lodging.from_name(name: Str) -> Lodging? {
  rest = name.strip_prefix(built_prefix) else return :stock(try Level.from_name(name))
  :built(try Built.opened(try packing.unpack(try rest.strip_suffix(built_suffix))))
}

pub proof fn reads_back(named: Lodging) { claim Lodging.from_name(named.name()) == some(named) }

pub proof fn has_own_name(one: Lodging, other: Lodging) {
  claim if one.name() == other.name() {
    Lodging.from_name(one.name()) == some(one) and one == other
  }

  reads_back(one)
}

// Whose drawing and pace it has.
pub fn Lodging.level(self) -> Level {
  match self {
    :stock(chosen) => chosen
    :built(made) => made.draft.blueprint.level
  }
}

pub fn Lodging.title(self) -> Text {
  match self {
    :stock(chosen) => chosen.title
    :built(made) => made.draft.blueprint.title
  }
}

pub fn Lodging.story(self) -> Text {
  match self {
    :stock(chosen) => level.story(chosen)
    :built(made) =>
      "Calling at {made.draft.blueprint.house.stops.map(stop => stop.name).join(", ")} and Bed."
  }
}

pub fn Lodging.house(self) -> House {
  match self {
    :stock(chosen) => house_of(chosen)
    :built(made) => made.draft.blueprint.house
  }
}

pub fn Lodging.cheek(self) -> Int {
  match self {
    :stock(chosen) => chosen.cheek
    :built(made) => made.cheek()
  }
}

pub fn Lodging.opening(self) -> Tune {
  match self {
    :stock(chosen) => level.opening(chosen)
    :built(made) => made.blank()
  }
}

pub fn Lodging.answer(self) -> Tune {
  // Every house that can be ridden has a rhythm that reaches Bed, and Teddy knows it.
  claim @house().accepts(result) and reaches_bed(@house(), result)

  match self {
    :stock(chosen) => level.answer(chosen)
    :built(made) => made.draft.tune
  }
}

// A house can be built so that nothing gets past a wary grown-up, and then there's no such answer.
// Where Teddy finds none of his own, he learns yours if it's good enough.
pub fn Lodging.wary_answer(self, yours: Tune) -> Tune? {
  require @house().accepts(yours)

  spec harder = @house().wary()
  claim if result is some(known) { harder.accepts(known) and reaches_bed(harder, known) }
  claim if self is :stock(_) or reaches_bed(harder, @answer()) { result is not none }
  claim if reaches_bed(harder, yours) { result is not none }

  match self {
    :stock(chosen) => level.wary_answer(chosen)
    :built(_) => answer_for(@house().wary(), @answer(), yours)
  }
}

// The search isn't proved, so whatever it finds is checked.
fn answer_for(shown: House, usual: Tune, yours: Tune) -> Tune? {
  if reaches_bed(shown, usual) { return usual }
  found = search.find(shown, usual) else {
    return if reaches_bed(shown, yours) { yours } else { none }
  }

  if not (shown.accepts(found) and reaches_bed(shown, found)) {
    panic("the search found a bad tune")
  }

  found
}
