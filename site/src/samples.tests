// The houses, tunes and links that the tests share.
import ./blueprint { Blueprint }
import ./built { Built }
import ./draft { Change, Draft }
import ./house { House, Stop, Tune }
import ./level { Level, answer, house_of }
import ./line { Line }
import ./link
import ./lodging { Lodging }
import ./notation
import ./packing { Parcel }

// Home's lines are You, Footsteps, Dog and Keys. Our House has the same lines and the same answer.
pub const home_opening = "oogooo-ooxo-ooxoo-xooox"
pub const home_answer = "oogooz-xoxooooo-xoxo-xooxx"

// This reaches Bed with just enough giggles for Cheeky.
pub const home_cheeky = "gzgo-xoxo-xoxo-ooo"

// Every loop is silent and at its shortest, which is how Our House starts as a puzzle.
pub const home_blank = "oooo-oooo-ooo-ooo"

// These are after a tap on Dog 1.
pub const opening_with_bark = "oogooo-ooxo-xoxoo-xooox"
pub const blank_with_bark = "oooo-oooo-xoo-ooo"

// These are after Clear.
pub const opening_cleared = "oooooo-oooo-ooooo-ooooo"
pub const answer_cleared = "oooooo-oooooooo-oooo-ooooo"

const yours = Line {
  sound: :giggle,
  shortest: 3,
  longest: 16,
  allowance: 16,
  first_stop: 0,
  last_stop: 2,
}

// The keys have loudness 3. The dog has loudness 4, and stays in the Hall, which is steps 8 to 15.
pub const cottage = House {
  stops: [
    Stop { name: "Path", events: [(2, :sight(:snail))] },
    Stop { name: "Hall", events: [(1, :glance)] },
    Stop { name: "Stairs", tickle: 2, events: [(4, :noise(:creak))] },
  ],
  lines: [
    yours,
    Line { ..yours, sound: :keys },
    Line { ..yours, sound: :dog, allowance: 3, first_stop: 1, last_stop: 1 },
  ],
  patience: 10,
}

pub fn tune_of(text: Str) -> Tune {
  notation.parse(cottage, text) else panic("the cottage doesn't allow that tune")
}

// One of the six as a draft, with Teddy's answer.
pub fn draft_of(level: Level) -> Draft {
  copied = Blueprint { title: level.title, level, house: house_of(level) }
  Draft.checked(copied, answer(level)) else panic("that house breaks a limit")
}

pub fn home_with(changes: [Change]) -> Draft {
  var draft = draft_of(:home)
  for change in changes {
    draft = draft.changed(change) else panic("that change is refused")
  }

  draft
}

// Home with a new title and an awkward name for its first stop, and any further changes.
pub fn our_house(changes: [Change] = []) -> Lodging {
  renames: List<Change> = [:title("Our House"), :name(0, "Zoë's Gate #2/3")]
  :built(Built.opened(home_with(renames + changes)) else panic("that house won't open"))
}

// Bells ring on its first ten steps, so no snore can be heard before a wary grown-up catches on.
pub fn belfry() -> Lodging {
  bells = List.filled_by(10, step => Change.event(step / 8, step % 8, :noise(:bell)))
  our_house(bells + [Change.event(5, 7, :sight(:snail))])
}

// This has Home's drawing, but other lines, events and limits.
pub fn annex() -> Lodging {
  pipes = Line { ..house_of(:home).lines[2], sound: :pipes, first_stop: 1 }
  changes: List<Change> = [
    :title("The Annex"),
    :patience(13),
    :tickle(1, true),
    :line(2, pipes),
    :add_line,
    :event(5, 4, :noise(:door)),
    :event(5, 5, :glance),
  ]
  opened_with(home_with(changes).blueprint, "{home_answer}-xoo")
}

// Your own line has 16 stations here, which is too many for Teddy's search.
pub fn long_boat() -> Lodging {
  longer = Line { ..house_of(:boat).lines[0], shortest: 16, longest: 16 }
  changed = draft_of(:boat).changed(:line(0, longer)) else panic("that change is refused")
  opened_with(changed.blueprint, "zzzgzzzggzzgzgzz-oxoooooo-xxo-xxox-xxooxoo")
}

fn opened_with(blueprint: Blueprint, text: Str) -> Lodging {
  tune = notation.parse(blueprint.house, text) else panic("it won't fit")
  opened = Built.opened(Draft.checked(blueprint, tune) else panic("it breaks a limit"))
  :built(opened else panic("it won't open"))
}

// A test that calls this is run once for each of the six.
pub fn each_level() -> Level { Level.all[each(0..Level.all.size)] }

// A test that calls this is run once for each of the six, and once for a built house.
pub fn each_lodging() -> Lodging {
  Level.all.get(each(0..=Level.all.size)).map(found => Lodging.stock(found)) else annex()
}

pub fn puzzle_link(lodging: Lodging) -> Text { "/#{link.puzzle(lodging)}" }

// A link that's well formed, to a house that no draft could have made.
pub fn forged(alter: fn(edit Blueprint), answer: Str = home_answer) -> Text {
  var altered = copy home_with([]).blueprint
  alter(edit altered)
  link.sealed("built.{Parcel { blueprint: altered, tune: answer }.text()}.house", home_blank)
}
