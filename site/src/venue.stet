// A Lodging in one of its two modes: as a puzzle, or in free play. Each has its own saved tune.
import ./house { House, Stop, Tune }
import ./level { Level }
import ./line { Line, longest_loop, shortest_loop }
import ./lodging { Lodging }
import ./notation

pub data Venue { lodging: Lodging, is_free: Bool = false }

pub const home = Venue { lodging: :stock(:home) }

pub fn Venue.both_modes(lodging: Lodging) -> [Venue; 2] {
  [Venue { lodging }, Venue { lodging, is_free: true }]
}

pub fn Venue.other_mode(self) -> Venue { Venue { ..self, is_free: not @is_free } }

// This names the venue in storage and in links.
pub fn Venue.name(self) -> Text {
  if @is_free { "{@lodging.name()}-free" } else { @lodging.name() }
}

pub fn Venue.from_name(name: Str) -> Venue? {
  stem = name.strip_suffix("-free")
  Venue { lodging: try Lodging.from_name(stem else name), is_free: stem is not none }
}

pub proof fn name_reads_back(venue: Venue) {
  claim Venue.from_name(venue.name()) == some(venue)
  claim not venue.name().has('/')

  lodging.reads_back(venue.lodging)
  prove not venue.lodging.name().has('/')
}

pub fn Venue.house(self) -> House {
  if @is_free { unlimited(@lodging.house()) } else { @lodging.house() }
}

// In free play every line runs all the way, nothing tickles, and nobody is listening.
fn unlimited(strict: House) -> House {
  lines = strict.lines.map(each => Line {
    sound: each.sound,
    shortest: shortest_loop,
    longest: longest_loop,
    allowance: longest_loop,
    first_stop: 0,
    last_stop: strict.stops.size - 1,
  })

  stops = strict.stops.map(stop => Stop { name: stop.name, tickle: 0 })
  House { stops, lines, patience: strict.steps() + 1 }
}

table groove(level: Level) -> Str {
  :home    => "ooogooozoogo-xoooxoox-ooxoooxooo-oxoxx"
  :cousins => "oooogoozoo-xoxo-xooooxoo-oxoox-ooooooxooooo"
  :gran    => "ooogooooozoo-xoxx-ooooooxooo-xoooxoox-xooxooo"
  :boat    => "ozoooogooo-ooooxooooooo-oxoxxoo-xooxoxoo-xoooooxoo"
  :flat    => "oogoooozoooo-xoxo-oxoxoox-xooooooxooxooooo-ooooooooxo"
  :hotel   => "oooooogoooozoo-xooxooxo-ooxoo-xox-xoooxo"
}

pub fn Venue.opening(self) -> Tune {
  if not @is_free { return @lodging.opening() }

  // A built house may have fewer lines than the groove, or one more. Any noise can play any part.
  free = @house()
  parts = "{groove(@lodging.level())}-ooooxoo"
  notation.parse(free, parts.split('-').list()[..free.lines.size].join("-"))
    else panic("free play refuses its groove")
}
