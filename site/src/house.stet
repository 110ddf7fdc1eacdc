// A house is a route of stops from the car to Bed, and the lines that run beside it.
import ./line { Line, Loop }
import ./sight { Sight }
import ./sound { Sound }

pub const steps_per_stop = 8
pub const sights_per_house = 3

// How many steps sooner a wary grown-up catches on.
pub const wariness = 2

// A step's place within its stop.
pub type Offset = Int where 0 <= it < steps_per_stop

// What happens at one step of a route, whatever the tune.
pub type Event =
  // The house makes a noise of its own.
  | noise(Sound)
  // The grown-up looks down at your face.
  | glance
  // There's something worth opening an eye for.
  | sight(Sight)

pub data Stop {
  name: Text,
  // How much giggle builds up at each step here.
  tickle: u8 = 1,
  events: List<(Offset, Event)> = [],
}

// All that the rules need in order to judge a tune. It has no title or drawing. Those come with a
// Level or a Blueprint, each of which has a House.
pub data House {
  stops: List<Stop>,
  lines: List<Line>,
  // The grown-up catches on after this many steps in a row without hearing a snore.
  patience: Size,
}

// A loop for each of a house's lines. The first is your own.
pub data Tune { loops: List<Loop> } where loops.size >= 1

pub fn Tune.own(self) -> read Loop { @loops[0] }

pub fn House.steps(self) -> Size {
  claim result == 8 * @stops.size

  @stops.size * steps_per_stop
}

pub fn House.wary(self) -> House {
  require @patience >= wariness
  claim result.patience == @patience - 2 and result.stops == @stops and result.lines == @lines

  House { ..self, patience: @patience - wariness }
}

pub fn House.stop_at(self, step: Size) -> read Stop { @stops[step / steps_per_stop] }

pub fn House.event_at(self, step: Size) -> Event? {
  require step < @steps()
  spec listed = @stops[step / steps_per_stop].events
  claim (result is none) == every (offset, _) in listed { offset != step % steps_per_stop }
  claim if result is some(found) {
    any (offset, event) in listed { offset == step % steps_per_stop and event == found }
  }

  found = try @stop_at(step).events.first_where(((offset, _)) => offset == step % steps_per_stop)
  found.1
}

// Both ends count, and either may be off the route.
pub fn House.has_event(self, wanted: Event, from: Int, to: Int) -> Bool {
  claim result == any step in 0..@steps() { from <= step <= to and @event_at(step) == some(wanted) }

  for step in max(from, 0)..min(to + 1, @steps()) {
    if @event_at(step) == wanted { return true }
  }

  false
}

pub fn House.accepts(self, tune: Tune) -> Bool {
  claim result
    == (tune.loops.size == @lines.size
      and every index, each in tune.loops { each.line == @lines[index] })

  tune.loops.map(each => each.line) == @lines
}
