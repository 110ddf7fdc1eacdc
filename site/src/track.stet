// Where things go on the map. As on any transit map, track runs only level, upright or at 45°.
import math { tau }
import ./house { steps_per_stop }

// The angles go clockwise, since y grows downward.
pub table Heading | degrees: Int {
  east            | 0
  southeast       | 45
  south           | 90
  southwest       | 135
  west            | 180
  northwest       | 225
  north           | 270
  northeast       | 315
}

pub data Place { x: F64, y: F64, heading: Heading }

// `aside` is measured to the right of the way that the track runs.
pub fn Place.moved(self, along: F64 = 0.0, aside: F64 = 0.0) -> Place {
  angle = F64(@heading.degrees) * tau / 360.0
  x = @x + along * angle.cos() - aside * angle.sin()
  y = @y + along * angle.sin() + aside * angle.cos()
  Place { ..self, x, y }
}

pub fn Place.point(self) -> Text { "{@x.to_fixed(1)} {@y.to_fixed(1)}" }

pub fn Place.upright(self) -> Text { "translate({@point()})" }

// Inside this transform, x runs along the track and y runs to its right.
pub fn Place.along_track(self) -> Text { "{@upright()} rotate({@heading.degrees})" }

// This lies along the track too, but never turns words upside down.
pub fn Place.readable(self) -> Text { "{@upright()} rotate({(@heading.degrees + 90) % 180 - 90})" }

const stop_length = 236.0
pub const step_length = 26.0

// A bend begins this far before its corner.
const bend_length = 25.0

// A straight piece of track, which either has a stop's steps on it or just links two others.
pub type Leg = stop(Heading) | link(Heading, F64)

data Stretch { start: Place, end: Place }

// `stops` says which of the stretches each stop is on.
pub type Track { stretches: List<Stretch>, stops: List<Int> }

pub fn Track.new(x: F64, y: F64, legs: [Leg]) -> Track {
  var stretches = List<Stretch>(), stops = List<Int>()
  var end = Place { x, y, heading: :east }
  for index, leg in legs {
    (heading, length) = match leg {
      :stop(way) => (way, stop_length)
      :link(way, distance) => (way, distance)
    }

    start = Place { ..end, heading }
    end = start.moved(along: length)
    stretches.push(Stretch { start, end })
    if leg is :stop(_) { stops.push(index) }
  }

  Track { stretches, stops }
}

pub fn Track.stop_count(self) -> Size { @stops.size }

pub fn Track.start_of(self, stop: Int) -> Place { @stretches[@stops[stop]].start }

pub fn Track.middle_of(self, stop: Int) -> Place { @start_of(stop).moved(along: stop_length / 2.0) }

pub fn Track.end_of(self, stop: Int) -> Place { @stretches[@stops[stop]].end }

pub fn Track.place_of(self, step: Int) -> Place {
  from_middle = F64(step % steps_per_stop) - F64(steps_per_stop - 1) / 2.0
  @middle_of(step / steps_per_stop).moved(along: from_middle * step_length)
}

// An SVG path that runs beside the track, from the start of one stop to the end of another.
pub fn Track.path(self, first_stop: Int, last_stop: Int, aside: F64) -> Text {
  var path = "M {@start_of(first_stop).moved(aside: aside).point()}"
  for index in @stops[first_stop]..@stops[last_stop] {
    path += bend(@stretches[index].end, @stretches[index + 1].start, aside)
  }

  path + " L {@end_of(last_stop).moved(aside: aside).point()}"
}

fn bend(before: Place, after: Place, aside: F64) -> Text {
  if before.heading == after.heading { return "" }
  turn = F64(after.heading.degrees - before.heading.degrees) * tau / 360.0

  // A lane on the inside of a bend reaches its corner early, and one on the outside late.
  corner = before.moved(along: -aside * (turn / 2.0).tan(), aside: aside)
  entry = before.moved(along: -bend_length, aside: aside)
  exit = after.moved(along: bend_length, aside: aside)
  " L {entry.point()} Q {corner.point()} {exit.point()}"
}
