// The shape of a loop. The shortest is a circle, and each further station adds straight track, so
// that the stations are always the same distance apart.
import math { tau }
import ./line { shortest_loop }

pub const height = 90.0
pub const middle = height / 2.0

const radius = 24.0
const left = 45.0
const half_turn = radius * tau / 2.0
const spacing = radius * tau / F64(shortest_loop)

fn straight(length: Int) -> F64 { F64(length - shortest_loop) * spacing / 2.0 }

pub fn right_edge(length: Int) -> F64 { left + straight(length) + radius }

// This leaves room for the handle.
pub fn width_for(length: Int) -> F64 { right_edge(length) + 74.0 }

// How many stations are added by pulling the right edge this far.
pub fn stations_in(distance: F64) -> Int {
  (distance / (spacing / 2.0)).round().to_int_clamped(-99, 99)
}

pub fn path(length: Int) -> Text {
  turn = "a {radius} {radius} 0 0 1 0"
  "M {left} {middle - radius} h {straight(length).to_fixed(1)} {turn} {2.0 * radius} H {left} {turn} {-2.0 * radius} Z"
}

// The first station is at the top left, and the rest follow clockwise.
pub fn position(length: Int, station: Int) -> (F64, F64) {
  side = straight(length)
  distance = F64(station) * spacing
  if distance < side + half_turn { return outward_position(side, distance) }

  // The way back is the way out, turned upside down.
  (x, y) = outward_position(side, distance - side - half_turn)
  (2.0 * left + side - x, height - y)
}

fn outward_position(side: F64, distance: F64) -> (F64, F64) {
  angle = max(distance - side, 0.0) / radius
  (left + min(distance, side) + radius * angle.sin(), middle - radius * angle.cos())
}

pub fn translation(length: Int, station: Int) -> Text {
  (x, y) = position(length, station)
  "translate({x.to_fixed(1)} {y.to_fixed(1)})"
}

expect translation(6, 0) == "translate(45.0 21.0)"
expect translation(6, 1) == "translate(95.3 21.0)"
expect translation(6, 3) == "translate(120.4 69.0)"
expect stations_in(right_edge(9) - right_edge(5)) == 4
