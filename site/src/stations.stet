// A station is drawn once on its loop, and once for each lap along the route. Pointing at any of
// those lights up the rest, as the focus does, and tapping any of them does the same thing.
import ./desk
import ./service

// These are the positions of the line in its house, and of the station in its loop.
pub var pointed: (Size, Size)? = none

pub fn point_at(index: Size, station: Size) { @pointed = (index, station) }

pub fn point_away() { @pointed = none }

pub fn tap(index: Size, station: Size) {
  desk.tap(index, station)
  tapped = desk.tune.loops[index]
  match tapped.marks[station] {
    :silent => {}
    :snore => service.audition(:snore)
    :noise | :giggle => service.audition(tapped.line.sound)
  }
}
