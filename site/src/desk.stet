// The house that's open and the tune that's being arranged in it.
import widgets/toasts
import ./house { Tune }
import ./journey
import ./level { Level, house_of, opening }
import ./ride
import ./service

pub var chosen = Level.home
var settled = opening(:home)

// The length that each loop is being dragged to. Nothing is settled until it's let go, so track
// that's pushed in and pulled out again still has its stations.
var stretches = Map<Int, Int>()

pub live house = house_of(@chosen)
pub live tune = stretched(@settled, @stretches)
pub live beats = journey.beats(@house, @tune)
pub live trouble = ride.first_trouble(@house, @beats)

fn stretched(take base: Tune, lengths: Map<Int, Int>) -> Tune {
  for index, length in lengths { base.loops[index].resize(length) }
  base
}

fn settle(take next: Tune) {
  if service.is_aboard { return }
  cancel_stretches()
  @settled = next
}

pub fn tap(index: Size, station: Size) {
  if service.is_aboard { return }
  var next = @tune
  if next.loops[index].tap(station) { return settle(next) }
  name = @house.lines[index].sound.label
  toasts.show("The {name} line is full. Switch one of its stations off first.")
}

pub fn resize(index: Size, length: Int) {
  var next = @tune
  next.loops[index].resize(length)
  settle(next)
}

pub fn stretch(index: Size, length: Int) {
  if not service.is_aboard { @stretches[index] = length }
}

pub fn finish_stretch(index: Size) { resize(index, @stretches.get(index) else return) }

pub fn cancel_stretch(index: Size) { _ = @stretches.swap_remove(index) }

pub fn cancel_stretches() { @stretches.clear() }
