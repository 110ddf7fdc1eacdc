// The house that's open and the tune that's being arranged in it.
import widgets/toasts
import ./journey
import ./level { Level, house_of, opening }
import ./ride

pub var chosen = Level.home
pub var tune = opening(:home)

pub live house = house_of(@chosen)
pub live beats = journey.beats(@house, @tune)
pub live trouble = ride.first_trouble(@house, @beats)

pub fn tap(index: Size, station: Size) {
  if not @tune.loops[index].tap(station) {
    toasts.show(
      "The {@house.lines[index].sound.label} line is full. Switch one of its stations off first."
    )
  }
}
