// The house that's open and the tune that's being arranged in it.
import ./journey
import ./level { Level, house_of, opening }
import ./ride

pub var chosen = Level.home
pub var tune = opening(:home)

pub live house = house_of(@chosen)
pub live beats = journey.beats(@house, @tune)
pub live trouble = ride.first_trouble(@house, @beats)
