// Being carried in for real, a step at a time, until you're caught or in bed.
import ./house { House, Tune }
import ./journey { Beat }
import ./sight { Sight }

pub type Giveaway = giggle | no_snore | peek
pub type Ending = caught(Giveaway) | in_bed

// How this beat would give you away, even with both eyes shut.
pub fn giveaway(house: House, beat: Beat) -> Giveaway? {
  spec is_hidden = if beat.giggle is some(giggle) {
    any noise in beat.noises { noise.loudness > giggle }
  }

  claim (result is none) == (is_hidden and beat.doubt < house.patience)

  // It names what really happened. A giggle comes first, and shut eyes are never blamed.
  claim (result == some(:giggle)) == not is_hidden
  claim (result == some(:no_snore)) == (is_hidden and beat.doubt >= house.patience)

  if beat.is_giggle_heard() { return :giggle }
  if beat.doubt >= house.patience { :no_snore } else { none }
}

// The first step at which these beats would give you away.
pub fn first_trouble(house: House, beats: [Beat]) -> Size? {
  claim (result is none) == every beat in beats { giveaway(house, beat) is none }
  claim if result is some(step) {
    step < beats.size
      and giveaway(house, beats[step]) is not none
      and every earlier in 0..step { giveaway(house, beats[earlier]) is none }
  }

  beats.find_where(beat => giveaway(house, beat) is not none)
}

// The map marks these beats, and not the ones after them on which a snore is still overdue.
pub fn falls_overdue(house: House, beat: Beat) -> Bool { beat.doubt == house.patience }

pub fn reaches_bed(house: House, tune: Tune) -> Bool {
  first_trouble(house, journey.beats(house, tune)) is none
}

pub type Ride {
  pub readonly house: House,
  pub readonly beats: List<Beat>,
  // How many steps you've got away with, which makes it the step that you're caught on, if you are.
  pub readonly passed: Size = 0,
  pub readonly sights: List<Sight> = [],
  pub readonly ending: Ending? = none,
}
  claim @passed <= @beats.size and @beats.size == @house.steps()
  // Nobody gets to Bed by skipping a step, or after one that should have given them away.
  claim every step in 0..@passed { giveaway(@house, @beats[step]) is none }
  claim if @ending == some(:in_bed) { @passed == @beats.size }
  // Nobody is caught once they're in Bed.
  claim if @ending is some(:caught(_)) { @passed < @beats.size }

pub fn Ride.new(house: House, tune: Tune) -> Ride {
  claim result.house == house and result.beats == journey.beats(house, tune)
  claim result.passed == 0 and result.ending is none and result.sights.is_empty()

  Ride { house, beats: journey.beats(house, tune) }
}

spec fn Ride.is_next_safe(self, is_eye_open: Bool) -> Bool {
  @passed < @beats.size
    and giveaway(@house, @beats[@passed]) is none
    and not (is_eye_open and @house.event_at(@passed) == some(:glance))
}

spec fn Ride.next_sights(self) -> [Sight] {
  if @house.event_at(@passed) is some(:sight(sight)) { [sight] } else { [] }
}

// Takes the next step, or arrives if there are none left.
pub fn Ride.advance(edit self, is_eye_open: Bool) {
  require @ending is none
  claim never panics
  claim @house == old @house and @beats == old @beats

  // Nobody is caught without a reason.
  claim (@ending is none) == old @is_next_safe(is_eye_open)
  claim @passed == old @passed + (if @ending is none { 1 } else { 0 })
  claim (@ending == some(:in_bed)) == (old @passed == @beats.size)

  // The reason given is the true one. A peek is blamed only if nothing else gave you away.
  claim if @ending is some(:caught(how)) { how == (giveaway(@house, @beats[@passed]) else :peek) }
  claim if @ending == some(:caught(:peek)) {
    is_eye_open and @house.event_at(@passed) == some(:glance)
  }

  // A sight is collected exactly when you get past its step with an eye open.
  claim if is_eye_open and @ending is none {
    @sights == old @sights + old @next_sights()
  } else {
    @sights == old @sights
  }

  beat = @beats.get(@passed) else {
    @ending = :in_bed
    return
  }

  seen = if is_eye_open { @house.event_at(@passed) } else { none }
  if giveaway(@house, beat) is some(how) {
    @ending = :caught(how)
  } else if seen is some(:glance) {
    @ending = :caught(:peek)
  } else {
    if seen is some(:sight(sight)) { @sights.push(sight) }
    @passed += 1
  }
}

pub fn Ride.giggles_hidden(self) -> Size {
  // Every giggle that you've got past counts, and no other.
  claim result == @beats[..@passed].count(beat => beat.giggle is not none)

  @beats[..@passed].count(beat => beat.cover() is not none)
}

// A whole ride with both eyes shut.
pub fn asleep(house: House, tune: Tune) -> Ride {
  claim (result.ending == some(:in_bed)) == reaches_bed(house, tune)

  var trip = Ride(house, tune)
  while trip.ending is none { trip.advance(false) }
  trip
}

// Whatever the limit, you're caught for want of a snore exactly where the map says: no ride gets
// past a mark, and the next step lacks a snore just if it's marked and no giggle is heard first.
pub proof fn is_caught_where_marked(trip: Ride, tune: Tune) {
  require trip.house.patience >= 1 and trip.beats == journey.beats(trip.house, tune)
  claim every step in 0..trip.passed { not falls_overdue(trip.house, trip.beats[step]) }
  claim if trip.beats.get(trip.passed) is some(next) {
    (giveaway(trip.house, next) == some(:no_snore))
      == (falls_overdue(trip.house, next) and not next.is_giggle_heard())
  }
}
