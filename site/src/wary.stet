// The switch that makes the grown-up wary.
import ./desk
import ./house { Tune }
import ./ride
import ./service

// The grown-up is wary only while Teddy has a tune that still reaches Bed, and this is that tune.
pub var answer: Tune? = none
pub live is_on = @answer is not none

tested claim if @is_on { desk.is_puzzle }

pub fn switch(is_wanted: Bool) {
  claim if old service.is_aboard { @is_on == old @is_on }
  claim desk.settled == old desk.settled and desk.whereabouts == old desk.whereabouts
  claim identical(desk.history, old desk.history)
  claim never uses Storage.set

  // It's never refused with a solution on the map.
  claim if is_wanted and not old service.is_aboard {
    if old desk.whereabouts is :own(venue) | :borrowed(venue) and not venue.is_free {
      if ride.reaches_bed(venue.lodging.house().wary(), old desk.tune) { @is_on }
    }
  }

  if service.is_aboard { return }
  lodging = desk.whereabouts.puzzle() else return
  @answer = if is_wanted { lodging.wary_answer(desk.tune) } else { none }
}

pub fn reset() { @answer = none }
