// The switch that makes the grown-up wary.
import ./desk
import ./house { Tune }
import ./ride
import ./service

// The grown-up is wary only while Teddy has a tune that still reaches Bed, and this is that tune.
pub var answer: Tune? = none
pub live is_on = @answer is not none

tested claim if @is_on { desk.is_puzzle }

pub fn switch(is_wanted: Bool) {
  claim if old service.is_aboard { @is_on == old @is_on }
  claim desk.settled == old desk.settled and desk.venue == old desk.venue
  claim identical(desk.history, old desk.history)
  claim never uses Storage.set

  // It's never refused with a solution on the map.
  spec harder = (old desk.venue).lodging.house().wary()
  spec has_switch = not (old desk.venue).is_free and old desk.drafted is none
  claim if is_wanted and has_switch and not old service.is_aboard {
    if ride.reaches_bed(harder, old desk.tune) { @is_on }
  }

  if service.is_aboard or not desk.is_puzzle { return }
  @answer = if is_wanted { desk.chosen.wary_answer(desk.tune) } else { none }
}

pub fn reset() { @answer = none }
