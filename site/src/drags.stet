// The loops that are being dragged. Nothing is settled until a loop is let go, so track that's
// pushed in and pulled out again still has its stations.
import ./desk
import ./house { Tune }
import ./service

// The length that each has been dragged to, by its position in the tune.
pub var lengths = Map<Int, Int>()

pub fn stretched(take base: Tune, dragged: Map<Int, Int>) -> Tune {
  for index, length in dragged { base.loops[index].resize(length) }
  base
}

pub fn begin(index: Size) {
  claim if old service.is_aboard { desk.tune == old desk.tune }

  if not service.is_aboard { @lengths[index] = desk.tune.loops[index].length() }
}

// A drag that has been canceled stays so, though its pointer may still be moving.
pub fn pull(index: Size, length: Int) {
  claim if old service.is_aboard { desk.tune == old desk.tune }

  if not service.is_aboard and @lengths.has(index) { @lengths[index] = length }
}

pub fn finish(index: Size) { desk.resize(index, @lengths.get(index) else return) }

pub fn cancel(index: Size) { _ = @lengths.swap_remove(index) }

pub fn cancel_all() { @lengths.clear() }
