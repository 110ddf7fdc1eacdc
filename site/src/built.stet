// A draft that has been opened. Its tune is Teddy's answer, and it never changes.
import ./blueprint { Blueprint }
import ./draft { Draft }
import ./house { House, Tune, sights_per_house }
import ./journey
import ./line { Loop }
import ./ride { reaches_bed }
import ./sight { Sight }

// Whether it was built here, saved or sent, it has three sights and an answer that reaches Bed.
pub type Built { pub readonly draft: Draft }
  claim has_its_sights(@draft.blueprint.house)
  claim reaches_bed(@draft.blueprint.house, @draft.tune)

pub fn Built.opened(draft: Draft) -> Built? {
  spec house = draft.blueprint.house
  claim (result is not none) == (has_its_sights(house) and reaches_bed(house, draft.tune))
  claim if result is some(made) { made.draft == draft }

  is_ready =
    has_its_sights(draft.blueprint.house) and reaches_bed(draft.blueprint.house, draft.tune)
  if is_ready { Built { draft } } else { none }
}

pub fn sights_in(house: House) -> List<Sight> {
  claim never panics
  claim terminates
  claim result.size
    == range_list(0, house.steps()).count(step => house.event_at(step) is some(:sight(_)))
  claim every thing: Sight {
    result.has(thing)
      == any step in 0..house.steps() { house.event_at(step) == some(:sight(thing)) }
  }

  var found = List<Sight>()
  for step in 0..house.steps() {
    if house.event_at(step) is some(:sight(thing)) { found.push(thing) }
  }

  found
}

pub fn has_its_sights(house: House) -> Bool {
  claim result
    == (sights_in(house).size == 3 and every later in 1..3 {
      every earlier in 0..later { sights_in(house)[earlier] != sights_in(house)[later] }
    })

  found = sights_in(house)
  found.size == sights_per_house
    and found[0] != found[1]
    and found[0] != found[2]
    and found[1] != found[2]
}

// How many giggles the stamp for cheek asks for.
pub fn Built.cheek(self) -> Int {
  claim result
    == journey.beats(@draft.blueprint.house, @draft.tune).count(beat => beat.giggle is not none)

  journey.beats(@draft.blueprint.house, @draft.tune).count(beat => beat.cover() is not none)
}

// The tune that a puzzle starts from.
pub fn Built.blank(self) -> Tune {
  claim @draft.blueprint.house.accepts(result)
  claim every each in result.loops {
    each.marks.size == each.line.shortest and each.sounding() == 0
  }

  Tune { loops: @draft.blueprint.house.lines.map(each => Loop.silent(each)) }
}
