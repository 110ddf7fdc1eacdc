// A house that's being built, with the tune on its map, and the ways to change it.
import ./blueprint { Blueprint, looping_noises }
import ./house { Event, House, Offset, Stop, Tune }
import ./line { Line, Loop }

// No Draft is ever outside the limits, even one from a link or from storage. But its tune needn't
// reach Bed, as a Built's must.
pub type Draft { pub readonly blueprint: Blueprint, pub readonly tune: Tune }
  claim @blueprint.is_allowed() and @blueprint.house.accepts(@tune)

pub fn Draft.checked(blueprint: Blueprint, tune: Tune) -> Draft? {
  claim (result is not none) == (blueprint.is_allowed() and blueprint.house.accepts(tune))
  claim if result is some(made) { made.blueprint == blueprint and made.tune == tune }

  if blueprint.is_allowed() and blueprint.house.accepts(tune) {
    Draft { blueprint, tune }
  } else {
    none
  }
}

pub type Change =
  | title(Text)
  | patience(Size)
  | name(stop: Size, name: Text)
  | tickle(stop: Size, is_ticklish: Bool)
  | event(stop: Size, offset: Offset, event: Event?)
  | line(index: Size, limits: Line)
  | add_line
  | remove_line(index: Size)

// Returns none if the change would break a limit.
pub fn Draft.changed(self, change: Change) -> Draft? {
  claim if result is some(next) { next.blueprint.level == @blueprint.level }

  // A change costs you no stations but those of its own line.
  claim if result is some(next) {
    match change {
      :line(index, _) => next.tune.loops.size == @tune.loops.size
        and every other, each in @tune.loops { other == index or next.tune.loops[other] == each }
      :add_line => @tune.loops.is_prefix_of(next.tune.loops)
      :remove_line(index) => next.tune.loops == @tune.loops.without(index)
      else => next.tune == @tune
    }
  }

  claim if result is some(next) and change is :line(index, limits) {
    next.tune.loops[index] == @tune.loops[index].fitted_to(limits)
  }

  claim if result is some(next) and change is :add_line {
    added = next.tune.loops[@tune.loops.size]
    added.marks.size == added.line.shortest and added.sounding() == 0
  }

  var next = @blueprint, loops = @tune.loops
  match change {
    :title(title) => next.title = title
    :patience(limit) => next.house.patience = limit
    :name(stop, name) => next.house.stops[stop].name = name
    :tickle(stop, is_ticklish) => next.house.stops[stop].tickle = if is_ticklish { 2 } else { 1 }
    :event(stop, offset, event) => set_event(edit next.house.stops[stop], offset, event)
    :line(index, limits) => {
      if limits.is_yours() != loops[index].line.is_yours() { return none }
      loops[index] = loops[index].fitted_to(limits)
    }
    :add_line => loops.push(Loop.silent(try spare_line(next.house)))
    :remove_line(index) => _ = loops.remove(index)
  }

  next.house.lines = loops.map(each => each.line)
  Draft.checked(next, Tune { loops })
}

fn set_event(edit stop: Stop, offset: Offset, event: Event?) {
  stop.events.retain(((other, _)) => other != offset)
  if event is some(added) { stop.events.push((offset, added)) }
  stop.events.sort_by(((each, _)) => each)
}

fn spare_line(house: House) -> Line? {
  sound = try looping_noises.first_where(noise => house.lines.all(each => each.sound != noise))
  Line {
    sound,
    shortest: 3,
    longest: 8,
    allowance: 2,
    first_stop: 0,
    last_stop: house.stops.size - 1,
  }
}
