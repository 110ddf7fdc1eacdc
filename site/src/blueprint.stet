// What someone has chosen for a house of their own, and the limits on those choices.
import ./house { Event, House, Stop }
import ./level { Level, house_of }
import ./line { Line, longest_loop }
import ./naming { is_name }
import ./sound { Sound }

pub const least_patience = 11
pub const most_patience = 13
pub const most_noise_lines = 4

pub const looping_noises: List<Sound> = [
  :clock, :tap, :footsteps, :keys, :cat, :dog, :pipes, :washer,
]

pub const house_noises: List<Sound> = [:creak, :door, :bell]

// It has no tune, and may break the limits until a Draft has checked it. `level` is the one of the
// six whose drawing, pace and number of stops it has.
pub data Blueprint { title: Text, level: Level, house: House }

pub fn Blueprint.is_allowed(self) -> Bool {
  is_name(@title)
    and @house.stops.size == house_of(@level).stops.size
    and @house.stops.all(stop => is_allowed_stop(stop))
    and least_patience <= @house.patience <= most_patience
    and are_allowed_lines(@house.lines, @house.stops.size)
}

// The events are in order, so that a step has only one, and equal houses are written alike.
fn is_allowed_stop(stop: Stop) -> Bool {
  for index in 1..stop.events.size {
    if stop.events[index - 1].0 >= stop.events[index].0 { return false }
  }

  is_name(stop.name)
    and 1 <= stop.tickle <= 2
    and stop.events.all(((_, event)) => is_allowed_event(event))
}

fn is_allowed_event(event: Event) -> Bool {
  if event is :noise(sound) { house_noises.has(sound) } else { true }
}

fn are_allowed_lines(lines: [Line], stops: Size) -> Bool {
  if not (1 <= lines.size - 1 <= most_noise_lines) { return false }
  for index in 1..lines.size {
    each = lines[index]
    is_repeat = lines[..index].any(earlier => earlier.sound == each.sound)
    if is_repeat or not is_allowed_noise_line(each, stops) { return false }
  }

  yours = lines[0]
  yours.is_yours()
    and yours.allowance == longest_loop
    and yours.first_stop == 0
    and yours.last_stop == stops - 1
}

fn is_allowed_noise_line(each: Line, stops: Size) -> Bool {
  looping_noises.has(each.sound)
    and 1 <= each.allowance <= longest_loop
    and each.first_stop <= each.last_stop < stops
}

// The limits in full, so that a slip in `is_allowed` can't loosen the claims that call it.
pub proof fn keeps_limits(blueprint: Blueprint) {
  require blueprint.is_allowed()

  spec lines = blueprint.house.lines
  claim is_name(blueprint.title) and 11 <= blueprint.house.patience <= 13
  claim blueprint.house.stops.size == house_of(blueprint.level).stops.size
  claim every stop in blueprint.house.stops {
    is_name(stop.name)
      and 1 <= stop.tickle <= 2
      and (every index in 1..stop.events.size { stop.events[index - 1].0 < stop.events[index].0 })
      and every (_, event) in stop.events {
        if event is :noise(sound) { sound is :creak | :door | :bell }
      }
  }

  claim 2 <= lines.size <= 5 and lines[0].sound == :giggle
  claim every index in 1..lines.size {
    lines[index].sound is not (:giggle | :snore | :creak | :door | :bell)
      and 1 <= lines[index].allowance <= 16
      and lines[index].first_stop <= lines[index].last_stop < blueprint.house.stops.size
      and every earlier in 0..index { lines[earlier].sound != lines[index].sound }
  }
}
