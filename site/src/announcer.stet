// What the announcer has to say, before, during and after a ride.
import ./built
import ./house { House, Tune, sights_per_house, steps_per_stop }
import ./journey { Beat }
import ./ride { Ending, Giveaway }
import ./sight { Sight }

pub type Tone = plain | good | warning

pub data Notice { tone: Tone, headline: Text, detail: Text }

// How many steps ahead a glance is announced.
const warning_steps = 4

pub table farewell(ending: Ending) -> Str {
  :caught(_) => "This service terminates here. You can walk."
  :in_bed    => "This is Bed. Please take all your teddies with you."
}

pub fn last_call(ending: Ending) -> Notice {
  tone: Tone = if ending == :in_bed { :good } else { :warning }
  Notice { tone, headline: "All change, please", detail: farewell(ending) }
}

pub fn reason(how: Giveaway, stop: Str) -> Text {
  match how {
    :giggle => "You giggled at {stop}, and nothing was louder."
    :no_snore => "By {stop}, nobody had heard you snore for a suspiciously long time."
    :peek => "The grown-up looked down at {stop}, and you were looking back."
  }
}

pub const free_play = Notice {
  tone: :plain,
  headline: "Free play: all lines run all night",
  detail: "Nobody is listening. Any loop can be 3 to 16 stations long, and all of them can sound.",
}

pub fn forecast(house: House, tune: Tune, beats: [Beat]) -> Notice {
  step = ride.first_trouble(house, beats)
    else return good_service(beats, "Go floppy, and press Carry me in.")
  stop = house.stop_at(step).name
  beat = beats[step]
  if beat.is_burst() {
    warning("A giggle will burst out at {stop}", "Nothing can hide that. Let it out sooner.")
  } else if beat.is_giggle_heard() and beat.giggle is some(loudness) {
    warning("A giggle will be heard at {stop}", advice(tune, step, loudness))
  } else {
    warning("Too long without a snore at {stop}", "Put one on your line where nothing else sounds.")
  }
}

pub fn draft_forecast(house: House, tune: Tune, beats: [Beat]) -> Notice {
  if ride.first_trouble(house, beats) is not none { return forecast(house, tune, beats) }
  good_service(beats, sights_needed(house) else "The house is ready to open.")
}

// Why a draft won't open, in a sentence for each reason.
pub fn snags(house: House, beats: [Beat]) -> List<Text> {
  claim result.is_empty()
    == (built.has_its_sights(house) and ride.first_trouble(house, beats) is none)

  var found = List<Text>()
  if sights_needed(house) is some(need) { found.push(need) }
  if ride.first_trouble(house, beats) is some(step) {
    found.push("The tune has to reach Bed, and you'd be caught at {house.stop_at(step).name}.")
  }

  found
}

fn sights_needed(house: House) -> Text? {
  if built.has_its_sights(house) { return none }
  count = built.sights_in(house).size
  if count == sights_per_house {
    return "The house needs three sights that are all different."
  }

  "The house needs three sights, and has {count}."
}

fn warning(headline: Str, detail: Str) -> Notice { Notice { tone: :warning, headline, detail } }

fn good_service(beats: [Beat], next: Str) -> Notice {
  giggles = beats.count(beat => beat.cover() is not none)
  Notice {
    tone: :good,
    headline: "Good service all the way to Bed",
    detail: "All {giggles} giggles are hidden. {next}",
  }
}

fn advice(tune: Tune, step: Size, loudness: Int) -> Text {
  louder = tune.loops.filter(each => {
    each.line.sound.loudness > loudness and each.line.serves(step / steps_per_stop)
  })

  spare = louder.filter(each => not each.is_full())
  if louder.is_empty() {
    "Nothing there is louder than {loudness}. Giggle more often, and each will be smaller."
  } else if spare.is_empty() {
    "The louder lines are full. Move a noise, or drag a loop to a new length."
  } else {
    stations =
      spare[..min(spare.size, 2)].map(each => "{each.line.sound.label} {each.station_at(step) + 1}")
    "Hide it under a noise louder than {loudness}. Try tapping {stations.join(" or ")}."
  }
}

pub fn sighting(seen: Sight) -> Text { "You saw {seen.label}." }

pub fn commentary(house: House, step: Size, sights: [Sight]) -> Notice {
  headline = "This is {house.stop_at(step).name}"
  if house.has_event(:glance, from: step, to: step + warning_steps) {
    return warning(headline, "Mind the glance! Don't be seen looking.")
  }

  if sights.last() is some(seen)
      and house.has_event(:sight(seen), from: step - steps_per_stop, to: step) {
    return Notice { tone: :good, headline, detail: sighting(seen) }
  }

  next = house.stops.get(step / steps_per_stop + 1)?.name else "Bed"
  Notice { tone: :plain, headline, detail: "The next stop is {next}." }
}
