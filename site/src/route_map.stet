// The map of the whole journey. Each loop is unrolled along the route, a station to a step.
import icons
import ./badges { Disc }
import ./desk
import ./house { Event, House, steps_per_stop }
import ./journey { Beat }
import ./lettering
import ./passenger { Expression, Passenger }
import ./pictures { Badge }
import ./plans { Plan, plan_of }
import ./ride
import ./scenery { Scenery }
import ./service
import ./sight { Sight }
import ./sound { Sound }
import ./stations
import ./symbols { Doubt, Fixture, Giggle, Glance, Interchange, Sighting, Snore }
import ./track { Place }
import ./wallet

// How far each line runs from the middle of the track, where your own line is.
const lanes = [0.0, -23.0, 23.0, -42.0, 42.0]

// Where each line's tap targets and badges are. The outer lanes are close in, so theirs are set
// further out.
const reach_lanes = [0.0, -23.0, 23.0, -45.5, 45.5]

// How far from the middle the names and the badges are.
const verge = 70.0

// A stop's sign leaves room for the lines' badges at each end.
const widest_sign = 206.0

live plan = plan_of(desk.level)
live last_stop = desk.house.stops.size - 1
live event_lane = -@plan.name_side * verge
live line_ends = ends_of_lines(@plan, desk.house)
live discs = @line_ends.map(((_, disc)) => disc) + event_discs(@plan, desk.house)

// The badges for where each line comes into earshot, and goes out of it.
fn ends_of_lines(drawn: Plan, house: House) -> List<(Sound, Disc)> {
  var ends = List<(Sound, Disc)>()
  for index, line in house.lines {
    var places = List<Place>()
    if line.first_stop > 0 { places.push(drawn.track.start_of(line.first_stop)) }
    if line.last_stop < house.stops.size - 1 { places.push(drawn.track.end_of(line.last_stop)) }
    for place in places {
      ends.push((line.sound, Disc { place: place.moved(aside: reach_lanes[index]), radius: 13.0 }))
    }
  }

  ends
}

fn event_disc(drawn: Plan, step: Int) -> Disc {
  Disc { place: drawn.track.place_of(step).moved(aside: -drawn.name_side * verge), radius: 16.0 }
}

fn event_discs(drawn: Plan, house: House) -> List<Disc> {
  steps = List.filled_by(house.steps(), step => step)
  steps.filter(step => house.event_at(step) is not none).map(step => event_disc(drawn, step))
}

// A noise that's on no line is the house's own, and is drawn with the events.
fn lane_of(sound: Sound) -> F64 {
  index = desk.house.lines.find_where(line => line.sound == sound) else return @event_lane
  lanes[index]
}

pub view RouteMap() {
  <svg
    class="map"
    class.lit={service.is_eye_open}
    viewBox="0 0 {plans.width} {plans.height}"
    role="img"
    aria-label="The route from Car to Bed"
  >
    <Scenery plan={@plan}/>
    <Rider/>
    <Stops/>
    <Lines/>
    <Termini/>
    for step, beat in desk.beats key step { <Step step={step} beat={beat}/> }
    <LineEnds/>
    <Train/>
  </svg>
}

view Stops() {
  for index, stop in desk.house.stops key index {
    text_width = lettering.width_of(stop.name, widest_sign - 20.0)
    half_width = text_width / 2.0 + 10.0
    place = @plan.track.middle_of(index)
    if stop.tickle > 1 {
      <rect
        class="ticklish"
        transform={place.along_track()}
        x="-108"
        y="-53"
        width="216"
        height="106"
        rx="14"
      />
    }
    <g
      class="stop"
      class.tickles={stop.tickle > 1}
      style.--most-stretch="{widest_sign / (2.0 * half_width)}"
      transform={place.moved(aside: @plan.name_side * (verge + 2.0)).readable()}
    >
      <rect x={-half_width} y="-14" width={2.0 * half_width} height="28" rx="4"/>
      <text textLength={text_width} lengthAdjust="spacingAndGlyphs">{stop.name}</text>
    </g>
  }
}

view Lines() {
  for index, line in desk.house.lines key index {
    <path
      class="rail sound-{line.sound.name}"
      d={@plan.track.path(line.first_stop, line.last_stop, lanes[index])}
    />
  }
}

view LineEnds() {
  for index, (sound, disc) in @line_ends key index {
    <Fitted disc={disc}>
      <g class="line-end sound-{sound.name}">
        <title>{sound.label}</title>
        <Badge icon={pictures.of_sound(sound)} radius={12.0}/>
      </g>
    </Fitted>
  }
}

view Fitted(disc: Disc, children: view()) {
  <g transform={disc.place.upright()}>
    <g transform="scale({disc.scale_among(@discs).to_fixed(3)})">children()</g>
  </g>
}

view Termini() {
  <g class="terminus" transform={@plan.track.start_of(0).moved(along: -22.0).upright()}>
    <rect x="-30" y="-54" width="60" height="108" rx="30"/>
    <g transform="translate(0 -14)"><Badge icon={icons.car} radius={26.0}/></g>
    <text y="20">"Car"</text>
  </g>
  <g class="terminus" transform={@plan.track.end_of(@last_stop).moved(along: 22.0).upright()}>
    <rect x="-30" y="-54" width="60" height="108" rx="30"/>
    <g transform="translate(0 -14)"><Badge icon={icons.bed} radius={26.0}/></g>
    <text y="20">"Bed"</text>
  </g>
}

fn expression_at(beat: Beat) -> Expression {
  if service.trip?.ending is some(:caught(_)) { return :caught }
  if beat.giggle is not none { return :giggling }
  if beat.is_snore { return :snoring }
  if beat.urge > 4 { :straining } else { :innocent }
}

live train_place = @plan.track.place_of(service.position)

// One carriage spans all the lines.
view Train() {
  <g class="train">
    <g transform={@train_place.along_track()}>
      <rect x="-15" y="-55" width="30" height="110" rx="15"/>
    </g>
  </g>
}

// You ride beside it, in somebody's arms, and pass behind the badges on the inside of a bend.
view Rider() {
  <g class="rider">
    <g transform={@train_place.moved(aside: 1.55 * @event_lane).upright()}>
      <Passenger
        expression={expression_at(desk.beats[service.position])}
        is_eye_open={service.is_eye_open}
      />
    </g>
  </g>
}

view Step(step: Size, beat: Beat) {
  live place = @plan.track.place_of(step)
  live happening = desk.house.event_at(step)

  <g class="step" class.sounding={service.playing == step} data-step={step}>
    <g transform={@place.along_track()}>
      if @happening is some(:glance) {
        <path class="gaze" d="M 0 {@event_lane} L -12 {-0.74 * @event_lane} H 12 Z"/>
      }
      if @happening is some(:sight(_)) { <path class="sightline" d="M 0 0 V {@event_lane}"/> }
      if beat.cover() is some(cover) { <Interchange lane={lane_of(cover)}/> }
      for index, line in desk.house.lines key index {
        if line.serves(step / steps_per_stop) {
          <Call index={index} step={step} is_sounding={beat.noises.has(line.sound)}/>
        }
      }
    </g>
    <g transform={@place.upright()}><Breath beat={beat}/></g>
    if ride.falls_overdue(desk.house, beat) { <Overdue beat={beat} place={@place}/> }
    if @happening is some(happening) {
      <Fitted disc={event_disc(@plan, step)}><Happening happening={happening}/></Fitted>
    }
  </g>
}

// One line's station at one step.
view Call(index: Size, step: Size, is_sounding: Bool) {
  live sound = desk.house.lines[index].sound
  live station = desk.tune.loops[index].station_at(step)

  if stations.pointed == (index, @station) {
    <circle class="pointed sound-{@sound.name}" cy={lanes[index]} r="13"/>
  }
  <circle
    class="reach sound-{@sound.name}"
    cy={reach_lanes[index]}
    r="13"
    // The keyboard and screen readers reach the same station on its loop.
    role="presentation"
    on.pointerenter={stations.point_at(index, @station)}
    on.pointerleave={stations.point_away()}
    on.click={stations.tap(index, @station)}
  />
  <circle
    class="call sound-{@sound.name}"
    class.noise={is_sounding}
    cy={lanes[index]}
    r={if is_sounding { 4.5 + F64(@sound.loudness) * 1.2 } else { 1.8 }}
  />
}

// What you do on one step.
view Breath(beat: Beat) {
  if beat.giggle is some(loudness) {
    <Giggle loudness={loudness} is_heard={beat.is_giggle_heard() and not desk.is_free}/>
  }
  if beat.is_snore { <Snore is_heard={beat.is_snore_heard()}/> }
}

// If your own station is taken, this goes in the gap between four stations, where it hides none.
view Overdue(beat: Beat, place: Place) {
  is_crowded = beat.is_snore or beat.giggle is not none
  spot = if is_crowded {
    place.moved(along: -track.step_length / 2.0, aside: lanes[1] / 2.0)
  } else {
    place
  }

  <g transform={spot.upright()}><Doubt is_small={is_crowded}/></g>
}

fn is_seen(thing: Sight) -> Bool {
  // The draft has no travelcard, and shows all its sights.
  lodging = desk.lodging else return true
  wallet.card_for(lodging).sights.has(thing) or service.trip?.sights.has(thing) == true
}

view Happening(happening: Event) {
  match happening {
    :noise(sound) => <Fixture made={sound}/>
    :glance => <Glance/>
    :sight(thing) => <Sighting seen={if is_seen(thing) { thing } else { none }}/>
  }
}
