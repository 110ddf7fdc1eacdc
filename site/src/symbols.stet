// The symbols that the map and its key share. Each is drawn inside an SVG, around the origin.
import icons
import ./pictures { Badge }
import ./sight { Sight }
import ./sound { Sound }

const burst = "M 0 -17 L 4 -11 L 12 -13 L 11 -5 L 17 0 L 11 5 L 12 13 L 4 11 L 0 17 L -4 11"
  + " L -12 13 L -11 5 L -17 0 L -11 -5 L -12 -13 L -4 -11 Z"

pub view Giggle(loudness: Int, is_heard: Bool) {
  <g class="giggle" class.heard={is_heard}>
    if is_heard { <path d={burst}/> } else { <circle r="9.5"/> }
    <text>"{loudness}"</text>
  </g>
}

// Joins a giggle to the noise that hides it, which is `lane` away.
pub view Interchange(lane: F64) {
  <path class="interchange-edge" d="M 0 0 V {lane}"/>
  <path class="interchange" d="M 0 0 V {lane}"/>
}

pub view Snore(is_heard: Bool) {
  <g class="snore" class.heard={is_heard}><circle r="9.5"/><text>"z"</text></g>
}

pub view Doubt(is_small: Bool) {
  <g class="doubt" class.small={is_small}><circle r="11"/><text>"?"</text></g>
}

pub view Fixture(made: Sound) {
  <g class="noise fixture sound-{made.name}">
    <title>"{made.label}, loudness {made.loudness}"</title>
    <Badge icon={pictures.of_sound(made)} radius={15.0}/>
  </g>
}

pub view Glance() {
  <g class="glance">
    <title>"The grown-up looks down here"</title>
    <Badge icon={icons.eye} radius={15.0}/>
  </g>
}

// A sight is a mystery until you've seen it.
pub view Sighting(seen: Sight?) {
  <g class="sight" class.seen={seen is not none}>
    <title>{seen?.label else "Something to see"}</title>
    <Badge
      icon={if seen is some(thing) { pictures.of_sight(thing) } else { icons.sparkles }}
      radius={15.0}
    />
  </g>
}
