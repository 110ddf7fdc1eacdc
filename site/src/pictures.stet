// The icon for each sound and each sight.
import icons { Drawing, Icon }
import ./sight { Sight }
import ./sound { Sound }

pub table of_sound(sound: Sound) -> Drawing {
  :giggle    => icons.laugh
  :snore     => icons.moon
  :clock     => icons.clock
  :tap       => icons.droplet
  :footsteps => icons.footprints
  :keys      => icons.key_round
  :cat       => icons.cat
  :dog       => icons.dog
  :pipes     => icons.heater
  :washer    => icons.washing_machine
  :creak     => icons.activity
  :door      => icons.door_open
  :bell      => icons.bell
}

pub table of_sight(sight: Sight) -> Drawing {
  :snail    => icons.snail
  :biscuits => icons.cookie
  :rocket   => icons.rocket
  :squirrel => icons.squirrel
  :shirt    => icons.shirt
  :present  => icons.gift
  :rabbit   => icons.rabbit
  :toffees  => icons.candy
  :glasses  => icons.glasses
  :heron    => icons.bird
  :fish     => icons.fish
  :moon     => icons.moon
  :bicycle  => icons.bike
  :pizza    => icons.pizza
  :tortoise => icons.turtle
  :piano    => icons.piano
  :cake     => icons.cake
  :ghost    => icons.ghost
}

// An icon in a disc, for use inside an SVG, with its middle at the origin.
pub view Badge(icon: Drawing, radius: F64) {
  <circle class="disc" r={radius}/>
  <g class="glyph" transform="scale({radius / 18.0}) translate(-12 -12)"><Icon name={icon}/></g>
}
