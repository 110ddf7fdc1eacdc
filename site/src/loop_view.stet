// One line's loop, with its stations to tap.
import icons { Icon }
import extra/gestures
import widgets/list_keys
import ./desk
import ./drags
import ./house { steps_per_stop }
import ./keys { is_chord }
import ./line { Loop, Mark }
import ./oval
import ./pictures { Badge }
import ./service
import ./stations

pub view LoopView(index: Size, arranged: Loop) {
  live is_away = not arranged.line.serves(service.position / steps_per_stop)

  <section
    class="loop sound-{arranged.line.sound.name}"
    class.away={@is_away}
    aria-label={arranged.line.sound.label}
  >
    <Legend arranged={arranged}/>
    if @is_away { <p class="absence">"out of earshot"</p> }
    <Circuit index={index} arranged={arranged}/>
  </section>
}

view Legend(arranged: Loop) {
  live sound = arranged.line.sound

  <header>
    <h3><Icon name={pictures.of_sound(@sound)}/>{@sound.label}</h3>
    if arranged.line.is_yours() {
      <p>"Tap once to giggle, twice to snore"</p>
    } else {
      <p>"Loudness " <b>"{@sound.loudness}"</b></p>
      if not desk.is_free {
        <p class="allowance" class.full={arranged.is_full()}>
          "{arranged.sounding()} of {arranged.line.allowance} used"
        </p>
      }
    }
  </header>
}

type Part = station(Size) | arrow(change: Int)

// A press on a loop, which turns out to be either a tap on one of its parts or a drag of the track.
data Grip { length: Int, part: Part?, distance: F64 = 0.0 }

// A house's loops share one scale, which is as large as their lengths and their number allow.
live width = max(
  oval.width_for(desk.house.lines.map(each => each.longest).max() else line.longest_loop),
  80.0 * F64(max(desk.house.lines.size, 4)),
)

view Circuit(index: Size, arranged: Loop) {
  var pointers = gestures.Pointers.new()
  var grip: Grip? = none

  // A part reports its press just before the same event reaches the <svg>.
  var pressed: Part? = none

  fn press(event: PointerEvent) {
    part = @pressed.take()
    if event.button != 0 { return }
    @pointers.press(event)
    @grip = Grip { length: arranged.length(), part }
    drags.begin(index)
  }

  fn pull(event: PointerEvent) {
    motion = @pointers.move(event) else return
    held = @grip else return
    distance = held.distance + motion.dx * @width / event.width
    drags.pull(index, held.length + oval.stations_in(distance))
    @grip = Grip { ..held, distance }
  }

  fn lift(event: PointerEvent) {
    is_tap = @pointers.lift(event)
    held = @grip.take() else return
    drags.finish(index)
    if not is_tap { return }
    match held.part {
      some(:station(station)) if station < arranged.length() => stations.tap(index, station)
      some(:arrow(change)) => desk.resize(index, arranged.length() + change)
      else => {}
    }
  }

  fn let_slip(event: PointerEvent) {
    @pointers.cancel(event)
    @grip = none
    drags.cancel(index)
  }

  <svg
    class="circuit"
    class.locked={service.is_aboard}
    viewBox="0 0 {@width} {oval.height}"
    on.pointerdown={press(event)}
    on.pointermove={pull(event)}
    on.pointerup={lift(event)}
    on.pointercancel={let_slip(event)}
  >
    <path class="room" d={oval.path(arranged.line.longest)}/>
    <Handle index={index} arranged={arranged} on.press={@pressed = :arrow(value)}/>
    <path class="rail" d={oval.path(arranged.length())}/>
    for station, mark in arranged.marks key station {
      <Station
        index={index}
        arranged={arranged}
        station={station}
        mark={mark}
        on.press={@pressed = :station(station)}
      />
    }
    <circle
      class="train"
      r="20"
      transform={oval.translation(arranged.length(), arranged.station_at(service.position))}
    />
  </svg>
}

view Handle(index: Size, arranged: Loop, on.press: Int) {
  fn press_key(event: KeyEvent) {
    if is_chord(event) { return }
    length = match event.key {
      "ArrowRight" | "ArrowUp" => arranged.length() + 1
      "ArrowLeft" | "ArrowDown" => arranged.length() - 1
      "Home" => arranged.line.shortest
      "End" => arranged.line.longest
      else => return
    }

    event.prevent_default()
    desk.resize(index, length)
  }

  <g
    class="handle"
    transform="translate({oval.right_edge(arranged.length())} {oval.middle})"
    role="slider"
    aria-disabled={service.is_aboard}
    tabindex="0"
    aria-label="{arranged.line.sound.label} length"
    aria-valuemin={arranged.line.shortest}
    aria-valuemax={arranged.line.longest}
    aria-valuenow={arranged.length()}
    on.keydown={press_key(event)}
  >
    <path class="coupling" d="M 0 0 H 24"/>
    <rect x="23" y="-13" width="48" height="26" rx="13"/>
    <path class.spent={arranged.length() == arranged.line.shortest} d="M 34 -4 l -4 4 l 4 4"/>
    <text x="47">"{arranged.length()}"</text>
    <path class.spent={arranged.length() == arranged.line.longest} d="M 60 -4 l 4 4 l -4 4"/>
    <path class="arrow shorter" d="M 14 -22 H 45 V 22 H 14 Z" on.pointerdown={on.press(-1)}/>
    <path class="arrow longer" d="M 49 -22 H 84 V 22 H 49 Z" on.pointerdown={on.press(1)}/>
  </g>
}

table state_label(mark: Mark) -> Str {
  :silent => "silent"
  :noise  => "sounding"
  :giggle => "giggle"
  :snore  => "snore"
}

view Station(index: Size, arranged: Loop, station: Size, mark: Mark, on.press) {
  fn press_key(event: KeyEvent) {
    if is_chord(event) { return }
    if event.key == "Enter" or event.key == " " {
      if not event.repeat { stations.tap(index, station) }
    } else {
      move = list_keys.move_for(event.key, :row) else return
      next = list_keys.item_after(move, station, arranged.length(), :wrap, _ => true) else return
      Window.focus("station-{index}-{next}")
    }

    event.prevent_default()
  }

  <g
    id="station-{index}-{station}"
    class="station {mark.name}"
    transform={oval.translation(arranged.length(), station)}
    role="button"
    aria-disabled={service.is_aboard}
    tabindex={if station == 0 { 0 } else { -1 }}
    aria-label="{arranged.line.sound.label} {station + 1}, {state_label(mark)}"
    aria-current={if arranged.station_at(service.position) == station { "step" } else { none }}
    on.pointerenter={stations.point_at(index, station)}
    on.pointerleave={stations.point_away()}
    on.focus={stations.point_at(index, station)}
    on.blur={if stations.pointed == (index, station) { stations.point_away() }}
    on.pointerdown={on.press()}
    // A screen reader's click comes with no pointer. A real one goes to the <svg>, which holds it.
    on.click={if event.click_count == 0 { stations.tap(index, station) }}
    on.keydown={press_key(event)}
  >
    <circle class="reach" class.pointed={stations.pointed == (index, station)} r="21"/>
    match mark {
      :silent => <g><circle class="dot" r="10.5"/><text>"{station + 1}"</text></g>
      :snore => <g><circle class="dot" r="15"/><text>"z"</text></g>
      :noise | :giggle => <Badge icon={pictures.of_sound(arranged.line.sound)} radius={15.0}/>
    }
  </g>
}
