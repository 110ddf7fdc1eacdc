// One line's loop, with its stations to tap.
import icons { Icon }
import extra/gestures
import widgets/list_keys
import ./desk
import ./drags
import ./house { steps_per_stop }
import ./keys { is_chord }
import ./line { Loop, Mark }
import ./oval
import ./pictures { Badge }
import ./service
import ./stations

pub view LoopView(index: Size, shown: Loop) {
  live is_away = not shown.line.serves(service.position / steps_per_stop)

  <section
    class="loop sound-{shown.line.sound.name}"
    class.away={@is_away}
    aria-label={shown.line.sound.label}
  >
    <Legend shown={shown}/>
    if @is_away { <p class="absence">"out of earshot"</p> }
    <Circuit index={index} shown={shown}/>
  </section>
}

view Legend(shown: Loop) {
  live sound = shown.line.sound

  <header>
    <h3><Icon name={pictures.of_sound(@sound)}/>{@sound.label}</h3>
    if shown.line.is_yours() {
      <p>"Tap once to giggle, twice to snore"</p>
    } else {
      <p>"Loudness " <b>"{@sound.loudness}"</b></p>
      if not desk.is_free {
        <p class="allowance" class.full={shown.is_full()}>
          "{shown.sounding()} of {shown.line.allowance} used"
        </p>
      }
    }
  </header>
}

type Part = station(Size) | arrow(change: Int)

// A press on a loop, which turns out to be either a tap on one of its parts or a drag of the track.
data Grip { length: Int, part: Part?, distance: F64 = 0.0 }

// A house's loops share one scale, which is as large as their lengths and their number allow.
live width = max(
  oval.width_for(desk.house.lines.map(each => each.longest).max() else line.longest_loop),
  80.0 * F64(max(desk.house.lines.size, 4)),
)

view Circuit(index: Size, shown: Loop) {
  var pointers = gestures.Pointers.new()
  var grip: Grip? = none

  // A part reports its press just before the same event reaches the <svg>.
  var pressed: Part? = none

  fn press(event: PointerEvent) {
    part = @pressed.take()
    if event.button != 0 { return }
    @pointers.press(event)
    @grip = Grip { length: shown.length(), part }
    drags.begin(index)
  }

  fn pull(event: PointerEvent) {
    motion = @pointers.move(event) else return
    held = @grip else return
    distance = held.distance + motion.dx * @width / event.width
    drags.pull(index, held.length + oval.stations_in(distance))
    @grip = Grip { ..held, distance }
  }

  fn lift(event: PointerEvent) {
    is_tap = @pointers.lift(event)
    held = @grip.take() else return
    drags.finish(index)
    if not is_tap { return }
    match held.part {
      some(:station(station)) if station < shown.length() => stations.tap(index, station)
      some(:arrow(change)) => desk.resize(index, shown.length() + change)
      else => {}
    }
  }

  fn let_slip(event: PointerEvent) {
    @pointers.cancel(event)
    @grip = none
    drags.cancel(index)
  }

  <svg
    class="circuit"
    class.locked={service.is_aboard}
    viewBox="0 0 {@width} {oval.height}"
    on.pointerdown={press(event)}
    on.pointermove={pull(event)}
    on.pointerup={lift(event)}
    on.pointercancel={let_slip(event)}
  >
    <path class="room" d={oval.path(shown.line.longest)}/>
    <Handle index={index} shown={shown} on.press={@pressed = :arrow(value)}/>
    <path class="rail" d={oval.path(shown.length())}/>
    for station, mark in shown.marks key station {
      <Station
        index={index}
        shown={shown}
        station={station}
        mark={mark}
        on.press={@pressed = :station(station)}
      />
    }
    <circle
      class="train"
      r="20"
      transform={oval.translation(shown.length(), shown.station_at(service.position))}
    />
  </svg>
}

view Handle(index: Size, shown: Loop, on.press: Int) {
  fn press_key(event: KeyEvent) {
    if is_chord(event) { return }
    length = match event.key {
      "ArrowRight" | "ArrowUp" => shown.length() + 1
      "ArrowLeft" | "ArrowDown" => shown.length() - 1
      "Home" => shown.line.shortest
      "End" => shown.line.longest
      else => return
    }

    event.prevent_default()
    desk.resize(index, length)
  }

  <g
    class="handle"
    transform="translate({oval.right_edge(shown.length())} {oval.middle})"
    role="slider"
    aria-disabled={service.is_aboard}
    tabindex="0"
    aria-label="{shown.line.sound.label} length"
    aria-valuemin={shown.line.shortest}
    aria-valuemax={shown.line.longest}
    aria-valuenow={shown.length()}
    on.keydown={press_key(event)}
  >
    <path class="coupling" d="M 0 0 H 24"/>
    <rect x="23" y="-13" width="48" height="26" rx="13"/>
    <path class.spent={shown.length() == shown.line.shortest} d="M 34 -4 l -4 4 l 4 4"/>
    <text x="47">"{shown.length()}"</text>
    <path class.spent={shown.length() == shown.line.longest} d="M 60 -4 l 4 4 l -4 4"/>
    <path class="arrow shorter" d="M 14 -22 H 45 V 22 H 14 Z" on.pointerdown={on.press(-1)}/>
    <path class="arrow longer" d="M 49 -22 H 84 V 22 H 49 Z" on.pointerdown={on.press(1)}/>
  </g>
}

table state_label(mark: Mark) -> Str {
  :silent => "silent"
  :noise  => "sounding"
  :giggle => "giggle"
  :snore  => "snore"
}

view Station(index: Size, shown: Loop, station: Size, mark: Mark, on.press) {
  fn press_key(event: KeyEvent) {
    if is_chord(event) { return }
    if event.key == "Enter" or event.key == " " {
      if not event.repeat { stations.tap(index, station) }
    } else {
      move = list_keys.move_for(event.key, :row) else return
      next = list_keys.item_after(move, station, shown.length(), :wrap, _ => true) else return
      Window.focus("station-{index}-{next}")
    }

    event.prevent_default()
  }

  <g
    id="station-{index}-{station}"
    class="station {mark.name}"
    transform={oval.translation(shown.length(), station)}
    role="button"
    aria-disabled={service.is_aboard}
    tabindex={if station == 0 { 0 } else { -1 }}
    aria-label="{shown.line.sound.label} {station + 1}, {state_label(mark)}"
    aria-current={if shown.station_at(service.position) == station { "step" } else { none }}
    on.pointerenter={stations.point_at(index, station)}
    on.pointerleave={stations.point_away()}
    on.focus={stations.point_at(index, station)}
    on.blur={if stations.pointed == (index, station) { stations.point_away() }}
    on.pointerdown={on.press()}
    // A screen reader's click comes with no pointer. A real one goes to the <svg>, which holds it.
    on.click={if event.click_count == 0 { stations.tap(index, station) }}
    on.keydown={press_key(event)}
  >
    <circle class="reach" class.pointed={stations.pointed == (index, station)} r="21"/>
    match mark {
      :silent => <g><circle class="dot" r="10.5"/><text>"{station + 1}"</text></g>
      :snore => <g><circle class="dot" r="15"/><text>"z"</text></g>
      :noise | :giggle => <Badge icon={pictures.of_sound(shown.line.sound)} radius={15.0}/>
    }
  </g>
}
