// One line's loop, with its stations to tap.
import icons { Icon }
import widgets/list_keys
import ./desk
import ./line { Loop, Mark }
import ./oval
import ./pictures { Badge }

pub view LoopView(index: Size, shown: Loop) {
  <section class="loop sound-{shown.line.sound.name}" aria-label={shown.line.sound.label}>
    <Legend shown={shown}/>
    <Circuit index={index} shown={shown}/>
  </section>
}

view Legend(shown: Loop) {
  live sound = shown.line.sound

  <header>
    <h3><Icon name={pictures.of_sound(@sound)}/>{@sound.label}</h3>
    if shown.line.is_yours() {
      <p>"Tap once to giggle, twice to snore"</p>
    } else {
      <p>"Loudness " <b>"{@sound.loudness}"</b></p>
      <p class="allowance" class.full={shown.is_full()}>
        "{shown.sounding()} of {shown.line.allowance} used"
      </p>
    }
  </header>
}

view Circuit(index: Size, shown: Loop) {
  <svg class="circuit" viewBox="0 0 {oval.width} {oval.height}">
    <path class="rail" d={oval.path(shown.length())}/>
    for station, mark in shown.marks key station {
      <Station index={index} shown={shown} station={station} mark={mark}/>
    }
  </svg>
}

table state_label(mark: Mark) -> Str {
  :silent => "silent"
  :noise  => "sounding"
  :giggle => "giggle"
  :snore  => "snore"
}

view Station(index: Size, shown: Loop, station: Size, mark: Mark) {
  fn press_key(event: KeyEvent) {
    if event.key == "Enter" or event.key == " " {
      if not event.repeat { desk.tap(index, station) }
    } else {
      move = list_keys.move_for(event.key, :row) else return
      next = list_keys.item_after(move, station, shown.length(), :wrap, _ => true) else return
      Window.focus("station-{index}-{next}")
    }

    event.prevent_default()
  }

  <g
    id="station-{index}-{station}"
    class="station {mark.name}"
    transform={oval.translation(shown.length(), station)}
    role="button"
    tabindex={if station == 0 { 0 } else { -1 }}
    aria-label="{shown.line.sound.label} {station + 1}, {state_label(mark)}"
    on.click={desk.tap(index, station)}
    on.keydown={press_key(event)}
  >
    <circle class="reach" r="21"/>
    match mark {
      :silent => <g><circle class="dot" r="10.5"/><text>"{station + 1}"</text></g>
      :snore => <g><circle class="dot" r="15"/><text>"z"</text></g>
      :noise | :giggle => <Badge icon={pictures.of_sound(shown.line.sound)} radius={15.0}/>
    }
  </g>
}
