// The buttons that start and stop the trains, and how you and the grown-up are bearing up.
import icons { Icon }
import ./desk
import ./drafting
import ./journey { most_held }
import ./service

pub view Controls() {
  live beat = desk.beats[service.position]

  <div class="controls">
    if desk.is_puzzle { <RideButton/> }
    if desk.is_drafting {
      <button class="primary depart" on.click={drafting.open_house()}>"Open the house"</button>
    }
    <RehearseButton/>
    <button class="eye" class.open={service.is_eye_open} on.click={service.blink()}>
      <Icon name={if service.is_eye_open { icons.eye } else { icons.eye_closed }}/>
      if service.is_eye_open { "Shut your eye" } else { "Open one eye" }
    </button>
    if not desk.is_free {
      <div class="gauges">
        <Gauge label="Giggles" kind="urge" amount={@beat.urge} limit={most_held}/>
        <Gauge label="Suspicion" kind="doubt" amount={@beat.doubt} limit={desk.house.patience}/>
      </div>
    }
  </div>
}

view RideButton() {
  <button class="primary depart" on.click={service.toggle_ride()}>
    <Icon name={if service.is_aboard { icons.square } else { icons.play }}/>
    if service.is_aboard { "Put me down" } else { "Carry me in" }
  </button>
}

view RehearseButton() {
  live is_on = service.mode == :rehearsing

  <button class.primary={desk.is_free} on.click={service.toggle_rehearsal()}>
    <Icon name={if @is_on { icons.square } else { icons.repeat }}/>
    if @is_on { "Stop" } else if desk.is_free { "Play" } else { "Rehearse" }
  </button>
}

view Gauge(label: Str, kind: Literal, amount: Int, limit: Int) {
  live capped = min(amount, limit)

  <span aria-hidden="true">{label}</span>
  <div
    class="gauge gauge-{kind}"
    role="progressbar"
    aria-label={label}
    aria-valuemin="0"
    aria-valuemax={limit}
    aria-valuenow={@capped}
  >
    <div style.width="{100 * @capped / limit}%"></div>
  </div>
}
