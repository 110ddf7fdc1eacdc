// The buttons that start and stop the trains, and how you and the grown-up are bearing up.
import icons { Icon }
import ./desk
import ./journey { most_held }
import ./service

pub view Controls() {
  live beat = desk.beats[service.position]

  <div class="controls">
    <button
      class="primary depart"
      on.click={if service.is_aboard { service.stop() } else { service.depart() }}
    >
      <Icon name={if service.is_aboard { icons.square } else { icons.play }}/>
      if service.is_aboard { "Put me down" } else { "Carry me in" }
    </button>
    <button
      on.click={if service.mode == :rehearsing { service.stop() } else { service.rehearse() }}
    >
      <Icon name={if service.mode == :rehearsing { icons.square } else { icons.repeat }}/>
      if service.mode == :rehearsing { "Stop" } else { "Rehearse" }
    </button>
    <button class="eye" class.open={service.is_eye_open} on.click={service.blink()}>
      <Icon name={if service.is_eye_open { icons.eye } else { icons.eye_closed }}/>
      if service.is_eye_open { "Shut your eye" } else { "Open one eye" }
    </button>
    <div class="gauges">
      <Gauge label="Giggles" kind="urge" amount={@beat.urge} limit={most_held}/>
      <Gauge label="Suspicion" kind="doubt" amount={@beat.doubt} limit={desk.house.patience}/>
    </div>
  </div>
}

view Gauge(label: Str, kind: Literal, amount: Int, limit: Int) {
  live shown = min(amount, limit)

  <span aria-hidden="true">{label}</span>
  <div
    class="gauge gauge-{kind}"
    role="progressbar"
    aria-label={label}
    aria-valuemin="0"
    aria-valuemax={limit}
    aria-valuenow={@shown}
  >
    <div style.width="{100 * @shown / limit}%"></div>
  </div>
}
