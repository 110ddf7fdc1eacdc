// The indicator board above the map.
import ./announcer
import ./desk
import ./service

live notice = if service.trip?.ending is some(ending) {
  announcer.last_call(ending)
} else if service.trip is some(trip) {
  announcer.commentary(desk.house, service.position, trip.sights)
} else if desk.is_free {
  announcer.free_play
} else if desk.is_drafting {
  announcer.draft_forecast(desk.house, desk.tune, desk.beats)
} else {
  announcer.forecast(desk.house, desk.tune, desk.beats)
}

pub view Board() {
  <div class="board tone-{@notice.tone.name}" role="status">
    <p class="headline">{@notice.headline}</p>
    <p class="detail">{@notice.detail}</p>
  </div>
}
