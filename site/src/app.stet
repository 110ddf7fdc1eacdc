import widgets/dialog
import widgets/toasts
import widgets/tooltips
import ./board { Board }
import ./controls { Controls }
import ./desk
import ./ending { EndingDialog }
import ./keys
import ./loops_panel { LoopsPanel }
import ./map_key { MapKey }
import ./masthead { Masthead }
import ./moving
import ./other_tabs  // This is imported for its tasks.
import ./route_map { RouteMap }
import ./saves
import ./service
import ./sharing { BorrowedBanner }
import ./speaker { BrowserSpeaker, Speaker }
import ./shelf
import ./visitor_cards
import ./wallet
import ./workshop { Workshop }

with Speaker = BrowserSpeaker {}

// Nothing is played but a step of the route, a station's sample and the announcer's chime.
claim never uses Speaker.play except [service.sound_step, service.audition, service.announce]

// Speech can't be muffled, so it's kept to the announcer's last words.
claim never uses Speaker.say except [service.announce]

// Whatever is played is muffled unless your eye is open.
claim before Speaker.play(notes, _) {
  every note in notes { note.is_muffled == not service.is_eye_open }
}

// A house, with its tunes and stamps, is deleted only after you've said yes.
claim before moving.delete(_) { dialog.confirm returned true }
claim never uses shelf.remove except [moving.delete]
claim never uses saves.forget_tunes except [moving.delete]
claim never uses wallet.forget except [moving.delete]
claim never uses visitor_cards.forget except [wallet.forget]

view Page() {
  <div class="app dark" on.keydown={keys.press(event)}>
    <Masthead/>
    <main>
      <section class="journey" aria-label="The journey">
        if desk.is_borrowed { <BorrowedBanner/> }
        <Board/>
        <div class="map-frame"><RouteMap/></div>
        if not desk.is_free { <MapKey/> }
        <Controls/>
      </section>
      if desk.is_drafting { <Workshop/> } else { <LoopsPanel/> }
    </main>
    if service.trip is some(trip) and trip.ending is some(ending) and not service.announce.running {
      if desk.lodging is some(lodging) {
        <EndingDialog lodging={lodging} finished={trip} ending={ending}/>
      }
    }
    <dialog.ConfirmDialog/>
    <tooltips.Tooltips/>
    <toasts.ToastList/>
  </div>
}
