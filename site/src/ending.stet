// The ticket that you're handed when a ride is over.
import widgets/dialog
import ./announcer
import ./desk
import ./passenger { Passenger }
import ./ride { Ending, Ride }
import ./service

pub view EndingDialog(finished: Ride, ending: Ending) {
  <dialog.Dialog class="ending" aria-label="The end of the ride" on.close={service.stop()}>
    <svg class="portrait" viewBox="-38 -36 76 62" aria-hidden="true">
      <Passenger
        expression={if ending == :in_bed { :innocent } else { :caught }}
        is_eye_open={false}
      />
    </svg>
    <h2>{announcer.farewell(ending)}</h2>
    match ending {
      :caught(how) => <p>{announcer.reason(how, desk.house.stop_at(finished.passed).name)}</p>
      :in_bed => <p>
        "You got away with {finished.giggles_hidden()} giggles, and your feet never touched the floor."
      </p>
    }
    <footer>
      <button class="primary" autofocus on.click={service.stop()}>"Back to the car"</button>
    </footer>
  </dialog.Dialog>
}
