// The ticket that you're handed when a ride is over.
import icons { Icon }
import widgets/dialog
import ./announcer
import ./desk
import ./lodging { Lodging }
import ./moving
import ./passenger { Passenger }
import ./pictures
import ./ride { Ending, Ride }
import ./service
import ./shelf
import ./stamps { Stamps }
import ./wary

pub view EndingDialog(lodging: Lodging, finished: Ride, ending: Ending) {
  <dialog.Dialog class="ending" aria-label="The end of the ride" on.close={service.stop()}>
    <svg class="portrait" viewBox="-38 -36 76 62" aria-hidden="true">
      <Passenger
        expression={if ending == :in_bed { :innocent } else { :caught }}
        is_eye_open={false}
      />
    </svg>
    <h2>{announcer.farewell(ending)}</h2>
    match ending {
      :caught(how) => <p>{announcer.reason(how, desk.house.stop_at(finished.passed).name)}</p>
      :in_bed => <Souvenirs lodging={lodging} finished={finished}/>
    }
    <footer>
      <button autofocus on.click={service.stop()}>"Back to the car"</button>
      if ending == :in_bed and shelf.after(lodging) is some(next) {
        <button class="primary" on.click={moving.open(next)}>"On to {next.title()}"</button>
      }
    </footer>
  </dialog.Dialog>
}

view Souvenirs(lodging: Lodging, finished: Ride) {
  <p>
    "You got away with {finished.giggles_hidden()} giggles, and your feet never touched the floor."
  </p>
  if wary.is_on { <p>"And the grown-up was wary, too."</p> }
  <ul class="souvenirs">
    for seen in finished.sights {
      <li><Icon name={pictures.of_sight(seen)}/>{announcer.sighting(seen)}</li>
    }
  </ul>
  <Stamps lodging={lodging}/>
}
