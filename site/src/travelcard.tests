import ./house { House, Stop }
import ./samples { cottage, tune_of }

test "a sight that's seen twice on one ride counts once" {
  path = Stop { name: "Path", events: [(2, :sight(:snail)), (5, :sight(:snail))] }
  var trip = Ride(House { ..cottage, stops: [path] }, tune_of("gzo-xoo-ooo"))
  while trip.ending is none { trip.advance(true) }
  var card = Travelcard {}
  card.record(trip)
  expect card == Travelcard { has_reached_bed: true, most_giggles: 3, sights: [:snail] }
}
