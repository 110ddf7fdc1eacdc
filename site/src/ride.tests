import ./samples { cottage, tune_of }

const alibi = "gzo-xoo-ooo"

fn ride_with(text: Str, peeks: [Int] = []) -> Ride {
  var ride = Ride(cottage, tune_of(text))
  while ride.ending is none { ride.advance(peeks.has(ride.passed)) }
  ride
}

test "a good alibi rides all the way" {
  ride = ride_with(alibi)
  expect (ride.ending, ride.passed, ride.giggles_hidden()) == (some(:in_bed), 24, 8)
  expect ride.sights.is_empty()
}

test "the ride ends at the first giggle that's heard" {
  ride = ride_with("gzoo-xoo-ooo")
  expect (ride.ending, ride.passed, ride.giggles_hidden()) == (some(:caught(:giggle)), 4, 1)
}

test "the ride ends on the tenth step if every snore is drowned out" {
  ride = ride_with("gzo-xxo-ooo")
  expect (ride.ending, ride.passed) == (some(:caught(:no_snore)), 9)
}

test "an open eye sees the sights, and is caught only on the very step of a glance" {
  lucky = ride_with(alibi, peeks: [2, 8, 10])
  expect lucky.ending == :in_bed and lucky.sights == [:snail]
  unlucky = ride_with(alibi, peeks: [9])
  expect (unlucky.ending, unlucky.passed) == (some(:caught(:peek)), 9)
}

test "with both eyes shut, the ride ends where the forecast says" (taps: List<(u8, u8)>) {
  var tune = tune_of("gzogzo-xooxoo-oooo")
  for (which, station) in taps {
    edit edited = tune.loops[which % 3]
    _ = edited.tap(station % edited.length())
  }

  var ride = Ride(cottage, tune)
  while ride.ending is none { ride.advance(false) }
  expect ride.passed == (first_trouble(cottage, journey.beats(cottage, tune)) else 24)
}

test "when several things give you away at once, a giggle comes first and a peek last" {
  // Suspicion reaches its limit at step 9, which is also the step of the glance.
  (text, how) = each(("ooooooooog-ooo-ooo", Giveaway.giggle), ("ooo-ooo-ooo", Giveaway.no_snore))
  ride = ride_with(text, peeks: [9])
  expect (ride.ending, ride.passed) == (some(:caught(how)), 9)
}
