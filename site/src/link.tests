test "in every house, a link reads back as the same tune" (
  venue: Venue,
  edits: List<(u8, u8, Bool)>,
) {
  var tune = venue.opening()
  for (which, number, is_tap) in edits {
    edit chosen = tune.loops[which % tune.loops.size]
    if is_tap { _ = chosen.tap(number % chosen.length()) } else { chosen.resize(number % 20) }
  }

  expect parse(write(venue, tune)) == (venue, tune)
}

test "a tune from free play can't be passed off as a puzzle's" {
  tune = "ggg-xxxx-xxx-xxx"
  expect parse("home-free/{tune}") is not none and parse("home/{tune}") is none
}
