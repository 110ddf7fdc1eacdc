import ./samples { cottage, tune_of }

fn forecast_for(text: Str) -> Text {
  tune = tune_of(text)
  notice = forecast(cottage, tune, journey.beats(cottage, tune))
  "{notice.headline}. {notice.detail}"
}

test "the forecast names the first trouble, and a remedy that could work" {
  (tune, beginning) = each(
    ("gzo-xoo-ooo", "Good service all the way to Bed. All 8 giggles"),
    (
      "zgo-ooo-ooo",
      "A giggle will be heard at Path. Hide it under a noise louder than 1. Try tapping Keys 2.",
    ),
    ("zzzzzzzzzzzg-ooo-oxxxooooooo", "A giggle will be heard at Hall. The louder lines are full."),
    ("zzzzzzzzzzzzg-ooo-ooo", "A giggle will be heard at Hall. Nothing there is louder than 4."),
    ("zzz-ooo-ooo", "A giggle will burst out at Stairs."),
    ("goo-xoo-ooo", "Too long without a snore at Hall."),
  )

  expect forecast_for(tune).starts_with(beginning)
}

test "a glance is announced from four steps before it until it's over" {
  steps = List.filled_by(cottage.steps(), step => step)
  expect steps.filter(step => commentary(cottage, step, []).tone == :warning) == [5, 6, 7, 8, 9]
  expect commentary(cottage, 10, []).detail == "The next stop is Stairs."
  expect commentary(cottage, 23, []).detail == "The next stop is Bed."
}
