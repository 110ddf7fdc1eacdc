import ./samples { cottage, tune_of }

test "an interchange plays the noises and the giggle under them, in the stop's chord" {
  tune = tune_of("oooog-xoo-oxoo")
  expect notes(cottage, tune, 9, journey.beats(cottage, tune)[9], false) == [
    Note { sound: :keys, loudness: 3, pitch: -4, is_muffled: true },
    Note { sound: :dog, loudness: 4, pitch: 0, is_muffled: true },
    Note { sound: :giggle, loudness: 2, pitch: -4, is_muffled: true },
  ]
}
