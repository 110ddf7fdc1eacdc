import ./samples { cottage, tune_of }

fn journey(text: Str) -> List<Beat> { beats(cottage, tune_of(text)) }

fn steps_where(found: [Beat], is_wanted: fn(Beat) -> Bool) -> List<Int> {
  List.filled_by(found.size, step => step).filter(step => is_wanted(found[step]))
}

test "loops of different lengths drift, so only some of the giggles are hidden" {
  found = journey("gooo-xoo-ooo")
  expect steps_where(found, beat => beat.cover() == :keys) == [0, 12]
  expect steps_where(found, beat => beat.cover() == :creak) == [20]
  expect steps_where(found, beat => beat.is_giggle_heard()) == [4, 8, 16]
}

test "a line is heard only at the stops that it serves" {
  expect steps_where(journey("goo-ooo-xoo"), beat => beat.noises.has(:dog)) == [9, 12, 15]
}

test "a giggle is louder the longer it's held, and grows twice as fast where it's ticklish" {
  expect journey("ooog-ooo-ooo").filter_map(beat => beat.giggle) == [1, 1, 1, 1, 2, 2]
  expect journey("oooog-ooo-ooo").filter_map(beat => beat.giggle) == [2, 2, 2, 3]
  expect journey("ooooooog-ooo-ooo").filter_map(beat => beat.giggle) == [2, 2, 4]
}

test "a noise that's only as loud as a giggle doesn't hide it" {
  tied = journey("ooooooooooog-xxx-ooo")[11]
  expect tied.giggle == 3 and tied.is_giggle_heard()
  expect journey("ooooooooooog-xxx-oox")[11].cover() == :dog
}

test "a giggle that's never let out bursts through a snore, and nothing hides it" {
  found = journey("zzz-xxx-ooo")
  expect steps_where(found, beat => beat.is_burst()) == [16]
  expect found[16].giggle == 5 and found[16].is_giggle_heard() and not found[16].is_snore
}

test "only a snore in the quiet clears the grown-up's doubt" {
  expect journey("goz-ooxooo-ooo")[..7].map(beat => beat.doubt) == [1, 2, 3, 4, 5, 0, 1]
}
