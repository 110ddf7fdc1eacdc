const dog = Line { sound: :dog, shortest: 3, longest: 5, allowance: 2, first_stop: 1, last_stop: 2 }
const yours = Line { ..dog, sound: :giggle }

fn loop_of(line: Line, marks: [Mark]) -> Loop {
  Loop.checked(line, marks) else panic("the line doesn't allow that")
}

test "a station of yours goes from silent to a giggle, to a snore, and back" {
  var own = loop_of(yours, [:silent, :silent, :silent])
  for expected in [Mark.giggle, Mark.snore, Mark.silent] {
    expect own.tap(1)
    expect own.marks == [:silent, expected, :silent]
  }
}

test "a full line takes no more noises until one is taken off" {
  var barks = loop_of(dog, [:noise, :noise, :silent])
  expect not barks.tap(2)
  expect barks.tap(0)
  expect barks.tap(2)
  expect barks.marks == [:silent, :noise, :noise]
}

test "a loop stretches and shrinks only as far as its limits" {
  var barks = loop_of(dog, [:noise, :silent, :silent, :noise])
  barks.resize(99)
  expect barks.marks == [:noise, :silent, :silent, :noise, :silent]
  barks.resize(-4)
  expect barks.marks == [:noise, :silent, :silent]
}

test "the dog can't giggle, and you can't bark" {
  expect Loop.checked(dog, [:giggle, :silent, :silent]) is none
  expect Loop.checked(yours, [:noise, :silent, :silent]) is none
}

test "under new limits, a loop takes the nearest length, and keeps its first sounding stations" {
  barks = loop_of(dog, [:silent, :noise, :silent, :noise])
  expect barks.fitted_to(Line { ..dog, longest: 3 }).marks == [:silent, :noise, :silent]
  expect barks.fitted_to(Line { ..dog, shortest: 5, allowance: 1 }).marks
    == [:silent, :noise, :silent, :silent, :silent]
  expect barks.fitted_to(Line { ..dog, sound: :cat, allowance: 9 }).marks == barks.marks
}
