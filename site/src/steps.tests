import ./samples { tune_of }

const first = Version { tune: tune_of("goo-ooo-ooo") }
const second = Version { tune: tune_of("ogo-ooo-ooo") }
const third = Version { tune: tune_of("oog-ooo-ooo") }

test "keys are one step, until the typing is finished or something else changes" {
  var steps = Steps()
  steps.record(first, is_typed: true)
  (is_finished, is_typed) = each((false, true), (true, true), (false, false))
  if is_finished { steps.finish_typing() }
  steps.record(second, is_typed: is_typed)
  expect steps.go(:back, third) == if is_typed and not is_finished { first } else { second }
}

test "keys put an end to Redo, unless they're taken back" {
  var steps = Steps()
  steps.record(first)
  expect steps.go(:back, second) == first
  steps.record(first, is_typed: true)
  expect steps.can_go(:back) and steps.go(:forward, third) is none
  expect steps.take_back_keys(third) == first and steps.is_typing()
  expect not steps.can_go(:back) and steps.go(:forward, first) == second
}

test "a step that changes nothing is passed over, in both directions" {
  var steps = Steps()
  for before in [first, second, second] { steps.record(before) }
  expect steps.go(:back, third) == second and steps.go(:back, second) == first
  expect steps.go(:forward, first) == second and steps.go(:forward, second) == third
}

test "an Undo that changes nothing doesn't cut short a value that's being typed" {
  var steps = Steps()
  before = each(first, second)
  steps.record(before)
  _ = steps.take_back_keys(first)
  _ = steps.go(:back, first)
  expect steps.is_typing() == (before == first)
}
