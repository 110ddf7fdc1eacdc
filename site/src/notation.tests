import ./samples { cottage, tune_of }

test "a tune reads back as it was written, whatever was done to it" (edits: List<(u8, u8, Bool)>) {
  var tune = tune_of("ooo-ooo-ooo")
  for (which, number, is_tap) in edits {
    edit edited = tune.loops[which % 3]
    if is_tap { _ = edited.tap(number % edited.length()) } else { edited.resize(number % 20) }
  }

  expect parse(cottage, write(tune)) == tune
}

test "text that isn't a tune for this house is refused" {
  text = each(
    "",
    "goz-xoo",
    "goz-xoo-xoo-xoo",
    "go-xoo-xoo",
    "goz-xoo-xxxx",
    "goz-goo-xoo",
    "goz-xoé-xoo",
  )
  expect parse(cottage, text) is none
}
