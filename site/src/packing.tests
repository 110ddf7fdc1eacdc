import ./samples { draft_of, each_level, home_with }

test "a draft reads back as it was packed" {
  packed = draft_of(each_level())
  renamed = packed.changed(:name(0, "Zoë's Gate #2/3")) else panic("that name is refused")
  expect unpack(pack(renamed)) == renamed
}

test "no beginning of a packed draft is a draft" {
  text = pack(home_with([]))
  for size in 0..text.size { expect unpack(text.first_bytes(size)) is none }
}
