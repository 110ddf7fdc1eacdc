import ./level { Level }
import ./samples { annex, forged, home_blank, our_house }

test "in every house, a link reads back as the same tune" (
  stock: Level?,
  is_free: Bool,
  edits: List<(u8, u8, Bool)>,
) {
  venue = Venue { lodging: if stock is some(level) { :stock(level) } else { annex() }, is_free }
  var tune = venue.opening()
  for (which, number, is_tap) in edits {
    edit edited = tune.loops[which % tune.loops.size]
    if is_tap { _ = edited.tap(number % edited.length()) } else { edited.resize(number % 20) }
  }

  expect parse(write(venue, tune)) == (venue, tune)
}

test "a tune from free play can't be passed off as a puzzle's" {
  tune = "ggg-xxxx-xxx-xxx"
  expect parse("home-free/{tune}") is not none and parse("home/{tune}") is none
}

test "a link that has been sent goes on opening the same house" {
  sent = "built.guNX0myDbC2gSUR8SU91ciBIb3VzZYPjiM6j2McMpgPfMK6nXPFQWm_DqydzIEdhdGUgIzIvMwFhYg"
    + "XBdNfAsTJHRG9vcm1hdAFhYgXAy6hKQ29hdCBIb29rcwFhYgTBdNfARONLVGhpcmQgU3RhaXIBYWICwZWGwD"
    + "Q8R0xhbmRpbmcBYWIDwMuoR1RveSBCb3gBYWIDwXTXwCnmpAZYCBgnu0stepmb9v8ABAgQwBPoBQAECALADC"
    + "4DAgMIAsBhWwUAAwgDwIfxAsBGEFgab29nb296LXhveG9vb29vLXhveG8teG9veHg.house/oooo-oooo-oo"
    + "o-ooo/2913591938"
  expect parse(sent) == (Venue { lodging: our_house() }, our_house().opening())
  expect puzzle(our_house()) == sent
}

test "a built house's link is refused if it's cut short anywhere, or any letter is wrong" {
  sent = write(Venue { lodging: our_house() }, our_house().answer())
  for at in 0..sent.size {
    start = sent.first_bytes(at)
    rest = sent.strip_prefix(sent.first_bytes(at + 1)) else panic("it has no beginning")
    expect parse(start) is none and parse("{start}{rest}") is none
    for wrong in ["A", "o", "7"] {
      altered = "{start}{wrong}{rest}"
      expect altered == sent or parse(altered) is none
    }
  }
}

test "a well-formed link is refused if its house breaks a limit, or its answer doesn't reach Bed" {
  expect parse(forged(it => it.house.patience = 13)) is not none
  for refused in [
    forged(it => it.house.patience = 11),
    forged(it => it.house.patience = 14),
    forged(it => it.house.lines[1].sound = :dog),
    forged(it => it.house.lines[1].sound = :creak),
    forged(it => it.house.lines[1].last_stop = 6),
    forged(it => it.house.lines[1].allowance = 17),
    forged(it => it.house.lines[3].allowance = 2),
    forged(it => it.house.stops[1].tickle = 0),
    forged(it => it.house.stops[1].name = ""),
    forged(it => it.house.stops[1].events.push((5, :noise(:bell)))),
    forged(it => it.house.stops[0].events.clear()),
    forged(it => it.house.stops.clear()),
    forged(it => it.house.lines.clear()),
    forged(it => it.title = "W".repeat(17)),
    forged(it => it.level = :hotel),
    forged(it => it.title = "Home", answer: home_blank),
  ] {
    expect parse(refused) is none
  }
}
