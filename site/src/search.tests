import ./house { Offset, Stop }
import ./level { house_of }
import ./notation
import ./ride { reaches_bed }
import ./samples { belfry, cottage, each_level }

fn blank(house: House) -> Tune { Tune { loops: house.lines.map(each => Loop.silent(each)) } }

test "from silence, Teddy finds a way past a wary grown-up in each of the six" {
  harder = house_of(each_level()).wary()
  found = find(harder, blank(harder)) else panic("he found nothing")
  expect harder.accepts(found) and reaches_bed(harder, found)
}

test "he keeps the noises and giggles of his answer, if more snores are enough" {
  found = find(house_of(:home).wary(), level.answer(:home))
  expect found.map(tune => notation.write(tune)) == "zzgzzz-xoxooooo-xoxo-xooxx"
}

test "he finds nothing where there's nothing to find, and stops when his tries run out" {
  expect find(belfry().house().wary(), belfry().answer()) is none
  expect find(house_of(:hotel), blank(house_of(:hotel)), tries: 100) is none
}

// Every way to arrange a line, whether it's any use or not.
fn arrangements(limits: Line) -> List<Loop> {
  choices: List<Mark> = if limits.is_yours() {
    [:silent, :giggle, :snore]
  } else {
    [:silent, :noise]
  }

  var all = List<Loop>()
  for length in limits.shortest..=limits.longest {
    for number in 0..choices.size.pow(length) {
      marks = List.filled_by(length, at => choices[number / choices.size.pow(at) % choices.size])
      if Loop.checked(limits, marks) is some(allowed) { all.push(allowed) }
    }
  }

  all
}

fn small_house(patience: Size, keys_until: Size, bell_at: Offset) -> House {
  lines = [
    Line { ..cottage.lines[0], longest: 4 },
    Line { ..cottage.lines[1], longest: 5, allowance: 1, last_stop: keys_until },
    Line { ..cottage.lines[2], shortest: 4, longest: 5, allowance: 1, first_stop: 2, last_stop: 2 },
  ]
  hall = Stop { name: "Hall", events: [(bell_at, :noise(:bell))] }
  House { stops: [cottage.stops[0], hall, cottage.stops[2]], lines, patience }
}

fn can_be_solved(small: House) -> Bool {
  arrangements(small.lines[0]).any(yours => {
    arrangements(small.lines[1]).any(keys => {
      arrangements(small.lines[2])
        .any(dog => reaches_bed(small, Tune { loops: [yours, keys, dog] }))
    })
  })
}

expect can_be_solved(small_house(6, 1, 1)) and not can_be_solved(small_house(6, 0, 1))

test "in a small house, he finds a tune exactly when trying every tune does" {
  set_time_limit(120s)
  small = small_house(each(3, 4, 6), each(0, 1, 2), each(1, 3, 6))
  expect find(small, blank(small)).map(tune => reaches_bed(small, tune))
    == if can_be_solved(small) { some(true) } else { none }
}
