// The six houses, from the easiest to the hardest.
import ./house { House, Stop }
import ./line { Length, Line, longest_loop }
import ./sound { Sound }

fn line_of(sound: Sound, lengths: (Length, Length), allowance: Size, stops: (Size, Size)) -> Line {
  Line {
    sound,
    shortest: lengths.0,
    longest: lengths.1,
    allowance,
    first_stop: stops.0,
    last_stop: stops.1,
  }
}

pub const home = House {
  stops: [
    Stop { name: "Gravel", events: [(5, :sight(:snail))] },
    Stop { name: "Doormat", events: [(5, :glance)] },
    Stop { name: "Coat Hooks", events: [(4, :sight(:biscuits))] },
    Stop { name: "Third Stair", events: [(2, :noise(:creak))] },
    Stop { name: "Landing", events: [(3, :glance)] },
    Stop { name: "Toy Box", events: [(3, :sight(:rocket))] },
  ],
  lines: [
    line_of(:giggle, lengths: (4, 8), allowance: longest_loop, stops: (0, 5)),
    line_of(:footsteps, lengths: (4, 8), allowance: 2, stops: (0, 3)),
    line_of(:dog, lengths: (3, 8), allowance: 2, stops: (2, 5)),
    line_of(:keys, lengths: (3, 8), allowance: 3, stops: (0, 2)),
  ],
  patience: 12,
}

pub const cousins = House {
  stops: [
    Stop { name: "Wheelie Bins", events: [(4, :sight(:squirrel))] },
    Stop { name: "Back Door", events: [(0, :noise(:door)), (4, :glance)] },
    Stop { name: "Hanging Socks", tickle: 2, events: [(3, :sight(:shirt))] },
    Stop { name: "Stair Gate", events: [(2, :glance)] },
    Stop { name: "Airing Cupboard", events: [(4, :sight(:present))] },
    Stop { name: "Bunk Ladder", events: [(3, :glance)] },
  ],
  lines: [
    line_of(:giggle, lengths: (6, 8), allowance: longest_loop, stops: (0, 5)),
    line_of(:footsteps, lengths: (4, 5), allowance: 2, stops: (0, 5)),
    line_of(:washer, lengths: (5, 9), allowance: 2, stops: (1, 3)),
    line_of(:keys, lengths: (3, 7), allowance: 2, stops: (0, 1)),
    line_of(:dog, lengths: (5, 9), allowance: 2, stops: (3, 5)),
  ],
  patience: 12,
}

pub const gran = House {
  stops: [
    Stop { name: "Garden Gate", events: [(5, :sight(:rabbit))] },
    Stop { name: "Umbrella Stand", events: [(0, :noise(:door)), (3, :glance)] },
    Stop { name: "Best China", events: [(0, :sight(:toffees)), (5, :glance)] },
    Stop { name: "Whiskery Kiss", tickle: 2, events: [(2, :noise(:creak))] },
    Stop { name: "Old Photos", events: [(4, :glance)] },
    Stop { name: "Eiderdown", events: [(2, :sight(:glasses))] },
  ],
  lines: [
    line_of(:giggle, lengths: (7, 10), allowance: longest_loop, stops: (0, 5)),
    line_of(:clock, lengths: (3, 5), allowance: 2, stops: (1, 5)),
    line_of(:cat, lengths: (5, 8), allowance: 2, stops: (2, 4)),
    line_of(:footsteps, lengths: (4, 6), allowance: 2, stops: (0, 2)),
    line_of(:pipes, lengths: (7, 11), allowance: 2, stops: (3, 5)),
  ],
  patience: 12,
}

pub const boat = House {
  stops: [
    Stop { name: "Towpath", events: [(4, :sight(:heron))] },
    Stop { name: "Wobbly Plank", tickle: 2, events: [(0, :glance), (3, :noise(:creak))] },
    Stop { name: "Ship's Bell", events: [(2, :glance), (6, :noise(:bell))] },
    Stop { name: "Porthole", events: [(2, :sight(:fish)), (6, :glance)] },
    Stop { name: "Bead Curtain", tickle: 2, events: [(5, :glance)] },
    Stop { name: "Galley", events: [(2, :sight(:moon))] },
  ],
  lines: [
    line_of(:giggle, lengths: (9, 12), allowance: longest_loop, stops: (0, 5)),
    line_of(:dog, lengths: (5, 8), allowance: 1, stops: (0, 3)),
    line_of(:tap, lengths: (3, 6), allowance: 2, stops: (2, 5)),
    line_of(:footsteps, lengths: (4, 7), allowance: 3, stops: (0, 2)),
    line_of(:pipes, lengths: (5, 8), allowance: 3, stops: (3, 5)),
  ],
  patience: 12,
}

pub const flat = House {
  stops: [
    Stop { name: "Bike Racks", events: [(5, :sight(:bicycle))] },
    Stop { name: "Letterboxes", events: [(0, :noise(:door)), (2, :glance)] },
    Stop { name: "The Lift", tickle: 2, events: [(3, :glance), (7, :noise(:bell))] },
    Stop { name: "Long Corridor", events: [(2, :sight(:pizza)), (6, :glance)] },
    Stop { name: "Wrong Key", events: [(5, :glance)] },
    Stop { name: "Shoes Off", tickle: 2, events: [(5, :sight(:tortoise))] },
    Stop { name: "Night Light", events: [(1, :glance)] },
  ],
  lines: [
    line_of(:giggle, lengths: (7, 9), allowance: longest_loop, stops: (0, 6)),
    line_of(:footsteps, lengths: (4, 6), allowance: 3, stops: (0, 3)),
    line_of(:keys, lengths: (3, 6), allowance: 2, stops: (2, 4)),
    line_of(:washer, lengths: (10, 13), allowance: 3, stops: (4, 6)),
    line_of(:cat, lengths: (5, 6), allowance: 2, stops: (5, 6)),
  ],
  patience: 11,
}

pub const hotel = House {
  stops: [
    Stop { name: "Red Carpet", events: [(6, :glance)] },
    Stop { name: "Revolving Door", events: [(2, :noise(:door)), (5, :sight(:piano))] },
    Stop { name: "Potted Palm", tickle: 2, events: [(0, :glance), (3, :noise(:bell))] },
    Stop { name: "Ballroom", events: [(1, :glance), (5, :sight(:cake))] },
    Stop { name: "Ice Machine", events: [(0, :glance)] },
    Stop { name: "Feather Duster", tickle: 2, events: [(2, :noise(:creak))] },
    Stop { name: "Wrong Room", events: [(1, :glance), (4, :sight(:ghost)), (7, :glance)] },
    Stop { name: "Pillow Mint" },
  ],
  lines: [
    line_of(:giggle, lengths: (10, 13), allowance: longest_loop, stops: (0, 7)),
    line_of(:pipes, lengths: (7, 9), allowance: 2, stops: (1, 7)),
    line_of(:keys, lengths: (6, 9), allowance: 2, stops: (2, 6)),
    line_of(:clock, lengths: (3, 4), allowance: 1, stops: (4, 7)),
    line_of(:footsteps, lengths: (5, 8), allowance: 3, stops: (0, 4)),
  ],
  patience: 13,
}
