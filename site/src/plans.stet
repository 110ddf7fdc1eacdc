// How each house is drawn: the way that the track winds through it, and the shapes behind that.
import ./level { Level }
import ./track { Track }

pub const width = 1060.0
pub const height = 770.0

pub data Plan {
  track: Track,
  // The stops' names are to the right of the track if this is 1, and to the left if it's -1.
  name_side: F64 = 1.0,
  // These are SVG paths, from the back to the front.
  grounds: Text,
  walls: Text,
  roof: Text,
  floors: Text,
  windows: List<(F64, F64)>,
  moon: (F64, F64),
}

// A staircase that rises from the ground at `x`, to the right or to the left.
fn stairs(x: Int, tread: Int) -> Text { " M {x} 748" + " v -30 h {tread}".repeat(6) }

const home = Plan {
  track: Track(70.0, 650.0, [
    :stop(:east), :stop(:east), :stop(:east), :link(:east, 14.0), :link(:northeast, 14.0),
    :stop(:northeast), :link(:north, 80.0), :link(:northwest, 110.0), :stop(:west), :stop(:west),
  ]),
  grounds: "M 0 748 H 1060 V 756 H 0 Z M 142 748 V 500 A 62 62 0 0 1 88 402 A 66 66 0 1 1 212 402"
    + " A 62 62 0 0 1 158 500 V 748 Z",
  walls: "M 306 748 V 205 H 1030 V 748 Z",
  roof: "M 280 205 L 440 45 H 800 V 10 H 850 V 45 H 896 L 1056 205 Z",
  floors: "M 306 440 H 800" + stairs(850, 30),
  windows: [(520.0, 128.0), (816.0, 128.0), (424.0, 500.0), (660.0, 500.0)],
  moon: (130.0, 110.0),
}

const cousins = Plan {
  track: Track(70.0, 650.0, [
    :stop(:east), :stop(:east), :stop(:east), :link(:east, 14.0), :link(:northeast, 14.0),
    :stop(:northeast), :link(:north, 84.0), :stop(:northwest), :link(:northwest, 14.0),
    :link(:west, 14.0), :stop(:west),
  ]),
  grounds: "M 0 748 H 1060 V 756 H 0 Z M 40 748 V 400 H 22 L 140 300 L 258 400 H 240 V 748 Z",
  walls: "M 306 748 V 500 H 450 V 116 H 1030 V 748 Z",
  roof: "M 424 116 L 740 6 L 1056 116 Z M 282 500 L 450 410 V 500 Z",
  floors: "M 450 420 H 760" + stairs(850, 30),
  windows: [(740.0, 72.0), (610.0, 490.0)],
  moon: (190.0, 140.0),
}

const gran = Plan {
  track: Track(990.0, 650.0, [
    :stop(:west), :stop(:west), :stop(:west), :link(:west, 14.0), :link(:northwest, 14.0),
    :stop(:northwest), :link(:north, 70.0), :link(:northeast, 100.0), :stop(:east), :stop(:east),
  ]),
  name_side: -1.0,
  grounds: "M 0 748 H 1060 V 756 H 0 Z M 912 748 V 510 H 830 L 880 430 H 850 L 920 300 L 990 430"
    + " H 960 L 1010 510 H 928 V 748 Z",
  walls: "M 30 748 V 220 H 754 V 748 Z",
  roof: "M 6 228 Q 30 60 170 56 V 14 H 226 V 56 H 600 Q 750 60 778 228 Z",
  floors: "M 260 450 H 754" + stairs(210, -30),
  windows: [(392.0, 142.0), (400.0, 505.0), (636.0, 505.0)],
  moon: (930.0, 110.0),
}

const boat = Plan {
  track: Track(70.0, 110.0, [
    :stop(:east), :link(:east, 14.0), :link(:southeast, 14.0), :stop(:southeast),
    :link(:southeast, 24.0), :link(:east, 24.0), :stop(:east), :link(:east, 75.0),
    :link(:southeast, 120.0), :link(:south, 80.0), :link(:southwest, 120.0), :stop(:west),
    :stop(:west), :stop(:west),
  ]),
  name_side: -1.0,
  grounds: "M 0 215 H 230 L 400 420 H 0 Z M 0 640 q 53 -24 106 0 t 106 0 t 106 0 t 106 0 t 106 0"
    + " t 106 0 t 106 0 t 106 0 t 106 0 t 106 0 V 756 H 0 Z",
  walls: "M 14 420 H 480 V 172 H 1010 V 420 H 1046 Q 1040 690 900 690 H 190 Q 40 690 14 420 Z",
  roof: "M 462 172 V 150 Q 640 112 860 126 V 60 H 912 V 132 L 1028 150 V 172 Z",
  floors: "M 480 420 H 850",
  windows: [],
  moon: (640.0, 56.0),
}

const flat = Plan {
  track: Track(330.0, 655.0, [
    :stop(:east), :stop(:east), :link(:east, 15.0), :link(:northeast, 70.0), :stop(:north),
    :link(:northwest, 70.0), :link(:west, 15.0), :stop(:west), :stop(:west), :link(:west, 60.0),
    :link(:northwest, 80.0), :link(:north, 86.0), :link(:northeast, 80.0), :link(:east, 60.0),
    :stop(:east), :stop(:east),
  ]),
  grounds: "M 0 748 H 1060 V 756 H 0 Z M 150 440 H 172 V 748 H 150 Z M 990 748 V 380 H 1054 V 748 Z"
    + " M 10 748 V 520 H 90 V 748 Z",
  walls: "M 140 24 H 965 V 748 H 566 V 440 H 140 Z",
  roof: "M 126 6 H 979 V 24 H 126 Z",
  floors: "M 566 440 H 750",
  windows: [(670.0, 505.0)],
  moon: (62.0, 100.0),
}

const hotel = Plan {
  track: Track(70.0, 655.0, [
    :stop(:east), :stop(:east), :stop(:east), :link(:east, 90.0), :link(:northeast, 100.0),
    :link(:north, 84.0), :link(:northwest, 100.0), :link(:west, 170.0), :stop(:west), :stop(:west),
    :link(:northwest, 100.0), :link(:north, 84.0), :link(:northeast, 100.0), :stop(:east),
    :stop(:east), :stop(:east),
  ]),
  grounds: "M 0 748 H 1060 V 756 H 0 Z",
  walls: "M 84 104 H 1020 V 748 H 306 V 530 H 84 Z",
  roof: "M 66 104 L 150 8 L 206 72 H 470 A 84 70 0 0 1 634 72 H 898 L 954 8 L 1038 104 Z"
    + " M 84 530 H 306 V 552 H 62 Z",
  floors: "M 306 542 H 850 M 250 317 H 1020",
  windows: [],
  moon: (770.0, 36.0),
}

pub table plan_of(level: Level) -> Plan {
  :home    => home
  :cousins => cousins
  :gran    => gran
  :boat    => boat
  :flat    => flat
  :hotel   => hotel
}
