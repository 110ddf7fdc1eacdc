// A level is one of the six houses that come with the page. Besides its House, it has a drawing, a
// pace, a story, a tune to start from, and a tune that reaches Bed.
import ./house { House, Tune }
import ./houses
import ./notation
import ./ride { Ride }

// `cheek` is how many giggles you have to get away with to earn that stamp.
pub table Level | title: Str        | step_time: Duration | cheek: Int {
  home          | "Home"            | 290ms               | 24
  cousins       | "The Cousins'"    | 270ms               | 30
  gran          | "Gran's Cottage"  | 300ms               | 24
  boat          | "The Houseboat"   | 280ms               | 26
  flat          | "Flat 3C"         | 250ms               | 28
  hotel         | "The Grand Hotel" | 240ms               | 28
}

pub table story(level: Level) -> Str {
  :home    => "You've been awake since the roundabout. Nobody needs to know."
  :cousins => "It's wash night, and the socks hang at just the height of your nose."
  :gran    => "Her clock hides only the smallest giggle, and there will be a kiss."
  :boat    => "Everything wobbles, everything drips, and the dog has one bark in him."
  :flat    => "The lift does that thing to your tummy."
  :hotel   => "Eight stops, and a grown-up who has forgotten the room number."
}

pub table house_of(level: Level) -> House {
  :home    => houses.home
  :cousins => houses.cousins
  :gran    => houses.gran
  :boat    => houses.boat
  :flat    => houses.flat
  :hotel   => houses.hotel
}

table opening_text(level: Level) -> Str {
  :home    => "oogooo-ooxo-ooxoo-xooox"
  :cousins => "ooogoog-oooxo-ooxooo-ooooox-oxooooo"
  :gran    => "oogoogoo-oxoo-ooxooo-ooxoo-ooooxoooo"
  :boat    => "googoooogo-xoooooo-oox-xooxo-xooooo"
  :flat    => "ogooogoo-oxooo-ooxo-oxoooooooooo-ooooxo"
  :hotel   => "gooogooogooo-xoooooo-ooxooo-oxo-xoooo"
}

table answer_text(level: Level) -> Str {
  :home    => "oogooz-xoxooooo-xoxo-xooxx"
  :cousins => "zogozog-xoxo-ooxxo-oxoxoo-oxoooxooo"
  :gran    => "zzgoogo-ooxox-xoooooxo-ooxoox-ooooxoxoo"
  :boat    => "gozzgoogo-oxoooo-oxox-xoxoxoo-xoxoxooo"
  :flat    => "oogzooogo-oxxoox-oxx-oooxooooxox-ooxox"
  :hotel   => "gzozoogoogo-oxoooxo-ooooxoox-oox-xooxox"
}

// Three of the answers need one more snore to get past a wary grown-up.
table wary_answer_text(level: Level) -> Str {
  :home    => "ozgooz-xoxooooo-xoxo-xooxx"
  :cousins => "zogozzg-xoxo-ooxxo-oxoxoo-oxoooxooo"
  :hotel   => "gzozoogzogo-oxoooxo-ooooxoox-oox-xooxox"
  else     => answer_text(level)
}

pub fn opening(level: Level) -> Tune {
  notation.parse(house_of(level), opening_text(level)) else panic("the house refuses its opening")
}

type Solution { house: House, tune: Tune }
  claim @house.accepts(@tune) and ride.reaches_bed(@house, @tune)

fn solution(solved_house: House, text: Str) -> Solution {
  tune = notation.parse(solved_house, text) else panic("the house refuses its answer")
  if not ride.reaches_bed(solved_house, tune) { panic("the answer doesn't reach Bed") }
  Solution { house: solved_house, tune }
}

// The build works these out, so a wrong answer stops it.
const solutions = Level.all.map(level => solution(house_of(level), answer_text(level)))

const wary_solutions =
  Level.all.map(level => solution(house_of(level).wary(), wary_answer_text(level)))

pub fn answer(level: Level) -> Tune {
  claim house_of(level).accepts(result) and ride.reaches_bed(house_of(level), result)

  solutions[Int(level)].tune
}

pub fn wary_answer(level: Level) -> Tune {
  claim house_of(level).accepts(result) and ride.reaches_bed(house_of(level).wary(), result)

  wary_solutions[Int(level)].tune
}

fn ride_asleep(level: Level, tune: Tune) -> Ride { ride.asleep(house_of(level), tune) }

// The build takes each answer for a ride, by the same code as the page does.
const solved = Level.all.filter(level => ride_asleep(level, answer(level)).ending == :in_bed)

// Every house has a rhythm that reaches Bed.
claim every level: Level { solved.has(level) }

// The grown-up's limit is 11 to 13, and a giggle builds by 1 at each step, or 2 at a ticklish stop.
claim every level: Level { 11 <= house_of(level).patience <= 13 }

claim every level: Level {
  every stop in house_of(level).stops { 1 <= stop.tickle <= 2 }
}

// A step has room for only one event, so a second would be neither drawn nor heard.
claim every level: Level {
  every stop in house_of(level).stops {
    every index in 1..stop.events.size { stop.events[index - 1].0 < stop.events[index].0 }
  }
}

// The map tells noises apart by their sounds, so a house's own noise must be on none of its lines.
claim every level: Level {
  every stop in house_of(level).stops {
    every (_, event) in stop.events {
      every line in house_of(level).lines { event != :noise(line.sound) }
    }
  }
}
