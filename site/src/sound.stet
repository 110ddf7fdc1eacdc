// Everything that can be heard on the way to bed.

pub type Loudness = Int where 1 <= it <= 5

// A giggle's loudness here is its least, since it grows while it's held in.
pub table Sound | label: Str        | loudness: Loudness {
  giggle        | "You"             | 1
  snore         | "Snore"           | 1
  clock         | "Clock"           | 2
  tap           | "Dripping tap"    | 2
  footsteps     | "Footsteps"       | 3
  keys          | "Keys"            | 3
  cat           | "Cat"             | 3
  dog           | "Dog"             | 4
  pipes         | "Pipes"           | 4
  washer        | "Washing machine" | 5
  creak         | "Creak"           | 5
  door          | "Door"            | 5
  bell          | "Bell"            | 4
}

// How to play gives these three in words.
claim Sound.creak.loudness == 5 and Sound.door.loudness == 5 and Sound.bell.loudness == 4
