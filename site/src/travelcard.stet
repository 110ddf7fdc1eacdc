// The stamps that someone has earned in one house.
import json { Json }
import ./house { sights_per_house }
import ./lodging { Lodging }
import ./ride { Ride }
import ./sight { Sight }

pub data Travelcard {
  has_reached_bed: Bool = false,
  most_giggles: Int = 0,
  sights: List<Sight> = [],
}

pub Travelcard is Json

pub fn Travelcard.record(edit self, trip: Ride) {
  // Only a ride that reaches Bed counts, and no ride takes anything away.
  claim if trip.ending != some(:in_bed) { identical(self, old self) } else { @has_reached_bed }
  claim @most_giggles >= old @most_giggles
  claim every sight in old @sights { @sights.has(sight) }

  // It gains just what the ride had.
  claim if trip.ending == some(:in_bed) {
    @most_giggles == max(old @most_giggles, trip.giggles_hidden()) and every sight: Sight {
      @sights.has(sight) == ((old @sights).has(sight) or trip.sights.has(sight))
    }
  }

  // Seeing the same thing again never gets you nearer to a stamp.
  claim every sight: Sight {
    @sights.count_of(sight) <= max((old @sights).count_of(sight), 1)
  }

  if trip.ending != :in_bed { return }
  @merge(Travelcard {
    has_reached_bed: true,
    most_giggles: trip.giggles_hidden(),
    sights: trip.sights,
  })
}

// Adds what was earned on another card for the same house.
pub fn Travelcard.merge(edit self, other: Travelcard) {
  claim @has_reached_bed == (old @has_reached_bed or other.has_reached_bed)
  claim @most_giggles == max(old @most_giggles, other.most_giggles)
  claim every sight: Sight {
    @sights.has(sight) == ((old @sights).has(sight) or other.sights.has(sight))
      and @sights.count_of(sight) <= max((old @sights).count_of(sight), 1)
  }

  @has_reached_bed = @has_reached_bed or other.has_reached_bed
  @most_giggles = max(@most_giggles, other.most_giggles)
  for sight in other.sights {
    if not @sights.has(sight) { @sights.push(sight) }
  }
}

// Each house's name, and its card.
pub type Cards = Map<Text, Travelcard>

pub fn merge_cards(edit cards: Cards, others: Cards) {
  for name, other in others { cards.get_or_insert(name, Travelcard {}).merge(other) }
}

pub data Stamp { key name: Text, goal: Text, progress: Text, is_earned: Bool }

pub fn Travelcard.stamps(self, lodging: Lodging) -> List<Stamp> {
  claim result.size == 3
  claim result[0].name == "Tucked in" and result[0].is_earned == @has_reached_bed
  claim result[1].name == "Nosy" and result[1].is_earned == (@sights.size >= 3)
  claim result[2].name == "Cheeky" and result[2].is_earned == (@most_giggles >= lodging.cheek())

  cheek = lodging.cheek()
  [
    Stamp {
      name: "Tucked in",
      goal: "Reach Bed",
      progress: "Reach Bed",
      is_earned: @has_reached_bed,
    },
    Stamp {
      name: "Nosy",
      goal: "See {sights_per_house} sights",
      progress: "{@sights.size} of {sights_per_house} sights",
      is_earned: @sights.size >= sights_per_house,
    },
    Stamp {
      name: "Cheeky",
      goal: "Hide {cheek} giggles",
      progress: "{@most_giggles} of {cheek} giggles",
      is_earned: @most_giggles >= cheek,
    },
  ]
}
