// A badge on the map shrinks if it would touch another, as on neighbouring steps or lanes.
import ./track { Place }

// A badge at its full size. The radius includes its outline.
pub data Disc { place: Place, radius: F64 }

const gap = 0.5

fn distance(from: Place, to: Place) -> F64 { (from.x - to.x).hypot(from.y - to.y) }

// Two that overlap both shrink by the same share, until there's a gap. `all` has this one too.
pub fn Disc.scale_among(self, all: [Disc]) -> F64 {
  var scale = 1.0
  for other in all {
    if other.place == @place { continue }
    scale = min(scale, (distance(@place, other.place) - gap) / (@radius + other.radius))
  }

  scale
}

fn disc_at(x: F64, radius: F64) -> Disc {
  Disc { place: Place { x, y: 0.0, heading: :east }, radius }
}

test "only the badges that would overlap shrink" {
  all = [disc_at(0.0, 10.0), disc_at(20.5, 15.0), disc_at(51.0, 15.0)]
  expect all.map(disc => disc.scale_among(all)) == [0.8, 0.8, 1.0]
}
