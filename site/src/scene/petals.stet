// A station blooms: it has a petal for each way that trains leave it, where their crowd waits.
import math { tau }
import shading { Vec2, cos, direction, modulo, sin }
import ../rules/network { Livery, Network }
import ../rules/region { Town }
import ../rules/timetable { Way }
import ./circuit { station_radius }
import ./lens { angle_of, center_of }
import ./tracks { Tracks }

pub const way_count = Livery.all.size * 2
pub const petal_count = way_count * Town.all.size

pub fn way_number(way: Way) -> Int { Int(way.livery) * 2 + Int(way.direction) }

pub fn petal_number(town: Town, way: Way) -> Int { Int(town) * way_count + way_number(way) }

// A petal starts `stem` kilometers from its station's `center`. `berth` is the place on the tracks
// where its crowd's train will stand.
pub data Petal { center: Vec2, heading: Vec2 = Vec2.zero(), stem: F32 = 0, berth: F32 = 0 }

// Every petal, by its number. Most of them belong to no line, and stay empty.
pub fn arrange(lines: Network, laid: Tracks) -> List<Petal> {
  var petals =
    List.filled_by(petal_count, i => Petal { center: center_of(Town.all[i / way_count]) })
  hops = timetable.hops(lines).filter(hop => hop.service.series == :hourly)
  for town in Town.all {
    leaving = hops.filter(hop => hop.from == town).sorted_by(hop => bearing(town, hop.to))
    angles = spread(leaving.map(hop => bearing(town, hop.to)))
    for i, hop in leaving {
      stop =
        hops.filter(other => other.service == hop.service).find(hop) else panic("a hop is missing")
      edit petal = petals[petal_number(town, hop.service.way())]
      petal.heading = direction(angles[i])
      petal.stem = station_radius(lines, town) + 0.5
      petal.berth = laid.berths_of(hop.service.way())[stop]
    }
  }

  petals
}

// A little to the left of the track that leads there.
fn bearing(from: Town, to: Town) -> F32 {
  modulo(angle_of(center_of(to) - center_of(from)) - 0.55, tau)
}

// Spaces sorted angles evenly around the circle, and keeps them as near as it can to where they
// were. So a crowd leans toward where it's going, and isn't on top of another.
fn spread(wanted: [F32]) -> List<F32> {
  gap = tau / F32(wanted.size)
  var pull = Vec2.zero()
  for i, angle in wanted { pull += direction(angle - F32(i) * gap) }
  List.filled_by(wanted.size, i => angle_of(pull) + F32(i) * gap)
}

// Each person stands on the outline of a petal that's just large enough for those before them, so
// its area is in proportion to the crowd. A large one is plumper, so as not to reach the next
// town. `around` goes from 0.0 to 1.0 along the outline.
pub fn Petal.standing_room(self, rank: F32, around: F32) -> Vec2 {
  (length, angle) = (rank.pow(0.38) * 0.68, around * tau)
  width = rank * 0.03 / length
  along = (1 - cos(angle)) / 2
  across = sin(angle) * sin(angle / 2)
  @center + @heading * (@stem + along * length) + @heading.perpendicular() * (across * width)
}
