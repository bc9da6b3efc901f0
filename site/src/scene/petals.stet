// A station blooms: it has a petal for each way that trains leave it, where their crowd waits.
import math { tau }
import shading { Vec2, cos, direction, sin, vec2 }
import ../rules/network { Livery, Network }
import ../rules/region { Town }
import ../rules/timetable { Direction, Way }
import ./circuit { station_radius }
import ./lens { angle_of, center_of, region_middle, region_size }
import ./tracks { Tracks }

pub const way_count = Livery.all.size * 2
pub const petal_count = way_count * Town.all.size

pub fn way_number(way: Way) -> Int { Int(way.livery) * 2 + Int(way.direction) }

pub fn petal_number(town: Town, way: Way) -> Int { Int(town) * way_count + way_number(way) }

// A petal starts `stem` kilometers from its station's `center`. `berth` is the place on the tracks
// where its crowd's train will stand.
pub data Petal { center: Vec2, heading: Vec2 = Vec2.zero(), stem: F32 = 0, berth: F32 = 0 }

// Every petal, by its number. Most of them belong to no line, and stay empty.
pub fn arrange(lines: Network, laid: Tracks) -> List<Petal> {
  var petals =
    List.filled_by(petal_count, i => Petal { center: center_of(Town.all[i / way_count]) })
  for town in Town.all {
    for WayOut { way, stop, angle } in ways_out(lines, town) {
      edit petal = petals[petal_number(town, way)]
      petal.heading = direction(angle)
      petal.stem = station_radius(lines, town) + 0.5
      petal.berth = laid.berths_of(way)[stop]
    }
  }

  petals
}

// A way out of a station, which of its stops that station is, and the angle of its petal.
data WayOut { way: Way, stop: Size, angle: F32 }

// They're in order, clockwise. Each petal points at its next stop, as nearly as its neighbors
// allow.
fn ways_out(lines: Network, town: Town) -> List<WayOut> {
  var found = List<WayOut>()
  for line in lines.lines {
    for heading in Direction.all {
      stops = if heading == :outward { line.stops } else { line.stops.reversed() }
      stop = stops.find(town) else continue
      next = stops.get(stop + 1) else continue
      angle = angle_of(center_of(next) - center_of(town))
      found.push(WayOut { way: Way { livery: line.livery, direction: heading }, stop, angle })
    }
  }

  found.sort_by(out => out.angle)
  spread(edit found)
  found
}

// Petals that are this many radians apart only touch if their crowds are very large.
const petal_gap: F32 = 0.5

// Neighbors that are too close give way equally, until none are. If there are too many for the
// usual gap, they share the circle.
fn spread(edit ways: [WayOut]) {
  gap = min(petal_gap, tau / F32(max(ways.size, 1)))
  var is_crowded = true
  while is_crowded {
    is_crowded = false
    for i in 0..ways.size {
      next = (i + 1) % ways.size
      overlap = ways[i].angle + gap - ways[next].angle - (if next == 0 { tau } else { 0 })
      if overlap > 0.001 {
        ways[i].angle -= overlap / 2
        ways[next].angle += overlap / 2
        is_crowded = true
      }
    }
  }
}

// A name needs this many radians between its middle and a petal, and reaches about this many
// kilometers across or up from its station's outer ring.
const name_gap: F32 = 0.87
const name_reach = vec2(13, 4)

// Which way a town's name is from its station: below if the petals leave room, or else above, or
// else in the widest gap between them. It stays below if it would be off the map.
pub fn name_heading(lines: Network, town: Town) -> Vec2 {
  (angles, below) = (ways_out(lines, town).map(out => out.angle), vec2(0, 1))
  side =
    [below, -below].first_where(it => angles.all(angle => direction(angle).dot(it) < cos(name_gap)))
  heading = side else widest_gap(angles)
  far_end = center_of(town) + heading * (name_reach + station_radius(lines, town))
  spare = region_size / 2 - (far_end - region_middle).abs()
  if spare.x > 0 and spare.y > 0 { heading } else { below }
}

fn widest_gap(angles: [F32]) -> Vec2 {
  gaps = List.filled_by(angles.size, i => (angles[i], angles.get(i + 1) else angles[0] + tau))
  (from, to) = gaps.max_by(((start, end)) => end - start) else panic("there are no petals")
  direction((from + to) / 2)
}

// Each person stands on the outline of a petal that's just large enough for those before them, so
// its area is in proportion to the crowd. A large one is plumper, so as not to reach the next
// town. `around` goes from 0.0 to 1.0 along the outline.
pub fn Petal.standing_room(self, rank: F32, around: F32) -> Vec2 {
  (length, angle) = (rank.pow(0.38) * 0.68, around * tau)
  width = rank * 0.03 / length
  along = (1 - cos(angle)) / 2
  across = sin(angle) * sin(angle / 2)
  @center + @heading * (@stem + along * length) + @heading.perpendicular() * (across * width)
}
