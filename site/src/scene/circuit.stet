// The shape of one line's track: a closed circuit that runs out and back, and goes clockwise around
// its own ring at every station.
import math { tau }
import shading { Vec2, clamp, direction, modulo }
import ../rules/network { Line, Network }
import ../rules/region { Town }
import ./lens { angle_of, center_of }

// A circuit's points are about this many kilometers apart.
pub const point_spacing: F32 = 0.3
const lane_width: F32 = 0.62

pub fn ring_radius(ring: Int) -> F32 { 2.15 + 1.05 * F32(ring) }

// The radius of a station's outermost ring.
pub fn station_radius(lines: Network, town: Town) -> F32 { ring_radius(lines.ring_count(town) - 1) }

// `berths` has the position in `points` at which a train stands for each call, out and then back.
pub data Circuit { points: List<Vec2>, berths: List<Size> }

data Arc { center: Vec2, radius: F32, start: F32, sweep: F32 }

fn Arc.point(self, progress: F32) -> Vec2 {
  @center + direction(@start + @sweep * progress) * @radius
}

pub fn Circuit.new(lines: Network, line: Line) -> Circuit {
  calls = line.stops + line.stops[1..line.stops.size - 1].reversed()
  arcs = List.filled_by(calls.size, i => {
    (before, after) = (calls[(i - 1).floor_mod(calls.size)], calls[(i + 1) % calls.size])
    arc_around(lines, line, before, calls[i], after)
  })

  var points = List<Vec2>(), berths = List<Size>()
  for i, arc in arcs {
    entered = points.size
    points.append(spaced(arc.radius * arc.sweep, progress => arc.point(progress)))
    berths.push((entered + points.size) / 2)
    (from, to) = (arc.point(1), arcs[(i + 1) % arcs.size].point(0))
    points.append(spaced((to - from).length(), progress => from.mix(to, progress)))
  }

  for _ in 0..7 { points = rounded(points) }
  Circuit { points, berths }
}

fn arc_around(lines: Network, line: Line, before: Town, town: Town, after: Town) -> Arc {
  (center, radius) = (center_of(town), ring_radius(lines.ring(line.livery, town)))
  start = angle_of(center_of(before) - center) + lane_angle(lines, line, before, town, radius)
  end = angle_of(center_of(after) - center) - lane_angle(lines, line, town, after, radius)
  Arc { center, radius, start, sweep: modulo(end - start, tau) }
}

// Trains keep left, and lines that join the same two towns run side by side. This is how far around
// a ring that moves the place where the track meets it.
fn lane_angle(lines: Network, line: Line, from: Town, to: Town, radius: F32) -> F32 {
  sharing = lines.lines.filter(other => are_neighbors(other.stops, from, to))
  lane = sharing.find(line) else panic("the line doesn't join those towns")
  clamp((F32(lane) + 0.5) * lane_width / radius, 0, 1).asin()
}

fn are_neighbors(stops: [Town], one: Town, other: Town) -> Bool {
  stops.find(one) is some(i) and stops.find(other) is some(j) and (i - j).abs() == 1
}

fn spaced(length: F32, point: fn(F32) -> Vec2) -> List<Vec2> {
  count = (length / point_spacing).round().to_int_clamped(1, 10_000)
  List.filled_by(count, i => point(F32(i) / F32(count)))
}

fn rounded(points: [Vec2]) -> List<Vec2> {
  count = points.size
  List.filled_by(
    count,
    i => (points[(i + count - 1) % count] + points[i] + points[(i + 1) % count]) / 3,
  )
}
