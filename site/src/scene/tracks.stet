// Every line's track, in one list of points. A place on the tracks is a position in that list.
import gpu { Buffer }
import graphics { RenderPass }
import shading { Quad, Rgb, Vec2, floor, fract, srgb }
import ../rules/network { Livery, Network }
import ../rules/timetable { Way }
import ./circuit { Circuit }
import ./lens { Lens, distance_to_segment }

// Each circuit's ends are repeated for this many points, so that a train can stand across the join.
const overlap = 16

data Rail { from: Vec2, to: Vec2, color: Rgb, livery: Livery }

// Each line's `berths` end with its first one again, at the far end of its points.
pub type Tracks {
  pub readonly points: Buffer<Vec2>,
  berths: Map<Livery, List<F32>>,
  rails: Buffer<Rail>,
}

pub fn Tracks.new(lines: Network) -> Tracks {
  var points = List<Vec2>(), berths = Map<Livery, List<F32>>(), rails = List<Rail>()
  for line in lines.lines {
    (shape, color) = (Circuit(lines, line), srgb(line.livery.color))
    (start, count) = (points.size + overlap, shape.points.size)
    for i in -overlap..count + shape.berths[0] + overlap {
      points.push(shape.points[i.floor_mod(count)])
    }

    for i in start..start + count {
      rails.push(Rail { from: points[i], to: points[i + 1], color, livery: line.livery })
    }

    berths[line.livery] =
      (shape.berths + [shape.berths[0] + count]).map(berth => F32(start + berth))
  }

  Tracks { points: Buffer.of(points), berths, rails: Buffer.of(rails) }
}

// Where the trains that go one way stand at each of their stops, in order.
pub fn Tracks.berths_of(self, way: Way) -> List<F32> {
  all = @berths.get(way.livery) else panic("the line has no track")
  match way.direction {
    :outward => all[..all.size / 2 + 1]
    :back => all[all.size / 2..]
  }
}

pub data Pose { at: Vec2, forward: Vec2 }

pub fn pose_at(points: Buffer<Vec2>, place: F32) -> Pose {
  forward = (point_at(points, place + 1) - point_at(points, place - 1)).normalize_or_zero()
  Pose { at: point_at(points, place), forward }
}

fn point_at(points: Buffer<Vec2>, place: F32) -> Vec2 {
  i = floor(place).to_int_clamped(0, 1_000_000)
  points.items()[i].mix(points.items()[i + 1], fract(place))
}

// The point that's x kilometers ahead and y to the left, which at a station is away from the clock.
pub fn Pose.beside(self, offset: Vec2) -> Vec2 {
  @at + @forward * offset.x - @forward.perpendicular() * offset.y
}

pub fn Pose.quad(self, reach: Vec2) -> Quad {
  Quad { center: @at, across: @forward * reach.x, down: @forward.perpendicular() * reach.y }
}

pub fn Tracks.draw(self, edit pass: RenderPass, lens: Lens, selected: Livery?) {
  radius = max(0.07, lens.pixel * 0.55)
  pass.draw_quads(
    @rails,
    :max,
    rail => Quad.stroke(rail.from, rail.to, radius * 1.5 + lens.pixel),
    (pixel, rail) => {
      emphasis: F32 = if selected == rail.livery { 1 } else { 0 }
      outside =
        distance_to_segment(pixel.position_2d(), rail.from, rail.to) - radius * (1 + emphasis * 0.5)
      (rail.color * (lens.coverage(outside) * (0.3 + emphasis * 0.55))).opaque()
    },
  )
}
