// The clock in the middle of each station.
import gpu { Buffer }
import graphics { RenderPass }
import math { tau }
import shading { Quad, Rgba, Vec2, direction, round, srgb }
import ../rules/region { Town }
import ./lens { Lens, angle_of, center_of, distance_to_segment }

const enamel = srgb(0xf1ead8)
const iron = srgb(0x11151d)

data Station { center: Vec2, clock_radius: F32 }

pub fn draw_clocks(edit pass: RenderPass, lens: Lens, time: F64) {
  stations = Town.all.map(town => Station {
    center: center_of(town),
    clock_radius: if town.rank == :village { 0.85 } else { 1.25 },
  })

  hours = F32(time / 60.0 % 12.0)
  pass.draw_quads(
    Buffer.of(stations),
    :alpha,
    station => Quad.square(station.center, station.clock_radius + lens.pixel),
    (pixel, station) => station.clock_color(pixel.position_2d(), hours, lens),
  )
}

fn Station.clock_color(self, at: Vec2, hours: F32, lens: Lens) -> Rgba {
  on_face = (at - @center) / @clock_radius
  minute_hand = distance_to_segment(on_face, Vec2.zero(), pointing(hours) * 0.8) - 0.07
  hour_hand = distance_to_segment(on_face, Vec2.zero(), pointing(hours / 12) * 0.46) - 0.08
  nearest_mark = direction(round(angle_of(on_face) / tau * 12) / 12 * tau)
  mark = distance_to_segment(on_face, nearest_mark * 0.76, nearest_mark * 0.88) - 0.025
  ink = max(
    lens.coverage(min(minute_hand, hour_hand) * @clock_radius),
    lens.coverage(mark * @clock_radius) * 0.7,
  )
  enamel.mix(iron, ink).with_alpha(lens.coverage((on_face.length() - 1) * @clock_radius))
}

fn pointing(turns: F32) -> Vec2 { direction((turns - 0.25) * tau) }
