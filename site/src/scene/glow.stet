// The light that crowds cast on the land around them.
import graphics { Frame, Sampler, Texture }
import shading { Rgb, black, direction, exp, log2, transparent }
import ./lens { Lens }

pub const sampler = Sampler { repeats: false, most_mipmaps: 7 }

const sample_count = 32
const reach_kilometers: F32 = 3.2

// Turning by this much each time spreads samples evenly around a point.
const golden_angle: F32 = 2.4

pub fn blurred(edit frame: Frame, lights: Texture, lens: Lens) -> Texture {
  mip_level = log2(1.2 / lens.pixel)
  frame.render_to_texture(
    frame.width / 6 + 1,
    frame.height / 6 + 1,
    transparent,
    (edit pass) => pass.fill(pixel => {
      var sum = black
      for k in 0..sample_count {
        distance = F32(k) / sample_count
        offset = direction(F32(k) * golden_angle) * (reach_kilometers * distance)
        sum += lights.sample(pixel.uv + offset / lens.camera.size, mip_level).rgb()
          * (1 - distance).powi(2)
      }

      exposed(sum / sample_count) * 0.2
    }),
  )
}

// Brings any amount of light into the screen's range. A dense crowd keeps most of its hue, and only
// pales a little.
pub fn exposed(light: Rgb) -> Rgb {
  peak = max(max(light.r, light.g), max(light.b, 0.0001))
  (light * ((1 - exp(-peak)) / peak)).mix(light.map(amount => 1 - exp(-amount)), 0.45)
}
