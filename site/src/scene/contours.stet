// Contours of how far one can get from a town: by train to any station, and then on by bicycle.
import gpu { Buffer }
import graphics { RenderPass, Texture }
import shading { Rgb, Vec2, abs, exp, floor, fract, mix, round, saturate, smoothstep, srgb }
import ../rules/region { Town }
import ./lens { Lens, center_of }

pub const band_minutes = 30
pub const band_colors: [u32; _] = [0xfff0a8, 0x9df0a0, 0x45d2cf, 0x5590f5, 0x8d62d9]
const band_lights = band_colors.map(srgb)
const cycling_minutes_per_kilometer: F32 = 4

// Any time beyond the last contour.
const out_of_reach: F32 = 240

data Source { center: Vec2, minutes: F32 }

// `strength` goes from 0.0 to 1.0 as the contours fade in.
pub type Contours { sources: List<Source>, strength: F32 = 0 }

pub fn Contours.new() -> Contours {
  Contours {
    sources: Town.all.map(town => Source { center: center_of(town), minutes: out_of_reach }),
  }
}

// Eases toward the minutes that it takes to reach each town. With none, the contours fade away.
pub fn Contours.follow(edit self, reach: List<Int?>?, seconds: F32) {
  @strength = saturate(@strength + seconds * (if reach is none { -4 } else { 4 }))
  minutes = reach else return
  for i, edit source in @sources {
    wanted = if minutes[i] is some(needed) { min(F32(needed), out_of_reach) } else { out_of_reach }
    source.minutes = mix(wanted, source.minutes, exp(-seconds * 7))
  }
}

// The alpha of `land` says where it's dry.
pub fn Contours.draw(self, edit pass: RenderPass, lens: Lens, land: Texture) {
  if @strength == 0 { return }
  (sources, strength) = (Buffer.of(@sources), @strength)
  pass.fill_with_alpha(:premultiplied, pixel => {
    var minutes = out_of_reach
    for source in sources.items() {
      minutes = min(
        minutes,
        source.minutes
          + (pixel.position_2d() - source.center).length() * cycling_minutes_per_kilometer,
      )
    }

    // The land is dimmed underneath, so that its own colors don't muddy the bands.
    light_at(minutes, lens).with_alpha(0.55) * (strength * land.sample(pixel.uv).a)
  })
}

// Each band is brightest at its outer edge, and has a fainter line halfway across.
fn light_at(minutes: F32, lens: Lens) -> Rgb {
  (bands, last) = (minutes / band_minutes, F32(band_colors.size))
  band_width = band_minutes / cycling_minutes_per_kilometer
  nearest_edge = round(bands).clamp(1, last)
  edge = lens.coverage(abs(bands - nearest_edge) * band_width - lens.pixel * 0.6)
  halfway = lens.coverage(abs(fract(bands) - 0.5) * band_width - lens.pixel * 0.3)
  wash = if bands < last {
    0.02 + smoothstep(0.6, 1.2, fract(bands)) * 0.05 + halfway * 0.05
  } else {
    0
  }

  band_light(floor(bands)) * wash + band_light(nearest_edge - 1) * (edge * 0.45)
}

fn band_light(band: F32) -> Rgb { band_lights[band.to_int_clamped(0, band_lights.size - 1)] }
