// The land and the sea, at dusk. They're only scenery, and trains cross both alike.
import shading {
  Rgb, Rgba, Vec2, abs, direction, exp, noise, saturate, sin, smoothstep, srgb, vec2,
}
import ./lens { Lens }

const deep_water = srgb(0x071427)
const shallows = srgb(0x0f2c4a)
const surf = srgb(0x35607f)
const meadow = srgb(0x19232f)
const forest = srgb(0x122229)
const rock = srgb(0x303750)

// The alpha is 1.0 on land and 0.0 on water.
pub fn color_at(at: Vec2, lens: Lens) -> Rgba {
  inland = distance_inland(at)
  dryness = lens.coverage(-inland)
  shore = lens.coverage(abs(inland) - lens.pixel * 0.3)
  water_color(-inland).mix(ground_color(at), dryness).mix(surf, shore * 0.6).with_alpha(dryness)
}

fn distance_inland(at: Vec2) -> F32 {
  bay = (at - vec2(-10, 105)).length() - 56
  open_sea = min((at - vec2(-48, 28)).length() - 50, (at - vec2(52, 152)).length() - 58)
  lakes = min(
    ((at - vec2(88, 68)) * vec2(0.9, 1.2)).length() - 4.6,
    ((at - vec2(121, 25)) * vec2(1.7, 0.8)).length() - 5,
  )
  min(min(bay, open_sea), lakes) + (rough_noise(at * 0.11) - 0.5) * 9
}

// Faint lines follow the shore, as they do on an engraved map.
fn water_color(offshore: F32) -> Rgb {
  nearness = exp(-max(offshore, 0) * 0.16)
  lines = smoothstep(0.8, 1, sin(offshore * 4.2)) * nearness * nearness
  deep_water.mix(shallows, nearness).mix(surf, lines * 0.14)
}

// The hills are lit from the northwest.
fn ground_color(at: Vec2) -> Rgb {
  height = height_at(at)
  slope = (height_at(at + vec2(0.15, 0.15)) - height) / 0.15
  woods = smoothstep(0.52, 0.57, rough_noise(at * 0.13 + 40))
  meadow.mix(forest, woods).mix(rock, smoothstep(0.3, 1.1, height))
    * (0.45 + saturate(0.4 + slope * 3) * 1.35)
}

fn height_at(at: Vec2) -> F32 {
  upland = 0.22 + smoothstep(70, 150, at.x - at.y * 0.4) + smoothstep(14, -25, at.y) * 0.4
  rough_noise(at * 0.075 + 9) * upland * 1.5
}

fn rough_noise(at: Vec2) -> F32 {
  var sum: F32 = 0, weight: F32 = 0.52, place = at
  for _ in 0..5 {
    sum += noise(place) * weight
    (place, weight) = (place.rotate(direction(0.9)) * 2.05, weight * 0.48)
  }

  sum
}
