// How the region, which is measured in kilometers, is fitted to the screen.
import shading { Camera2d, Vec2, saturate, vec2 }
import ../rules/region { Town }

pub const region_middle = vec2(73.5, 47)
pub const region_size = vec2(146, 98)

pub fn center_of(town: Town) -> Vec2 { vec2(F32(town.x), F32(town.y)) }

// `pixel` is the width of one of the canvas's pixels, in kilometers.
pub data Lens { camera: Camera2d, pixel: F32 }

// How much of a pixel a shape covers, if the pixel is this far outside its edge.
pub fn Lens.coverage(self, outside: F32) -> F32 { saturate(0.5 - outside / @pixel) }

pub fn angle_of(vector: Vec2) -> F32 { vector.y.atan2(vector.x) }

pub fn distance_to_segment(at: Vec2, from: Vec2, to: Vec2) -> F32 {
  along = saturate((at - from).dot(to - from) / max((to - from).length_squared(), 1e-9))
  (at - from.mix(to, along)).length()
}
