// The part of the region that the map shows, as the user pans and zooms.
import shading { Camera2d, Vec2, vec2 }
import extra/gestures { Motion, Placement }
import ../scene/lens { region_middle, region_size }

pub const most_zoom = 8.0

// Sizes here are in CSS pixels.
pub var size = vec2(960, 600)
pub var placement = Placement {}

live fitted_scale = min(@size.x / region_size.x, @size.y / region_size.y)
pub live pixels_per_kilometer = @fitted_scale * F32(@placement.scale)

pub live camera = Camera2d {
  top_left: region_middle
    - @size / (2 * @fitted_scale)
    - vec2(F32(@placement.x), F32(@placement.y)) / @pixels_per_kilometer,
  size: @size / @pixels_per_kilometer,
}

pub fn resize(width: Int, height: Int) {
  measured = vec2(F32(max(width, 1)), F32(max(height, 1)))
  if measured != @size { @size = measured }
}

pub fn to_screen(at: Vec2) -> Vec2 { (at - @camera.top_left) * @pixels_per_kilometer }

pub fn to_map(x: F64, y: F64) -> Vec2 {
  @camera.top_left + vec2(F32(x), F32(y)) / @pixels_per_kilometer
}

// The region can't be dragged out of sight.
pub fn follow(motion: Motion) {
  @placement.follow(motion, min_scale: 1.0, max_scale: most_zoom)
  (width, height) = (F64(@size.x), F64(@size.y))
  @placement.x = @placement.x.clamp(width * (0.7 - @placement.scale), width * 0.3)
  @placement.y = @placement.y.clamp(height * (0.7 - @placement.scale), height * 0.3)
}

// A factor of 0 shows the whole region again.
pub fn zoom_by(factor: F64) {
  if factor == 0.0 {
    @placement = Placement {}
  } else {
    follow(Motion { x: F64(@size.x) / 2.0, y: F64(@size.y) / 2.0, scale: factor })
  }
}
