// Puts the scene together.
import browser
import graphics { Frame, Texture }
import shading { Camera2d, black, transparent }
import ./land
import ./lens { Lens }

// The land is slow to paint, so its picture is kept until the camera moves.
data Backdrop { lens: Lens, picture: Texture }

pub type World { backdrop: Backdrop? = none }

pub fn World.new() -> World { World {} }

pub fn World.draw(edit self, canvas: HTMLCanvasElement, camera: Camera2d) {
  lens = Lens { camera, pixel: camera.size.y / F32(canvas.height) }
  ground = @land_picture(lens, canvas.width, canvas.height)
  Frame(canvas).render_to_screen(black, (edit pass) => {
    pass.camera = camera
    pass.fill(pixel => pixel.sample(ground, pixel.uv).rgb())
  })
}

fn World.land_picture(edit self, lens: Lens, width: Int, height: Int) -> Texture {
  if @backdrop is some(kept) and kept.lens == lens { return kept.picture }
  picture = graphics.create_texture_by_drawing(
    width,
    height,
    transparent,
    sampler: graphics.Sampler { mipmaps: false, repeats: false },
    (edit pass) => {
      pass.camera = lens.camera
      pass.fill_with_alpha(:replace, pixel => land.color_at(pixel.position_2d(), lens))
    },
  )

  @backdrop = Backdrop { lens, picture }
  picture
}
