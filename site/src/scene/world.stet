// Puts the scene together.
import browser
import graphics { Frame, Texture }
import shading { Camera2d, black, transparent }
import ../rules/network { Livery, Network }
import ./land
import ./lens { Lens }
import ./stations
import ./tracks { Tracks }
import ./trains { Fleet }

// The land is slow to paint, so its picture is kept until the camera moves.
data Backdrop { lens: Lens, picture: Texture }

// What the user is looking at.
pub data Focus { camera: Camera2d, selected: Livery? }

pub type World {
  lines: Network,
  time: F64,
  tracks: Tracks,
  fleet: Fleet,
  backdrop: Backdrop? = none,
}

pub fn World.new(lines: Network, time: F64) -> World {
  laid = Tracks(lines)
  World { lines, time, tracks: laid, fleet: Fleet(lines, laid) }
}

pub fn World.run_until(edit self, time: F64) { @time = time }

pub fn World.draw(edit self, canvas: HTMLCanvasElement, focus: Focus) {
  lens = Lens { camera: focus.camera, pixel: focus.camera.size.y / F32(canvas.height) }
  ground = @land_picture(lens, canvas.width, canvas.height)
  Frame(canvas).render_to_screen(black, (edit pass) => {
    pass.camera = lens.camera
    pass.fill(pixel => pixel.sample(ground, pixel.uv).rgb())
    @tracks.draw(edit pass, lens, focus.selected)
    trains.draw(edit pass, lens, @fleet.at(@time), @tracks.points)
    stations.draw_clocks(edit pass, lens, @time)
  })
}

fn World.land_picture(edit self, lens: Lens, width: Int, height: Int) -> Texture {
  if @backdrop is some(kept) and kept.lens == lens { return kept.picture }
  picture = graphics.create_texture_by_drawing(
    width,
    height,
    transparent,
    sampler: graphics.Sampler { mipmaps: false, repeats: false },
    (edit pass) => {
      pass.camera = lens.camera
      pass.fill_with_alpha(:replace, pixel => land.color_at(pixel.position_2d(), lens))
    },
  )

  @backdrop = Backdrop { lens, picture }
  picture
}
