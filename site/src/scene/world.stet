// Keeps the scene in step with the traffic, and draws it from the ground up.
import browser
import graphics { Frame, Sampler, Texture }
import shading { Camera2d, black, transparent }
import ../rules/demand { Errand }
import ../rules/ledger { Tally }
import ../rules/network { Livery, Network }
import ../rules/timetable { Train }
import ../rules/traffic { Traffic }
import ./contours { Contours }
import ./crowd { Crowd, Ground }
import ./glow
import ./land
import ./lens { Lens }
import ./spots
import ./stations
import ./tracks { Tracks }
import ./trains { DrawnTrains }

// The railway has been running for this long when the viewer arrives, so it's already busy.
const warm_up_minutes = 240

// The land is slow to paint, so its picture is kept until the camera moves.
data Backdrop { lens: Lens, picture: Texture }

// What the user is looking at.
pub data Focus { camera: Camera2d, selected: Livery? }

// The parts of the scene that only change with the network.
data Railway { lines: Network, tracks: Tracks, trains: DrawnTrains, ground: Ground }

fn Railway.new(lines: Network) -> Railway {
  claim result.lines == lines

  laid = Tracks(lines)
  Railway { lines, trains: DrawnTrains(lines, laid), ground: Ground(lines, laid), tracks: laid }
}

// A dial may turn on every frame, and laying the tracks is too slow for that.
fn Railway.adopt(edit self, lines: Network) {
  claim @lines == lines

  if lines.has_same_tracks(@lines) {
    (@lines, @trains) = (lines, DrawnTrains(lines, @tracks))
  } else {
    self = Railway(lines)
  }
}

pub type World {
  traffic: Traffic,
  pub contours: Contours = Contours(),
  time: F64,
  railway: Railway,
  crowd: Crowd,
  backdrop: Backdrop? = none,
}
  // The passengers plan by the lines that are drawn.
  claim @traffic.lines == @railway.lines

pub fn World.new(lines: Network, errands: [Errand], time: F64) -> World {
  claim result.traffic.lines == lines and result.traffic.now == time.to_int_clamped()

  minute = time.to_int_clamped()
  var traffic = Traffic(lines, errands, minute - warm_up_minutes)
  traffic.run_until(minute)
  World {
    crowd: Crowd(spots.assign(traffic.ledger.places, minute)),
    traffic,
    time,
    railway: Railway(lines),
  }
}

// Makes again all that was on a GPU that's been lost.
pub fn World.rebuild(edit self) {
  claim identical(@traffic, old @traffic)

  @railway = Railway(@traffic.lines)
  @crowd = Crowd(spots.assign(@traffic.ledger.places, @traffic.now))
  @backdrop = none
}

// `seconds` is the real time since the last call. Returns whether the traffic changed.
pub fn World.advance(edit self, lines: Network, time: F64, seconds: F64) -> Bool {
  claim @traffic.lines == lines and @traffic.now == time.to_int_clamped()

  minute = time.to_int_clamped()
  has_changed = minute != @traffic.now or lines != @railway.lines
  if lines != @railway.lines {
    @traffic.adopt(lines)
    @railway.adopt(lines)
  }

  if has_changed {
    @traffic.run_until(minute)
    @crowd.send_to(spots.assign(@traffic.ledger.places, minute))
  }

  // While the clock is stopped, people still finish their walks.
  walked = if time == @time { seconds } else { time - @time }
  @crowd.walk(F32(walked), @railway.ground, @railway.trains.at(time))
  @time = time
  has_changed
}

// The counts for each train that's in sight.
pub fn World.tallies(self) -> List<(Train, Tally)> {
  in_sight = @railway.trains.at(@time).filter(seen => seen.is_in_sight)
  in_sight.map(seen => (seen.train, @traffic.ledger.tally(seen.train)))
}

pub fn World.draw(edit self, canvas: HTMLCanvasElement, focus: Focus) {
  lens = Lens { camera: focus.camera, pixel: focus.camera.size.y / F32(canvas.height) }
  ground = @land_picture(lens, canvas.width, canvas.height)
  var frame = Frame(canvas)
  lights = frame.render_to_texture(
    frame.width,
    frame.height,
    transparent,
    sampler: glow.sampler,
    (edit pass) => {
      pass.camera = lens.camera
      @crowd.draw(edit pass, lens)
    },
  )

  haze = glow.blurred(edit frame, lights, lens)
  frame.render_to_screen(black, (edit pass) => {
    pass.camera = lens.camera
    pass.fill(pixel => pixel.sample(ground, pixel.uv).rgb() + pixel.sample(haze, pixel.uv).rgb())
    @contours.draw(edit pass, lens, ground)
    @railway.tracks.draw(edit pass, lens, focus.selected)
    trains.draw(edit pass, lens, @railway.trains.at(@time), @railway.tracks.points)
    pass.fill_with_alpha(:screen, pixel => glow.exposed(lights.sample(pixel.uv).rgb()).opaque())
    stations.draw_clocks(edit pass, lens, @time)
  })
}

fn World.land_picture(edit self, lens: Lens, width: Int, height: Int) -> Texture {
  if @backdrop is some(kept) and kept.lens == lens { return kept.picture }
  sampler = Sampler { mipmaps: false, repeats: false }
  picture = graphics.create_texture_by_drawing(
    width,
    height,
    transparent,
    sampler: sampler,
    (edit pass) => {
      pass.camera = lens.camera
      pass.fill_with_alpha(:replace, pixel => land.color_at(pixel.position_2d(), lens))
    },
  )

  @backdrop = Backdrop { lens, picture }
  picture
}
