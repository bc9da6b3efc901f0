// Finds a GPU, and runs the loop that draws each frame of the map.
import browser
import gpu
import graphics
import ../scene/world { Focus, World }
import ./clock
import ./editor
import ./loads
import ./pointing
import ./viewport

// It's none while a GPU is being looked for.
pub var has_gpu: Bool? = none
var gpus_found = 0
var screen: HTMLCanvasElement? = none

// The canvas that the frames are drawn on.
pub view Screen(...canvas) {<canvas on.mount={@screen = element} ...></canvas>}

// A browser may take its GPU away, as after a long sleep, and then have none for a while.
task find_gpu {
  loop {
    @has_gpu = await gpu.start()
    if @has_gpu == true {
      @gpus_found += 1
      await gpu.lost()
      @has_gpu = none
    }

    await sleep(2s)
  }
}

// The passengers outlast a GPU, and stand still until there's another.
task play {
  run while @gpus_found > 0 and @screen is some(canvas)

  var world = World(editor.lines, editor.errands, clock.time), built_on_gpu = @gpus_found
  loads.report(editor.lines, world.tallies())
  var last_frame = await Window.next_frame()
  loop {
    now = await Window.next_frame()

    // A hidden tab gets no frames, so the gap is limited.
    seconds = min((now - last_frame) / 1000.0, 0.25)
    last_frame = now
    if @has_gpu != true { continue }
    if built_on_gpu != @gpus_found {
      world.rebuild()
      built_on_gpu = @gpus_found
    }

    clock.advance(seconds)
    if world.advance(editor.lines, clock.time, seconds) {
      loads.report(editor.lines, world.tallies())
    }

    world.contours.follow(pointing.reach, F32(seconds))

    graphics.resize_to_display(canvas)
    viewport.resize(canvas.client_width, canvas.client_height)
    world.draw(canvas, Focus { camera: viewport.camera, selected: editor.selected?.livery })
  }
}
