// The map: its canvas, the towns' names, and the loop that draws each frame.
import browser
import gpu
import graphics
import extra/gestures
import extra/zoomable/buttons
import ../rules/region { Town }
import ../scene/world { Focus, World }
import ./clock { ClockControls }
import ./drawing { Sketch }
import ./editor
import ./labels { TownLabel }
import ./loads
import ./pointing
import ./viewport

var screen: HTMLCanvasElement? = none
var has_gpu: Bool? = none
var gpus_found = 0
var pointers = gestures.Pointers()
var pressed_town: Town? = none

// A browser may take its GPU away, as after a long sleep, and then have none for a while.
task find_gpu {
  loop {
    @has_gpu = await gpu.start()
    if @has_gpu == true {
      @gpus_found += 1
      await gpu.lost()
      @has_gpu = none
    }

    await sleep(2s)
  }
}

// The passengers outlast a GPU, and stand still until there's another.
task play {
  run while @gpus_found > 0 and @screen is some(canvas)

  var world = World(editor.lines, editor.errands, clock.time), built_on_gpu = @gpus_found
  loads.report(editor.lines, world.tallies())
  var last_frame = await Window.next_frame()
  loop {
    now = await Window.next_frame()

    // A hidden tab gets no frames, so the gap is limited.
    seconds = min((now - last_frame) / 1000.0, 0.25)
    last_frame = now
    if @has_gpu != true { continue }
    if built_on_gpu != @gpus_found {
      world.rebuild()
      built_on_gpu = @gpus_found
    }

    clock.advance(seconds)
    if world.advance(editor.lines, clock.time, seconds) {
      loads.report(editor.lines, world.tallies())
    }

    world.contours.follow(pointing.reach, F32(seconds))

    graphics.resize_to_display(canvas)
    viewport.resize(canvas.client_width, canvas.client_height)
    world.draw(canvas, Focus { camera: viewport.camera, selected: editor.selected?.livery })
  }
}

fn town_under(x: F64, y: F64) -> Town? { pointing.town_near(viewport.to_map(x, y)) }

// If the press becomes a stroke, that starts at the town that a click would have picked. A second
// finger makes it a pinch instead.
fn press_pointer(event: PointerEvent, town: Town?) {
  if event.button != 0 { return }
  @pointers.press(event)
  @pressed_town = if @pointers.count() == 1 { town } else { none }
}

fn move_pointer(event: PointerEvent) {
  pointing.hover(town_under(event.x, event.y))
  motion = @pointers.move(event) else return
  if drawing.is_drawing and motion.pointer_count == 1 {
    if @pressed_town is some(town) { drawing.extend_to(town) }
    draw_along(motion)
  } else {
    viewport.follow(motion)
  }
}

fn draw_along(motion: gestures.Motion) {
  from = viewport.to_map(motion.x - motion.dx, motion.y - motion.dy)
  for town in pointing.towns_along(from, viewport.to_map(motion.x, motion.y)) {
    drawing.extend_to(town)
  }
}

fn press_key(event: KeyEvent) {
  motion = gestures.key(event, F64(viewport.size.x), F64(viewport.size.y)) else return
  event.prevent_default()
  viewport.follow(motion)
}

fn choose(town: Town?) {
  if not drawing.is_drawing {
    pointing.pin(town)
  } else if town is some(stop) {
    drawing.choose(stop)
  }
}

// The canvas is at the top left corner of the window.
fn on_canvas(event: PointerEvent) -> PointerEvent {
  PointerEvent { ..event, x: event.client_x, y: event.client_y }
}

// While a line is being drawn, this covers a town's name, so that a stroke can start there. The
// click that a browser sends at the end of one is kept from the name.
view Grip(town: Town) {
  var was_tap = true

  <span
    class="grip"
    role="presentation"
    class.active={drawing.is_drawing}
    on.pointerdown={press_pointer(on_canvas(event), town)}
    on.pointermove={if @pointers.count() > 0 { move_pointer(on_canvas(event)) }}
    on.pointerup={@was_tap = @pointers.lift(on_canvas(event))}
    on.pointercancel={@pointers.cancel(event)}
    on.click={if not @was_tap { event.stop_propagation() }}
  ></span>
}

pub view RegionMap() {
  <div class="map" on.wheel.prevent={viewport.follow(gestures.wheel(event, always_zooms: true))}>
    <canvas
      role="img"
      tabindex="0"
      aria-label="A map of the region's railway, with its trains and its crowds"
      on.mount={@screen = element}
      on.keydown={press_key(event)}
      on.pointerdown={press_pointer(event, town_under(event.x, event.y))}
      on.pointermove={move_pointer(event)}
      on.pointerleave={pointing.hover(none)}
      on.pointerup={if @pointers.lift(event) { choose(town_under(event.x, event.y)) }}
      on.pointercancel={@pointers.cancel(event)}
    ></canvas>
    if @has_gpu == false {
      <p class="alert no-gpu">"This map needs a browser that has WebGPU."</p>
    }
    for town in Town.all {
      <TownLabel town={town} on.choose={choose(town)}><Grip town={town}/></TownLabel>
    }
    <Sketch/>
    <ClockControls/>
    <buttons.Buttons
      can_zoom_in={viewport.placement.scale < viewport.most_zoom}
      can_zoom_out={viewport.placement != gestures.Placement {}}
      on.zoom={viewport.zoom_by(value)}
    />
  </div>
}
