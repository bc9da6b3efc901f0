// Turns a mouse or fingers on the map into pointing, taps, strokes, drags and pinches.
import extra/gestures
import ../rules/region { Town }
import ./drawing
import ./pointing
import ./viewport

// All the grips share these, since a pinch may have a finger on each of two.
var pointers = gestures.Pointers()
var pressed_town: Town? = none

// A part of the map that takes presses. If it covers a town's `name`, a press there is on that
// town. `on.point` and `on.tap` give the town that's under the pointer.
pub view Grip(
  name: Town? = none,
  is_active: Bool = true,
  children: view(),
  on.point: Town?,
  on.tap: Town?,
) {
  var was_tap = true

  fn lift(event: PointerEvent) {
    @was_tap = @pointers.lift(event)
    if @was_tap { on.tap(town_under(event)) }
  }

  <span
    class="grip"
    class.active={is_active}
    role="presentation"
    on.pointerdown={press(on_canvas(event), name)}
    on.pointermove={
      if @pointers.count() > 0 {
        drag(on_canvas(event))
      } else {
        on.point(town_under(on_canvas(event)))
      }
    }
    on.pointerleave={on.point(none)}
    on.pointerup={lift(on_canvas(event))}
    on.pointercancel={@pointers.cancel(event)}
    // A browser sends a click at the end of a drag too, which mustn't reach a name.
    on.click={if not @was_tap { event.stop_propagation() }}
  >
    children()
  </span>
}

// The canvas is at the top left corner of the window.
fn on_canvas(event: PointerEvent) -> PointerEvent {
  PointerEvent { ..event, x: event.client_x, y: event.client_y }
}

fn town_under(event: PointerEvent) -> Town? {
  pointing.town_near(viewport.to_map(event.x, event.y))
}

// If the press becomes a stroke, that starts at the town that a click would have picked. A second
// finger makes it a pinch instead.
fn press(event: PointerEvent, name: Town?) {
  if event.button != 0 { return }
  @pointers.press(event)
  town = if name is none { town_under(event) } else { name }
  @pressed_town = if @pointers.count() == 1 { town } else { none }
}

fn drag(event: PointerEvent) {
  pointing.hover(town_under(event))
  motion = @pointers.move(event) else return
  if drawing.is_drawing and motion.pointer_count == 1 {
    if @pressed_town is some(town) { drawing.extend_to(town) }
    draw_along(motion)
  } else {
    viewport.follow(motion)
  }
}

fn draw_along(motion: gestures.Motion) {
  from = viewport.to_map(motion.x - motion.dx, motion.y - motion.dy)
  for town in pointing.towns_along(from, viewport.to_map(motion.x, motion.y)) {
    drawing.extend_to(town)
  }
}
