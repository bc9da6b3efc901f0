// A clock face whose hand sets the minute at which a line's trains leave.
import math { tau }
import extra/gestures
import ../rules/network { Line, Minute }
import ../rules/timetable { first_departure }
import ./editor
import ./format { minute_past, paint }

// The minute that the pointer is over. There's none at the very middle of the dial.
fn minute_under(event: PointerEvent) -> Minute? {
  (right, up) = (event.x - event.width / 2.0, event.height / 2.0 - event.y)
  if right.hypot(up) < 4.0 { return none }
  (right.atan2(up) / tau * 60.0).round().to_int_clamped().floor_mod(60)
}

table key_step(key: Str) -> Int? {
  "ArrowRight" or "ArrowUp"  => 1
  "ArrowLeft" or "ArrowDown" => -1
  "PageUp"                   => 5
  "PageDown"                 => -5
  else                       => none
}

// A tap on a small dial only selects its line. The focus doesn't, since Tab passes the other dials
// on its way to that line's card. The children are drawn behind the face.
pub view Dial(line: Line, is_large: Bool = false, children: view()) {
  var pointers = gestures.Pointers()
  var is_turning = false

  // All that's done in one press of a button or a key is one step for Undo.
  fn turn_to(minute: Minute) {
    if minute == editor.lines.line(line.livery)?.shift { return }
    if @is_turning {
      editor.keep_shifting(line.livery, minute)
    } else {
      editor.shift(line.livery, minute)
    }

    @is_turning = true
  }

  fn follow(event: PointerEvent) { turn_to(minute_under(event) else return) }

  fn press(event: PointerEvent) {
    if event.button != 0 { return }
    @pointers.press(event)
    @is_turning = false
    editor.select(line.livery)
    if is_large { follow(event) }
  }

  fn nudge(event: KeyEvent) {
    step = key_step(event.key) else return
    event.prevent_default()
    editor.select(line.livery)
    if not event.repeat { @is_turning = false }
    turn_to((line.shift + step).floor_mod(60))
  }

  <svg
    class="dial"
    class.large={is_large}
    style.color="{paint(line.livery)}"
    viewBox={if is_large { "-100 -100 200 200" } else { "-66 -66 132 132" }}
    role="slider"
    tabindex="0"
    aria-label={if is_large { "Departure minute" } else { "{line.livery.title} line" }}
    aria-valuemin="0"
    aria-valuemax="59"
    aria-valuenow={line.shift}
    on.keydown.enter={editor.select(line.livery)}
    on.keydown.space.prevent={editor.select(line.livery)}
    on.keydown={nudge(event)}
    on.pointerdown={press(event)}
    on.pointermove={if @pointers.move(event) is not none { follow(event) }}
    on.pointerup={@pointers.lift(event)}
    on.pointercancel={@pointers.cancel(event)}
  >
    children()
    <circle class="face" r="62"/>
    for minute in 0..60 by (if is_large { 1 } else { 5 }) {
      <line
        class="mark"
        class.major={minute % 5 == 0}
        y1="-58"
        y2={if minute % 5 == 0 { -48 } else { -54 }}
        transform="rotate({minute * 6})"
      />
    }
    if is_large {
      <line class="return-hand" y2="-44" transform="rotate({first_departure(line, :back) * 6})"/>
    }
    if line.frequency == :half_hourly {
      <line
        class="added-hand"
        y2="-58"
        transform="rotate({first_departure(line, :outward, series: :added) * 6})"
      />
    }
    <g class="hand" transform="rotate({line.shift * 6})">
      <line y1="12" y2="-58"/>
      <circle cy="-38" r={if is_large { 8 } else { 13 }}/>
      <circle r="4"/>
    </g>
  </svg>
}
