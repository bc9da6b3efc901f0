// Drawing a new line, from town to town.
import icons { Icon }
import ../rules/network { Stops, most_stops }
import ../rules/region { Town }
import ../scene/lens { center_of }
import ./editor
import ./format { paint }
import ./pointing
import ./viewport

var draft: List<Town>? = none

pub live is_drawing = @draft is not none
live finished_stops: Stops? = if @draft is some(stops) { Stops.of(stops) } else { none }

pub fn cancel() { @draft = none }

// A town that the line already calls at is passed over.
pub fn extend_to(town: Town) {
  if edit @draft is some(stops) and not stops.has(town) and stops.size < most_stops {
    stops.push(town)
  }
}

// Choosing the last stop again takes it back.
pub fn choose(town: Town) {
  if edit @draft is some(stops) and stops.last() == town {
    _ = stops.pop()
  } else {
    extend_to(town)
  }
}

fn finish() {
  editor.open_line(@finished_stops else return)
  @draft = none
}

pub view DrawButton() {
  <button
    class="small"
    aria-pressed={@is_drawing}
    disabled={editor.lines.spare_livery() is none}
    on.click={@draft = if @is_drawing { none } else { some([]) }}
  >
    <Icon name={icons.pencil}/>"Draw a line"
  </button>
}

// The line so far, over the map, and a bar that says what to do next.
pub view Sketch() {
  stops = @draft else return
  color = paint(editor.lines.spare_livery() else :silver)
  points = stops.map(town => viewport.to_screen(center_of(town)))

  <svg class="sketch" style.color="{color}" aria-hidden="true">
    for i, point in points key i {
      if i > 0 {
        <line x1={points[i - 1].x} y1={points[i - 1].y} x2={point.x} y2={point.y}/>
      }
      <circle cx={point.x} cy={point.y} r="9"/>
    }
    if points.last() is some(last) and pointing.hovered is some(town) and not stops.has(town) {
      next = viewport.to_screen(center_of(town))
      <line class="next" x1={last.x} y1={last.y} x2={next.x} y2={next.y}/>
    }
  </svg>
  <div class="overlay drawing-bar">
    <p role="status">
      if stops.is_empty() {
        "Click up to {most_stops} towns in order, or drag through them."
      } else {
        {stops.map(town => town.title).join(" – ")}
      }
    </p>
    <div class="tools">
      <button
        class="small primary"
        disabled={@finished_stops is none or editor.lines.spare_livery() is none}
        on.click={finish()}
      >
        "Open the line"
      </button>
      <button class="small" on.click={cancel()}>"Cancel"</button>
    </div>
  </div>
}
