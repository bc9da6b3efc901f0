// The towns' names. They're buttons, so that the keyboard can do what the pointer can.
import shading { vec2 }
import ../rules/region { Town }
import ../scene/circuit { station_radius }
import ../scene/lens { center_of }
import ./editor
import ./pointing
import ./viewport

pub view TownLabel(town: Town, on.choose, children: view()) {
  live at = viewport.to_screen(center_of(town) + vec2(0, station_radius(editor.lines, town) + 1))

  <button
    class="town rank-{town.rank.name}"
    class.origin={pointing.origin == town}
    style.left="{@at.x}px"
    style.top="{@at.y}px"
    aria-label={town.title}
    on.pointerenter={pointing.hover(town)}
    on.pointerleave={pointing.hover(none)}
    on.focus={pointing.hover(town)}
    on.blur={pointing.hover(none)}
    on.click={on.choose()}
  >
    {town.title}
    if pointing.reach is some(reach) and reach[Int(town)] is some(minutes) and minutes > 0 {
      <b>"{minutes} min"</b>
    }
    children()
  </button>
}
