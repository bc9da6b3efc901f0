// The towns' names. They're buttons, so that the keyboard can do what the pointer can.
import ../rules/region { Town }
import ../scene/circuit { station_radius }
import ../scene/lens { center_of }
import ../scene/petals { name_heading }
import ./editor
import ./pointing
import ./viewport

pub view TownLabel(town: Town, on.choose, children: view()) {
  live heading = name_heading(editor.lines, town)
  live at =
    viewport.to_screen(center_of(town) + @heading * (station_radius(editor.lines, town) + 1))

  // The edge or the corner of the name that faces the station is put at that point.
  live percent = (@heading * 1.5).map(part => part.clamp(-1, 1) * 50 - 50)

  <button
    class="town rank-{town.rank.name}"
    class.origin={pointing.origin == town}
    class.above={@heading.y < 0}
    style.left="{@at.x}px"
    style.top="{@at.y}px"
    style.translate="{@percent.x}% {@percent.y}%"
    aria-label={town.title}
    on.pointerenter={pointing.hover(town)}
    on.pointerleave={pointing.hover(none)}
    on.focus={pointing.hover(town)}
    on.blur={pointing.hover(none)}
    on.click={on.choose()}
  >
    {town.title}
    if pointing.reach is some(reach) and reach[Int(town)] is some(minutes) and minutes > 0 {
      <b>"{minutes} min"</b>
    }
    children()
  </button>
}
