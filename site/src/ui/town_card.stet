// A card for the town that's pointed at: its worst changes, or the way from it to another town.
import viewport as window
import ../rules/network { Livery }
import ../rules/region { Town }
import ../rules/survey { Change }
import ../rules/timetable { Leg, Position, ends_of }
import ../scene/contours { band_colors, band_minutes }
import ./clock
import ./editor
import ./format { css_color, paint, time_of_day }
import ./pointing
import ./score

// The card has the map's bottom left corner if it fits there, left of Galemouth's name and under
// Quill's minutes. Otherwise it's in the panel. It stays in sight at the panel's foot, unless the
// window is so small that it'd be in the way.
table Layout   | class: Literal {
  corner       | "in-corner"
  small_corner | "in-corner tight"
  panel_foot   | "in-panel tight at-foot"
  panel_end    | "in-panel"
}

// By the window's size in CSS pixels. A wider window can be lower, since its map has room to spare
// at the sides.
table layout_in(width: Int, height: Int) -> Layout {
  1440.. | 800.. => :corner
  1360.. | 640.. => :small_corner
  1280.. | 700.. => :small_corner
  1151.. | 561.. => :panel_foot
  _      | _     => :panel_end
}

pub view TownCard() {
  <section class="overlay town-card {layout_in(window.width, window.height).class}">
    if pointing.origin is some(town) {
      if pointing.hovered is some(goal) and goal != town {
        <Itinerary from={town} to={goal}/>
      } else {
        <Changes town={town}/>
      }
      <Legend/>
    } else {
      <p>
        "Point at a town to see how far you can get from it. Click to pin it, and point at another for the way there. Zoom in to watch people change."
      </p>
    }
  </section>
}

view Legend() {
  <p>"Minutes from now, by train and then bicycle"</p>
  <div class="legend">
    for band, color in band_colors key band {
      <span style.color="{css_color(color)}">"{(band + 1) * band_minutes}"</span>
    }
  </div>
}

view LineName(livery: Livery) { <b style.color="{paint(livery)}">{livery.title}</b> }

view Changes(town: Town) {
  live worst = score.latest.costliest_changes(town, 3)

  <h2>{town.title}</h2>
  if @worst.is_empty() {
    <p>"Nobody changes trains here."</p>
  } else {
    <p>"The changes that cost people the most time"</p>
  }
  <ul>
    for i, (change, people) in @worst key i { <ChangeRow change={change} people={people}/> }
  </ul>
}

// The survey may be a moment behind, and name a line that has just closed.
view ChangeRow(change: Change, people: Int) {
  arriving = editor.lines.line(change.from.livery) else return
  leaving = editor.lines.line(change.to.livery) else return

  <li>
    <span>
      <LineName livery={arriving.livery}/>
      " to "
      <LineName livery={leaving.livery}/>
      ", {people.with_commas()} people"
      <small>
        "from {ends_of(arriving, change.from.direction).0.title}, for {ends_of(leaving, change.to.direction).1.title}"
      </small>
    </span>
    <strong class={if change.is_quick() { "quick" } else { "slow" }}>
      "{change.minutes} min"
    </strong>
  </li>
}

view Itinerary(from: Town, to: Town) {
  live legs = pointing.routes.plan(Position { town: from, time: clock.minute }, to) else []

  <h2>"{from.title} to {to.title}"</h2>
  if @legs.is_empty() { <p>"No trains go that way. Draw a line!"</p> }
  <ul>
    for i, (first, last) in rides(@legs) key i {
      <li>
        <span><LineName livery={first.hop.service.livery}/>" to {last.hop.to.title}"</span>
        <strong>"{time_of_day(first.departs())}–{time_of_day(last.arrives())}"</strong>
      </li>
    }
  </ul>
}

// The first and the last leg on each train.
fn rides(legs: [Leg]) -> List<(Leg, Leg)> {
  var found = List<(Leg, Leg)>()
  for leg in legs {
    if found.last() is some((first, _)) and first.train() == leg.train() {
      found[found.size - 1].1 = leg
    } else {
      found.push((leg, leg))
    }
  }

  found
}
