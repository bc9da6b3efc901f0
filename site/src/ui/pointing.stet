// The town that the user is pointing at or has pinned, and how far one can get from it.
import shading { Vec2 }
import ../rules/journey_times { journey_minutes }
import ../rules/planner { Planner }
import ../rules/region { Town }
import ../rules/timetable
import ../scene/circuit { station_radius }
import ../scene/lens { center_of, distance_to_segment }
import ./clock
import ./editor

// How close the pointer has to come to a town, in kilometers. A stroke has to come closer than a
// click does, so that an express can be drawn past one.
const click_reach: F32 = 7    // From its center, however small its station is.
const ring_margin: F32 = 0.5  // Beyond its outermost ring, if that's further.
const stroke_reach: F32 = 4   // From its center.

pub var hovered: Town? = none
pub var pinned: Town? = none

pub live origin: Town? = if @pinned is none { @hovered } else { @pinned }
pub live routes = Planner(timetable.hops(editor.lines))

// The minutes to each town, for someone who's ready to leave now.
pub live reach: List<Int?>? = if @origin is some(from) {
  minutes_from(@routes, from, clock.minute)
} else {
  none
}

fn minutes_from(planner: Planner, from: Town, time: Int) -> List<Int?> {
  Town.all.map(to => if to == from { some(0) } else { journey_minutes(planner, from, to, time) })
}

// A spot picks the station that it's in, or the one with the nearer center if it's in two. Outside
// them all it picks the nearest ring, if that town is within reach.
pub fn town_near(at: Vec2) -> Town? {
  (town, _, _) = try Town.all
    .map(town => (town, (center_of(town) - at).length(), station_radius(editor.lines, town)))
    .filter(((_, distance, radius)) => distance < max(click_reach, radius + ring_margin))
    .min_by(((_, distance, radius)) => (max(distance - radius, 0), distance))
  town
}

// The towns that a stroke goes through, in order.
pub fn towns_along(from: Vec2, to: Vec2) -> List<Town> {
  Town.all
    .filter(town => distance_to_segment(center_of(town), from, to) < stroke_reach)
    .sorted_by(town => center_of(town).dot(to - from))
}

pub fn hover(town: Town?) { @hovered = town }

// Choosing the pinned town again lets it go.
pub fn pin(town: Town?) {
  @pinned = if town == @pinned { none } else { town }
}
