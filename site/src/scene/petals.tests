import ../rules/opening
import ../rules/samples { Scale }

// How far each of a station's petals is turned clockwise from its next stop.
fn errors_at(lines: Network, town: Town) -> List<F32> {
  hops = timetable.hops(lines)
  ways_out(lines, town).map(out => {
    hop = hops.first_where(it => it.from == town and it.service.way() == out.way)
      else panic("no train leaves")
    out.angle - angle_of(center_of(hop.to) - center_of(town))
  })
}

test "on the opening lines, every petal points at its own next stop" {
  lines = opening.lines()
  petals = arrange(lines, Tracks(lines))
  for hop in timetable.hops(lines) {
    toward = (center_of(hop.to) - center_of(hop.from)).normalize_or_zero()
    expect (petals[petal_number(hop.from, hop.service.way())].heading - toward).length() < 0.01
  }
}

test "two lines to the same stop have their petals on either side of the track" {
  var lines = Network()
  for _ in 0..2 { lines.add([:averne, :juniper], 0) }
  expect errors_at(lines, :averne) is [left, right]
    and (left + 0.25).abs() < 0.001
    and (right - 0.25).abs() < 0.001
}

test "half-hourly trains have the same petals as hourly ones" {
  (lines, laid) = (opening.lines(), Tracks(opening.lines()))
  expect arrange(lines.with_frequency(:red, :half_hourly), laid) == arrange(lines, laid)
}

test "petals keep apart, and one is only turned from its stop if a neighbor is in its way" (
  seed: u32,
) {
  lines = samples.random_network(each(Scale.all), seed)
  for town in Town.all {
    (angles, errors) = (ways_out(lines, town).map(out => out.angle), errors_at(lines, town))
    count = angles.size
    gaps = List.filled_by(count, i => (angles.get(i + 1) else angles[0] + tau) - angles[i])
    for i, error in errors {
      least = min(0.5, tau / F32(count))
      expect gaps[i] > least - 0.002
      if error < -0.001 { expect gaps[i] < least + 0.002 }
      if error > 0.001 { expect gaps[(i + count - 1) % count] < least + 0.002 }
    }
  }
}

test "on the opening lines, every name is at least 30 degrees from each of its station's petals" {
  lines = opening.lines()
  for hop in timetable.hops(lines) {
    toward = (center_of(hop.to) - center_of(hop.from)).normalize_or_zero()
    expect toward.dot(name_heading(lines, hop.from)) < cos(tau / 12)
  }

  expect name_heading(lines, :otterly) == vec2(0, 1)
    and name_heading(lines, :corvale) == vec2(0, -1)
  expect name_heading(Network(), :corvale) == vec2(0, 1)
}

test "a crowded station at the edge of the map keeps its name on the map" {
  var lines = Network()
  for town in Town.all[..7] { lines.add([:saltings, town], 0) }
  expect name_heading(lines, :saltings) == vec2(0, 1)
}

test "four times the crowd takes four times the area" {
  petal = Petal { center: Vec2.zero(), heading: direction(0) }
  (small, large) = (petal.standing_room(100, 0.3), petal.standing_room(400, 0.3))
  expect (large.x * large.y / (small.x * small.y) - 4).abs() < 0.001
}
