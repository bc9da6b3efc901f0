import ../rules/network { Minute }
import ../rules/region { Town }
import ../rules/samples { Scale }
import ../rules/timetable { Leg }
import ./circuit
import ./lens { center_of }
import ./spots

test "a train is in the station whenever the timetable has it leave or arrive" (seed: u32) {
  scale = each(Scale.all)
  lines = samples.random_network(scale, seed)
  laid = Tracks(lines)
  drawn = DrawnTrains(lines, laid)
  for hop in timetable.hops(lines) {
    leg = Leg { hop, hour: 30 }
    for (town, time) in [(hop.from, leg.departs()), (hop.to, leg.arrives())] {
      seen = drawn.at(F64(time)).first_where(it => it.train == leg.train()) else panic("no train")
      distance = (pose_at(laid.points, seen.place).at - center_of(town)).length()
      expect distance < circuit.station_radius(lines, town) + 0.6
    }
  }
}

test "no train appears or vanishes as it turns around" (seed: u32) {
  scale = each(Scale.all)
  lines = samples.random_network(scale, seed)
  drawn = DrawnTrains(lines, Tracks(lines))
  counts =
    List.filled_by(60, minute => drawn.at(F64(2000 + minute)).count(seen => seen.is_in_sight))
  expect counts.min() == counts.max() and counts[0] >= lines.lines.size
}

test "no two of a line's trains are drawn in one place, or share their seats" (
  seed: u32,
  minute: Minute,
) {
  lines = samples.random_network(each(Scale.all), seed)
  all = DrawnTrains(lines, Tracks(lines)).at(F64(2000 + minute))
  places = all.filter(seen => seen.is_in_sight).map(seen => seen.place).sorted_by(place => place)
  for i in 1..places.size { expect places[i - 1] < places[i] }
  expect Set.of(all.map(seen => spots.train_number(seen.train))).size == all.size
}

test "even the longest line's trains finish while they're tracked and counted" {
  longest_ride = Town.all
      .flat_map(
        from => Town.all.map(to => region.running_minutes(from, to) + to.rank.dwell_minutes)
      )
      .max()
    else panic("no towns")

  // One tracked hour is yet to come, and a train may start at the very end of its own.
  expect longest_ride * (network.most_stops - 1) <= (min(hours_tracked, 24) - 2) * 60
}
