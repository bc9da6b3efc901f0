import ./network { Minute, Network }
import ./samples { Scale }

fn change_at_averne(blue_leaves: Minute) -> Planner {
  Planner(timetable.hops(samples.two_lines(blue_leaves: blue_leaves)))
}

test "a change needs time to cross the platforms, and a minute less costs an hour" {
  start = Position { town: :hollin, time: 57 }
  expect change_at_averne(15).choose(start, :juniper)?.arrives == 88
  expect change_at_averne(14).choose(start, :juniper)?.arrives == 147
}

test "there's no plan for a town that no line reaches, or with no lines at all" {
  start = Position { town: :hollin, time: 0 }
  expect change_at_averne(15).plan(start, :quill) is none
  expect Planner([]).plan(start, :averne) is none
}

test "someone lets a slow train go if a later one arrives sooner" {
  var lines = Network()
  lines.add([:hollin, :kestle, :juniper, :averne], 5)
  lines.add([:hollin, :averne], 30)
  legs = Planner(timetable.hops(lines)).plan(Position { town: :hollin, time: 0 }, :averne)
    else panic("no plan")
  expect legs.map(leg => (leg.hop.service.livery, leg.arrives())) == [(:blue, 43)]
}

test "nobody changes to a train that gets them there no sooner" {
  var lines = Network()
  lines.add([:averne, :juniper], 17)
  lines.add([:hollin, :averne, :juniper], 0)
  legs = Planner(timetable.hops(lines)).plan(Position { town: :hollin, time: 0 }, :juniper)
    else panic("no plan")
  expect legs.map(leg => leg.hop.service.livery) == [:blue, :blue]
}

test "someone takes a half-hourly line's added train, and doesn't get off theirs to wait for it" {
  var lines = Network()
  lines.add([:hollin, :averne, :juniper], 0)
  lines.add([:juniper, :eskby], 10)
  routes = Planner(timetable.hops(lines.with_frequency(:red, :half_hourly)))
  expect routes.choose(Position { town: :hollin, time: 0 }, :juniper)?.arrives == 60

  // The 00:00 and the 00:30 both make the 01:10 from Juniper.
  first = Leg { hop: routes.hops[0], hour: 0 }
  expect routes.choose(first.end(), :eskby) is some(choice)
    and choice.arrives == 83
    and choice.leg.train() == first.train()
}

// Goes on a minute at a time and takes every train that can be caught, until a whole hour's trains
// have left since the longest walk from the last arrival.
fn slow_earliest_arrival(hops: [Hop], start: Position, goal: Town) -> Int? {
  var reached: List<Position> = [start], is_ridden = List.filled(hops.size, false)
  var time = start.time, last_arrival = start.time
  while time < last_arrival + 70 {
    for i, hop in hops {
      if is_ridden[i] or (time - hop.departs) % 60 != 0 { continue }
      leg = Leg { hop, hour: (time - hop.departs) / 60 }
      if reached.any(position => position.can_catch(leg)) {
        is_ridden[i] = true
        reached.push(leg.end())
        last_arrival = max(last_arrival, leg.arrives())
      }
    }

    time += 1
  }

  reached[1..].filter(position => position.town == goal).map(position => position.time).min()
}

test "plans agree with a search of every train" (seed: u32, from: u8, to: u8, time: i16) {
  scale = each(Scale.all)
  hops = timetable.hops(samples.random_network(scale, seed))
  (start, goal) = (Position { town: samples.town(scale, from), time }, samples.town(scale, to))
  legs = Planner(hops).plan(start, goal) else []
  expect legs.last().map(leg => leg.arrives()) == slow_earliest_arrival(hops, start, goal)
}

test "nobody rides past a junction and back, in place of waiting there" {
  var lines = Network()
  lines.add([:hollin, :averne, :juniper], 58)
  lines.add([:averne, :ivel], 55)
  legs = Planner(timetable.hops(lines)).plan(Position { town: :hollin, time: 0 }, :ivel)
    else panic("no plan")
  expect legs.map(leg => leg.hop.to) == [:averne, :ivel]
}
