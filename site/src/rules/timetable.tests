import ./network { Minute }
import ./samples { Scale }

fn through_averne(shift: Minute) -> List<Hop> {
  var lines = Network()
  lines.add([:hollin, :averne, :juniper], shift)
  hops(lines)
}

test "trains run, stand at each stop, and come back" {
  expect through_averne(10).map(hop => (hop.from, hop.departs, hop.to, hop.minutes)) == [
    (:hollin, 10, :averne, 13),
    (:averne, 27, :juniper, 13),
    (:juniper, 20, :averne, 13),
    (:averne, 37, :hollin, 13),
  ]
}

test "a long line runs on past the hour, and a later one takes the outer ring where they meet" {
  var lines = Network()
  lines.add([:rushey, :brightling, :averne, :kestle, :zennet], 50)
  lines.add([:kestle, :averne, :eskby], 5)
  rides = hops(lines).map(
    hop => (
      hop.from,
      hop.from_platform.ring,
      hop.departs,
      hop.to,
      hop.to_platform.ring,
      hop.minutes,
    )
  )
  expect rides == [
    (:rushey, 0, 50, :brightling, 0, 13),
    (:brightling, 0, 66, :averne, 0, 23),
    (:averne, 0, 93, :kestle, 0, 13),
    (:kestle, 0, 107, :zennet, 0, 47),
    (:zennet, 0, 26, :kestle, 0, 47),
    (:kestle, 0, 74, :averne, 0, 13),
    (:averne, 0, 91, :brightling, 0, 23),
    (:brightling, 0, 117, :rushey, 0, 13),
    (:kestle, 1, 5, :averne, 1, 13),
    (:averne, 1, 22, :eskby, 0, 24),
    (:eskby, 0, 14, :averne, 1, 24),
    (:averne, 1, 42, :kestle, 1, 13),
  ]
}

test "on any network, each line calls at all its stops in order, and mirrors that on the way back" (
  seed: u32,
) {
  lines = samples.random_network(each(Scale.all), seed)
  all = hops(lines)
  for line in lines.lines {
    for series in Series.all {
      rides = all.filter(hop => hop.service.livery == line.livery and hop.service.series == series)
      expect rides.is_empty() == (series == :added and line.frequency == :hourly)
      if rides.is_empty() { continue }
      expect [rides[0].from] + rides.map(hop => hop.to) == line.stops + line.stops.reversed()[1..]
      expect rides[0].departs
        == (if series == :added { (line.shift + 30) % 60 } else { line.shift })
      expect 0 <= rides[rides.size / 2].departs < 60
      for i, hop in rides {
        mirror = rides[rides.size - 1 - i]
        expect (mirror.from, mirror.to) == (hop.to, hop.from)
        expect (hop.departs + mirror.departs + mirror.minutes) % 60 == 0
      }
    }
  }
}

test "each departure is mirrored by an arrival from the same place" {
  all = through_averne(each(0..60))
  for i, hop in all {
    mirror = all[all.size - 1 - i]
    expect (mirror.from, mirror.to) == (hop.to, hop.from)
    expect (hop.departs + mirror.departs + mirror.minutes) % 60 == 0
  }
}

test "a walk takes longer the more rings it crosses" {
  inner = Platform { way: Way { livery: :red, direction: :outward }, ring: 0 }
  way = Way { livery: :blue, direction: :back }
  walks = [0, 1, 2, 3, 4].map(ring => walking_minutes(inner, Platform { way, ring }))
  expect walks == [2, 2, 3, 3, 4]
  expect walking_minutes(none, inner) == 3
}

test "a train can be caught with no time to spare, and a minute later it's an hour's wait" {
  hop = through_averne(10)[0]
  expect hop.first_hour(Position { town: :hollin, time: 127 }) == 2
  expect hop.first_hour(Position { town: :hollin, time: 128 }) == 3
  expect Position { town: :hollin, time: 127 }.can_catch(Leg { hop, hour: 2 })
  expect not Position { town: :hollin, time: 128 }.can_catch(Leg { hop, hour: 2 })
  expect not Position { town: :averne, time: 0 }.can_catch(Leg { hop, hour: 2 })
}

test "a half-hourly line adds a train 30 minutes after each one, at the same platforms" {
  var lines = Network()
  lines.add([:hollin, :averne, :juniper], 40)
  all = hops(lines.with_frequency(:red, :half_hourly))
  (hourly, added) = (
    all.filter(hop => hop.service.series == :hourly),
    all.filter(hop => hop.service.series == :added),
  )
  expect hourly == hops(lines) and hourly.map(hop => hop.departs) == [40, 57, 50, 67]
  expect added.map(hop => hop.departs) == [10, 27, 20, 37]
  for i, hop in added {
    expect Hop { ..hop, service: hourly[i].service, departs: hourly[i].departs } == hourly[i]
  }
}
