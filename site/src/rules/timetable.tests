import ./network { Minute }

fn through_averne(shift: Minute) -> List<Hop> {
  var lines = Network()
  lines.add([:hollin, :averne, :juniper], shift)
  hops(lines)
}

test "trains run, stand at each stop, and come back" {
  expect through_averne(10).map(hop => (hop.from, hop.departs, hop.to, hop.minutes)) == [
    (:hollin, 10, :averne, 13),
    (:averne, 27, :juniper, 13),
    (:juniper, 20, :averne, 13),
    (:averne, 37, :hollin, 13),
  ]
}

test "each departure is mirrored by an arrival from the same place" {
  all = through_averne(each(0..60))
  for i, hop in all {
    mirror = all[all.size - 1 - i]
    expect (mirror.from, mirror.to) == (hop.to, hop.from)
    expect (hop.departs + mirror.departs + mirror.minutes) % 60 == 0
  }
}

test "a walk takes longer the more rings it crosses" {
  inner = Platform { ring: 0, direction: :outward }
  walks = [0, 1, 2, 3, 4].map(ring => walking_minutes(inner, Platform { ring, direction: :back }))
  expect walks == [2, 2, 3, 3, 4]
  expect walking_minutes(none, inner) == 3
}

test "a train can be caught with no time to spare, and a minute later it's an hour's wait" {
  hop = through_averne(10)[0]
  expect hop.first_hour(Position { town: :hollin, time: 127 }) == 2
  expect hop.first_hour(Position { town: :hollin, time: 128 }) == 3
  expect Position { town: :hollin, time: 127 }.can_catch(Leg { hop, hour: 2 })
  expect not Position { town: :hollin, time: 128 }.can_catch(Leg { hop, hour: 2 })
  expect not Position { town: :averne, time: 0 }.can_catch(Leg { hop, hour: 2 })
}
