// What a change of timetable does to the people in stations, and to the trains' counts. Where
// riders get off is in exits.tests, and where they're put back is in last_stops.tests.
import ./network { Minute }
import ./samples { Scale, across_averne, two_lines }
import ./watching { added, outward, without }

// ## People who are waiting plan again at once, but skip no walk

// At Averne, Red has the inner ring, Blue the next and Gold the outer one. Blue leaves for Juniper
// at :40, and Gold at :41.
fn three_rings() -> Network {
  var lines = two_lines()
  lines.add([:averne, :juniper], 41)
  lines
}

test "a crowd that's waiting catches a train that's brought forward" {
  var traffic = Traffic(two_lines(), across_averne, 0)
  traffic.run_until(76)
  traffic.adopt(two_lines().with_shift(:blue, 18))
  traffic.run_until(78)
  expect traffic.ledger.tally(outward(:blue, 1)).load() == 4
}

test "a crowd takes an added train from the platform that it's on, with no walk" {
  var traffic = Traffic(two_lines().with_shift(:blue, 55), across_averne, 0)
  traffic.run_until(84)
  traffic.adopt(traffic.lines.with_frequency(:blue, :half_hourly))
  traffic.run_until(85)
  expect traffic.ledger.tally(added(outward(:blue, 1))).load() == 4
}

test "a change of timetable doesn't shorten anyone's walk" {
  var traffic = Traffic(two_lines(), across_averne, 0)
  traffic.run_until(73)
  traffic.adopt(two_lines().with_shift(:blue, 14))
  expect traffic.ledger.places[0] is :waiting(wait) and wait.leg.departs() == 134
}

test "turning a dial back and forth in one minute doesn't add up anyone's walks" {
  lines = three_rings()
  var traffic = Traffic(lines, across_averne, 0)
  traffic.run_until(90)
  for _ in 0..10 {
    traffic.adopt(lines.with_shift(:blue, 42))
    traffic.adopt(lines)
  }

  expect traffic.ledger.places[0] is :waiting(wait) and wait.leg.departs() == 100
}

// ## People keep to their own line's platform, wherever its ring now is

test "a crowd catches its train, though another line closes or comes back at the last minute" {
  var traffic = Traffic(three_rings(), across_averne, 0)
  traffic.run_until(99)
  for lines in [without(three_rings(), :red), three_rings(), without(three_rings(), :red)] {
    traffic.adopt(lines)
    expect traffic.ledger.places[0] is :waiting(wait) and wait.leg.train() == outward(:blue, 1)
  }

  traffic.run_until(100)
  expect traffic.ledger.tally(outward(:blue, 1)).load() == 4
}

test "a crowd whose line closes has to walk to the line that takes over its ring" {
  var traffic = Traffic(three_rings(), across_averne, 0)
  traffic.run_until(99)
  traffic.adopt(without(three_rings(), :blue))
  expect traffic.ledger.places[0] is :waiting(wait) and wait.leg.departs() == 161
}

test "whichever line closes or comes back, nobody is moved to another line's platform" (
  seed: u32,
  line: u8,
  minute: Minute,
) {
  scale = each(Scale.all)
  all = samples.random_network(scale, seed)
  fewer = without(all, all.lines[line % all.lines.size].livery)
  (before, after) = each((all, fewer), (fewer, all))
  var traffic = Traffic(before, samples.errands(scale), 0)
  traffic.run_until(180 + minute)
  places = copy traffic.ledger.places
  traffic.adopt(after)
  for passenger, place in places {
    :waiting(wait) = place else continue
    :waiting(again) = traffic.ledger.places[passenger] else continue
    if wait.leg.shifted_to(traffic.routes.hops) is some(same) { expect again.from.can_catch(same) }
    if again.leg.hop.service.way() != wait.leg.hop.service.way() {
      expect again.leg.departs() >= again.from.time + 2
    }
  }
}

// ## A train moves as far as its dial's hand does, and keeps its counts

test "an empty train keeps its counts when it's shifted into another hour" {
  var traffic = Traffic(two_lines(), across_averne, 0)
  traffic.run_until(80)
  traffic.adopt(two_lines().with_shift(:red, 58))
  expect traffic.ledger.tally(outward(:red, 0)) == Tally { boarded: 4, alighted: 4 }
  expect traffic.ledger.tally(outward(:red, 1)) == Tally {}
}

test "half a turn of the dial makes a train later, whichever minute it starts from" {
  var traffic = Traffic(two_lines(), across_averne, 0)
  traffic.run_until(125)
  traffic.adopt(two_lines().with_shift(:red, 30))
  expect traffic.ledger.tally(outward(:red, 1)) == Tally { boarded: 4, alighted: 4 }
  traffic.adopt(traffic.lines.with_shift(:red, 0))
  expect traffic.ledger.tally(outward(:red, 2)) == Tally { boarded: 4, alighted: 4 }
}

test "a whole turn of the dial moves riders by an hour with their train, and Undo moves them back" {
  var traffic = Traffic(two_lines(), across_averne, 0), turned = two_lines()
  traffic.run_until(65)
  for minute in [40, 20, 0] { turned = turned.with_shift(:red, minute) }
  traffic.adopt(turned)
  expect traffic.ledger.places[0] is :riding(leg, _)
    and leg.arrives() == 13
    and traffic.due[0] == 66
  traffic.adopt(two_lines())
  expect traffic.ledger.places[0] is :riding(leg, _)
    and leg.arrives() == 73
    and traffic.due[0] == 73
  expect traffic.ledger.tally(outward(:red, 1)) == Tally { boarded: 4, alighted: 0 }
}
