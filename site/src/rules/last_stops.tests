// Where riders are put back, when their train is withdrawn or put off.
import ./ledger { Tally }
import ./network { Minute }
import ./opening
import ./samples { Scale, across_averne, two_lines }
import ./timetable { Position }
import ./traffic { Traffic }
import ./watching {
  Turn, added, back, bound_for_nettle, legs_of, opening_traffic, outward, riders,
  slid_back_from_juniper, town_of, two_ways_to_nettle, without,
}

fn all_riders(traffic: Traffic, train: Train) -> List<Int> {
  Town.all.flat_map(goal => riders(traffic, train, goal))
}

fn are_put_at(traffic: Traffic, party: [Int], town: Town) -> Bool {
  party.all(
    i => traffic.ledger.places[i].train() is none and town_of(traffic.ledger.places[i]) == town
  )
}

// The stop where a train is in this minute, counting the minutes when it arrives and leaves.
fn stop_now(traffic: Traffic, train: Train) -> Town? {
  legs = legs_of(traffic.routes, train)
  for i, leg in legs {
    arrived = if i == 0 { leg.departs() } else { legs[i - 1].arrives() }
    if arrived <= traffic.now <= leg.departs() { return leg.hop.from }
  }

  none
}

// ## They're put back where their train last called

test "riders stay with a train that's shifted, and are put back if its line closes" {
  var traffic = Traffic(two_lines(), across_averne, 0)
  traffic.run_until(65)
  traffic.adopt(two_lines().with_shift(:red, 58))
  expect traffic.ledger.places[0] is :riding(leg, _) and leg.arrives() == 71
  traffic.adopt(Network())
  expect traffic.ledger.places.all(place => place == :in_town(:hollin))
}

test "riders wait at their stop again if their train is put off until after now" {
  var traffic = Traffic(two_lines(), across_averne, 0)
  traffic.run_until(65)
  traffic.adopt(two_lines().with_shift(:red, 20))
  expect traffic.ledger.places[0] is :waiting(wait) and wait.leg.departs() == 80
  expect traffic.ledger.tally(outward(:red, 1)).load() == 0
}

test "a new line doesn't take over the riders of a closed one with the same color and track" {
  var traffic = Traffic(two_lines(), across_averne, 0), redrawn = Network()
  redrawn.add([:hollin, :averne, :juniper], 0)
  traffic.run_until(65)
  traffic.adopt(redrawn)
  expect traffic.ledger.places[0] == :in_town(:hollin)
  expect traffic.ledger.tally(outward(:red, 1)) == Tally {}
}

test "added trains appear empty, and on switching back their riders are put back" {
  var traffic = opening_traffic(7, 51)
  trains_before = traffic.ledger.places.map(place => place.train())
  traffic.adopt(opening.lines().with_frequency(:pink, :half_hourly))
  expect traffic.ledger.places.map(place => place.train()) == trains_before
  expect traffic.ledger.tally(outward(:pink, 6)) == Tally { boarded: 2598, alighted: 1516 }
  expect traffic.ledger.tally(added(outward(:pink, 7))) == Tally {}

  traffic.run_until(8 * 60 + 45)
  before = copy traffic.ledger
  (from_averne, from_zennet) = (added(outward(:pink, 8)), added(back(:pink, 8)))
  traffic.adopt(opening.lines())
  for train in [outward(:pink, 7), back(:pink, 8)] {
    expect traffic.ledger.tally(train) == before.tally(train) and before.tally(train).load() > 0
  }

  for train in [from_averne, from_zennet] {
    expect traffic.ledger.tally(train) == Tally {} and before.tally(train).load() > 0
  }

  for passenger, place in before.places {
    after = traffic.ledger.places[passenger]
    if place.train() == from_averne {
      expect after == :in_town(:averne)
    } else if place.train() == from_zennet {
      expect after == :in_town(:zennet)
    } else {
      expect after.train() == place.train()
    }
  }
}

// ## After a slide, they keep their last stop until their train calls again

test "riders who meant to get off at an earlier stop are still put back at their last one" {
  var closed = slid_back_from_juniper(), put_off = slid_back_from_juniper()
  closed.adopt(without(closed.lines, :red))
  expect closed.ledger.places[0] == :in_town(:juniper)
  put_off.adopt(put_off.lines.with_shift(:red, 40))
  expect put_off.ledger.places[0] is :waiting(wait) and wait.from.town == :juniper

  var standing = bound_for_nettle(two_ways_to_nettle(50, 50), 74)
  standing.adopt(two_ways_to_nettle(20, 50))
  standing.adopt(without(standing.lines, :red))
  expect standing.ledger.places[0] == :in_town(:averne)
}

// Red's 07:01 to Wyndle had left Hollin, and as the 07:31 it stands at Brightling from 07:58.
fn red_slid_back(hour: Int, minute: Minute) -> Traffic {
  var traffic = opening_traffic(7, 51)
  traffic.adopt(traffic.lines.with_shift(:red, 31))
  traffic.run_until(hour * 60 + minute)
  traffic
}

test "a train that slid back keeps its riders' last stop until it arrives at another" {
  (minute, aboard, town) = each((57, 4227, Town.hollin), (59, 3906, Town.brightling))
  var traffic = red_slid_back(7, minute)
  party = all_riders(traffic, outward(:red, 7))
  traffic.adopt(without(traffic.lines, :red))
  expect party.size == aboard and are_put_at(traffic, party, town)
}

// Red's 07:01 to Wyndle had left Hollin, and as the 07:23 it's standing at Brightling at 07:51.
test "a stop that a train slid back to is only its riders' last stop once the clock moves on" {
  (minute, aboard, town) = each((51, 4227, Town.hollin), (52, 3906, Town.brightling))
  var traffic = opening_traffic(7, 51)
  traffic.adopt(traffic.lines.with_shift(:red, 23))
  expect stop_now(traffic, outward(:red, 7)) == :brightling

  traffic.run_until(7 * 60 + minute)
  party = all_riders(traffic, outward(:red, 7))
  traffic.adopt(without(traffic.lines, :red))
  expect party.size == aboard and are_put_at(traffic, party, town)
}

test "closing a line puts riders at the stop that their train has come through again" {
  var traffic = red_slid_back(8, 5)
  (party, ahead) = (all_riders(traffic, outward(:red, 7)), all_riders(traffic, outward(:red, 6)))
  for_averne = riders(traffic, outward(:red, 7), :averne)
  traffic.adopt(without(traffic.lines, :red))
  expect party.size == 4687 and are_put_at(traffic, party, :brightling)
  expect ahead.size == 1287 and are_put_at(traffic, ahead, :eskby)

  start = Position { town: :brightling, time: traffic.now + 1 }
  expect party.count(i => traffic.routes.choose(start, traffic.trips[i].goal) is not none) == 4119

  traffic.run_until(9 * 60 + 57)
  expect for_averne.size == 1562 and for_averne.all(i => traffic.trips[i].goal == :averne)
  traffic.run_until(9 * 60 + 58)
  expect for_averne.all(i => traffic.ledger.places[i] == :in_town(:averne))
}

test "putting a train off puts riders back at the stop that it has come through again" {
  var traffic = red_slid_back(8, 5)
  party = all_riders(traffic, outward(:red, 7))
  for minute in [50, 10] { traffic.adopt(traffic.lines.with_shift(:red, minute)) }
  expect party.size == 4687 and are_put_at(traffic, party, :brightling)
}

test "added trains that have slid put their riders back too, when the line is made hourly" {
  var traffic = opening_traffic(8, 20, lines: samples.tight_network())
  traffic.adopt(traffic.lines.with_shift(:red, 27))
  traffic.run_until(8 * 60 + 30)

  // These are the 07:57 and the 06:57 to Wyndle, and the 07:03 to Saltings.
  parties = [outward(:red, 7), outward(:red, 6), back(:red, 7)].map(
    train => all_riders(traffic, added(train))
  )
  traffic.adopt(traffic.lines.with_frequency(:red, :hourly))
  for i, (aboard, town) in [(2294, Town.brightling), (799, :eskby), (350, :hollin)] {
    expect parties[i].size == aboard and are_put_at(traffic, parties[i], town)
  }
}

// ## Against riders who watch from the window

// Each rider remembers the last station that they saw from their train while the clock ran.
type Onlookers { traffic: Traffic, last_seen: Map<Int, Town> = Map() }

fn Onlookers.pass(edit self, minutes: Int) {
  for _ in 0..minutes {
    @traffic.run_until(@traffic.now + 1)
    for i, place in @traffic.ledger.places {
      @last_seen[i] = stop_now(@traffic, place.train() else continue) else continue
    }
  }
}

// A slide may take someone's last stop on, but only to a later one that their train has come to.
fn Onlookers.adopt(edit self, lines: Network) {
  @traffic.adopt(lines)
  var closed = copy @traffic
  closed.adopt(Network())
  for i, place in @traffic.ledger.places {
    train = place.train() else continue
    (legs, put_at) = (legs_of(@traffic.routes, train), town_of(closed.ledger.places[i]))
    if put_at == @last_seen[i] { continue }
    expect legs.find_where(it => it.hop.from == @last_seen[i]) is some(from)
      and legs[from..].any(it => it.hop.to == put_at and it.arrives() <= @traffic.now)
    @last_seen[i] = put_at
  }
}

type Withdrawal = close | make_hourly | put_off_outward | put_off_back

fn Withdrawal.applied_to(self, start: Network) -> Network {
  var lines = start
  for line in start.lines {
    match self {
      :close => lines.remove(line.livery)
      :make_hourly => lines = lines.with_frequency(line.livery, :hourly)
      :put_off_outward | :put_off_back => for step in 1..=6 {
        turned = step * (if self == :put_off_outward { 20 } else { -20 })
        lines = lines.with_shift(line.livery, (line.shift + turned).floor_mod(60))
      }
    }
  }

  lines
}

test "however riders come to be put back, it's at the stop where their train last called" (
  seed: u32,
  turns: [Turn; 3],
  minutes: Minute,
  withdrawal: Withdrawal,
) {
  set_time_limit(5m)
  scale = each(Scale.all)
  var seen = Onlookers {
    traffic: Traffic(samples.random_network(scale, seed), samples.errands(scale), 0),
  }

  seen.pass(120)
  for turn in turns {
    seen.pass(turn.minutes else 0)
    seen.adopt(turn.applied_to(seen.traffic.lines))
  }

  seen.pass(minutes)
  before = copy seen.traffic.ledger.places
  seen.traffic.adopt(withdrawal.applied_to(seen.traffic.lines))
  for i, place in seen.traffic.ledger.places {
    if before[i].train() is not none and place.train() is none {
      expect town_of(place) == seen.last_seen[i]
    }
  }
}
