// Where riders get off, after a change of timetable.
import ./demand { Errand }
import ./ledger { Tally }
import ./network { Network }
import ./opening
import ./samples { Scale }
import ./traffic { Traffic }
import ./watching {
  Turn, back, bound_for_nettle, diary, legs_of, opening_traffic, outward, riders,
  slid_back_from_juniper, town_of, two_ways_to_nettle,
}

// ## They can get off where their train is standing, or has yet to call

test "riders can get off a train that leaves in the next minute, but not one that leaves in this" {
  (time, first_move) = each((76, "01:17 off at Averne"), (77, "01:44 off at Eskby"))
  var traffic = bound_for_nettle(two_ways_to_nettle(50, 50), time)
  traffic.adopt(two_ways_to_nettle(19, 50))
  expect diary(traffic, [0])[0] == first_move
}

test "getting off a standing train takes the usual walk" {
  (blue, boards) = each((17, "01:17 on Blue"), (16, "01:50 on Gold"))
  var traffic = bound_for_nettle(two_ways_to_nettle(50, 50), 74)
  traffic.adopt(two_ways_to_nettle(blue, 50))
  expect diary(traffic, [0])[1] == boards
}

test "riders are only counted off once the clock moves on, and not if they think better of it" {
  (last_turn, alighted) = each((20, 4), (50, 0))
  var traffic = bound_for_nettle(two_ways_to_nettle(50, 50), 74)
  for blue in [20, last_turn] {
    traffic.adopt(two_ways_to_nettle(blue, 50))
    expect traffic.ledger.tally(outward(:red, 1)) == Tally { boarded: 4, alighted: 0 }
  }

  traffic.run_until(75)
  expect traffic.ledger.tally(outward(:red, 1)) == Tally { boarded: 4, alighted }
}

test "riders step across from a train that's standing, when another line is shifted" {
  var traffic = opening_traffic(8, 0)
  party = riders(traffic, back(:blue, 7), :pellam)
  traffic.adopt(traffic.lines.with_shift(:teal, 59))
  expect party.size == 127 and riders(traffic, back(:blue, 7), :pellam) == party
  expect diary(traffic, party) == [
    "08:01 off at Averne",
    "08:03 on Gold",
    "08:26 off at Fennick",
    "08:33 on Teal",
    "08:46 in Pellam",
  ]
}

test "riders get off a standing train for one that's been put off" {
  var traffic = opening_traffic(7, 51)
  traffic.adopt(traffic.lines.with_shift(:gold, 36))
  party = riders(traffic, back(:teal, 7), :larkfield)
  expect party.size == 26
  expect diary(traffic, party) == [
    "07:52 off at Fennick",
    "08:14 on Gold",
    "09:04 off at Corvale",
    "09:09 on Green",
    "09:22 in Larkfield",
  ]
}

test "riders can get off before the stop where they got on" {
  expect diary(slid_back_from_juniper(), [0])
    == ["01:38 off at Averne", "01:40 on Blue", "02:04 in Nettle"]
}

test "riders get off at a stop that their train has slid back to" {
  var traffic = opening_traffic(7, 51)
  traffic.adopt(traffic.lines.with_shift(:gold, 36))
  party = riders(traffic, outward(:gold, 7), :brightling)
  expect party.size == 175
  expect diary(traffic, party) == ["07:53 off at Corvale", "08:09 on Green", "08:36 in Brightling"]

  others = riders(traffic, outward(:gold, 7), :galemouth)
  expect others.size == 203 and diary(traffic, others).last() == "09:06 in Galemouth"
}

test "riders go back the other way from a stop that their train has slid back to" {
  var traffic = opening_traffic(7, 51)
  traffic.adopt(traffic.lines.with_shift(:red, 46))
  party = riders(traffic, back(:red, 7), :fennick)
  expect party.size == 214
  expect diary(traffic, party) == [
    "07:59 off at Juniper",
    "08:01 on Red",
    "08:14 off at Eskby",
    "08:20 on Teal",
    "08:50 in Fennick",
  ]
}

// When a train leaves the end of one of its legs, or gets there if that's the last.
fn last_chance(legs: [Leg], i: Int) -> Int { legs.get(i + 1)?.departs() else legs[i].arrives() }

// The soonest that a rider can arrive from the end of this leg.
fn soonest_by(traffic: Traffic, routes: Planner, passenger: Int, leg: Leg) -> Int? {
  goal = traffic.trips[passenger].goal
  off = Position { ..leg.end(), time: max(leg.arrives(), traffic.now + 1) }
  if off.town == goal { off.time } else { routes.choose(off, goal)?.arrives }
}

// The same, by trying each stop where their train is standing or has yet to call.
fn best_by_any_stop(traffic: Traffic, routes: Planner, passenger: Int) -> Int? {
  legs = legs_of(routes, try traffic.ledger.places[passenger].train())
  var arrivals = List<Int>()
  for i, leg in legs {
    if last_chance(legs, i) <= traffic.now { continue }
    arrivals.push(soonest_by(traffic, routes, passenger, leg) else continue)
  }

  arrivals.min()
}

test "whichever dials turn, no rider arrives later than they could by getting off on the way" (
  seed: u32,
  turns: [Turn; 3],
) {
  scale = each(Scale.all)
  var lines = samples.random_network(scale, seed)
  var traffic = Traffic(lines, samples.errands(scale), 0)
  traffic.run_until(180)
  for turn in turns {
    traffic.run_until(traffic.now + (turn.minutes else 0))
    lines = turn.applied_to(lines)
    traffic.adopt(lines)
  }

  routes = Planner(timetable.hops(lines))
  deadlines = List.filled_by(traffic.trips.size, i => best_by_any_stop(traffic, routes, i))
  trips = copy traffic.trips
  for time in Set.of(deadlines.filter_map(it => it).sorted()) {
    traffic.run_until(time)
    for i, deadline in deadlines {
      if deadline == time { expect traffic.trips[i].sets_out > trips[i].sets_out }
    }
  }
}

// ## They're only set down at a passed stop if it was their own, and that's quicker

// At 1:05 they're on their way to Averne, where Red is due at 1:13 and goes on at 1:17.
fn brought_forward(goal: Town) -> Traffic {
  var lines = Network()
  lines.add([:hollin, :averne, :juniper], 0)
  lines.add([:averne, :ivel], 30)
  var traffic = Traffic(lines, [Errand { home: :hollin, away: goal, minute: 27 }], 0)
  traffic.run_until(65)
  traffic.adopt(lines.with_shift(:red, 45))
  traffic.run_until(66)
  traffic
}

test "if a train slides past a stop, its riders stay on, or get off there in the next minute" {
  expect brought_forward(:juniper).ledger.places[0] is :riding(leg, _) and leg.arrives() == 75
  expect brought_forward(:averne).ledger.places[0] == :in_town(:averne)
  expect brought_forward(:ivel).ledger.places[0] is :waiting(wait)
    and (wait.from.town, wait.from.time, wait.leg.departs()) == (:averne, 66, 90)
}

// Red has slid past Averne, where it called at 01:08. Staying aboard gets them there at 02:02, as
// the 01:38 on Blue would. The 01:16 would have been quicker, but it has gone.
test "riders whose train slides past their change stay aboard if that's now as quick" {
  (blue, first_move) =
    each((16, "01:39 off at Eskby"), (38, "01:39 off at Eskby"), (37, "01:21 off at Averne"))
  var traffic = bound_for_nettle(two_ways_to_nettle(blue, 50).with_shift(:red, 10), 80)
  traffic.adopt(traffic.lines.with_shift(:red, 55))
  expect diary(traffic, [0])[0] == first_move
}

test "riders who meant to get off at an earlier stop are set down there if they're slid past it" {
  var traffic = slid_back_from_juniper()
  traffic.adopt(traffic.lines.with_shift(:red, 10))
  expect diary(traffic, [0])[0] == "01:33 off at Averne"
}

test "riders who were slid past their change still make it, once the turn is undone" {
  var traffic = opening_traffic(7, 51)
  party = riders(traffic, back(:red, 6), :larkfield)
  with_no_turn = diary(traffic, party)
  expect party.size == 72 and with_no_turn.last() == "09:22 in Larkfield"
  traffic.adopt(traffic.lines.with_shift(:red, 21))
  traffic.adopt(opening.lines())
  expect diary(traffic, party) == with_no_turn
}

test "riders who are slid past two stops are each set down at their own" {
  var traffic = opening_traffic(8, 30, lines: samples.tight_network())
  train = back(:pink, 8)
  (for_eskby, for_galemouth) = (riders(traffic, train, :eskby), riders(traffic, train, :galemouth))
  traffic.adopt(traffic.lines.with_shift(:pink, 32))
  expect for_eskby.size == 77 and for_galemouth.size == 71
  expect diary(traffic, for_eskby) == ["08:31 off at Otterly", "08:51 on Teal", "09:06 in Eskby"]
  expect diary(traffic, for_galemouth)
    == ["08:31 off at Averne", "09:01 on Blue", "09:28 in Galemouth"]
}

test "riders aren't set down at a passed stop that they'd have sat through" {
  var traffic = opening_traffic(8, 20)
  party = riders(traffic, outward(:red, 8), :corvale)
  traffic.adopt(traffic.lines.with_shift(:red, 41))
  expect party.size == 151
  expect diary(traffic, party) == ["08:38 off at Averne", "09:01 on Gold", "09:24 in Corvale"]
}

// Where and when each rider leaves their train, if nothing changes. It's found by watching them.
fn watch_riders_leave(start: Traffic) -> Map<Int, Position> {
  var traffic = start, left = Map<Int, Position>()
  trains = start.ledger.places.map(place => place.train())
  while left.size < trains.count(train => train is not none) {
    traffic.run_until(traffic.now + 1)
    for i, place in traffic.ledger.places {
      if trains[i] is none or place.train() == trains[i] or left.has(i) { continue }
      left[i] = Position { town: town_of(place), time: traffic.now }
    }
  }

  left
}

// The leg on which a rider's train comes to a town, if it has now passed it.
fn passed_leg(traffic: Traffic, passenger: Int, town: Town) -> Leg? {
  legs = legs_of(traffic.routes, try traffic.ledger.places[passenger].train())
  i = try legs.find_where(leg => leg.hop.to == town)
  if last_chance(legs, i) <= traffic.now { legs[i] } else { none }
}

// A dial may turn in the same frame as another line closes.
data Upset { turn: Turn, closes: u8? }

test "a rider is set down at a passed stop just if it was their own, and that's quicker" (
  seed: u32,
  upsets: [Upset; 3],
) {
  set_time_limit(5m)
  scale = each(Scale.all)
  var traffic = Traffic(samples.random_network(scale, seed), samples.errands(scale), 0)
  traffic.run_until(180)
  var planned = watch_riders_leave(traffic)
  for Upset { turn, closes } in upsets {
    if turn.minutes is some(minutes) {
      traffic.run_until(traffic.now + minutes)
      planned = watch_riders_leave(traffic)
    }

    var lines = turn.applied_to(traffic.lines)
    if closes is some(i) and i < lines.lines.size - 1 { lines.remove(lines.lines[i].livery) }
    traffic.adopt(lines)
    left = watch_riders_leave(traffic)
    for i, off in left {
      own = planned[i].town
      is_set_down = passed_leg(traffic, i, off.town) is not none
      if is_set_down { expect (off.town, off.time) == (own, traffic.now + 1) }
      leg = passed_leg(traffic, i, own) else continue
      by_own_stop = soonest_by(traffic, traffic.routes, i, leg) else continue
      by_staying = best_by_any_stop(traffic, traffic.routes, i)
      expect is_set_down == (by_own_stop < (by_staying else Int.max_value()))
    }

    planned = left
  }
}
