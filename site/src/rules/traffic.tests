import ../ui/format { time_of_day }
import ./demand
import ./ledger { Place, Tally }
import ./network { Minute }
import ./opening
import ./region { Town }
import ./samples { Scale, across_averne, two_lines }
import ./timetable { Leg, Position, Service, Train, entrance_minutes }

fn outward(livery: network.Livery, hour: Int) -> Train {
  Train { service: Service { livery, direction: :outward }, hour }
}

test "a passenger leaves home late, rides, waits, rides again and arrives" {
  var traffic = Traffic(two_lines(), across_averne, 0)
  traffic.run_until(56)
  expect traffic.ledger.places[0] == :in_town(:hollin)
  traffic.run_until(57)
  expect traffic.ledger.places[0] is :waiting(first)
    and first.from == Position { town: :hollin, time: 57 }
  traffic.run_until(60)
  expect traffic.ledger.places[0].train() == outward(:red, 1)
  expect traffic.ledger.tally(outward(:red, 1)) == Tally { boarded: 4, alighted: 0 }
  traffic.run_until(99)
  expect traffic.ledger.places[0] is :waiting(change) and change.from.time == 73
  expect traffic.ledger.tally(outward(:red, 1)) == Tally { boarded: 4, alighted: 4 }
  traffic.run_until(112)
  expect traffic.ledger.places[0].train() == outward(:blue, 1)
  traffic.run_until(113)
  expect traffic.ledger.places[0] == :in_town(:juniper)
  expect traffic.trips[0] == Trip { origin: :juniper, goal: :hollin, sets_out: 147 }
}

// The trains that someone should take, from where they next have a choice. Until then they stay in
// their `first_place`. There are no legs if that ride ends at their goal, or if there's no way on.
data Itinerary { trip: Trip, first_place: Place, start: Position, legs: List<Leg> }

fn Itinerary.new(traffic: Traffic, passenger: Size, routes: Planner) -> Itinerary {
  (trip, place) = (traffic.trips[passenger], traffic.ledger.places[passenger])
  start = match place {
    :in_town(town) => Position { town, time: max(trip.sets_out, traffic.now + 1) }
    :waiting(wait) => wait.from
    :riding(leg, _) => Position { ..leg.end(), time: max(leg.arrives(), traffic.now + 1) }
  }

  legs = if start.town == trip.goal { none } else { routes.plan(start, trip.goal) }
  Itinerary { trip, first_place: place, start, legs: legs else [] }
}

fn Itinerary.arrives(self) -> Int? {
  if @start.town == @trip.goal { @start.time } else { @legs.last().map(leg => leg.arrives()) }
}

fn Itinerary.allows(self, place: Place, time: Int) -> Bool {
  if time < @start.time { return place == @first_place }
  next = @legs.find_where(leg => time < leg.arrives())
    else return place == :in_town(@legs.last()?.hop.to else @start.town)
  leg = @legs[next]
  last_train = if next == 0 { @first_place.train() } else { some(@legs[next - 1].train()) }
  if leg.departs() <= time or leg.train() == last_train {
    return place is :riding(ridden, _) and ridden == leg
  }

  if place is :waiting(wait) { return wait.leg == leg }
  is_yet_to_leave = next == 0 and time + entrance_minutes < leg.departs()
  is_yet_to_leave and place == @first_place == :in_town(@start.town)
}

// Follows everyone a minute at a time, including those who are already on their way. The plans come
// from these lines, and not from the timetable that the traffic holds.
fn expect_journeys_as_planned(edit traffic: Traffic, lines: Network, minutes: Int) {
  routes = Planner(timetable.hops(lines))
  var plans = List.filled_by(traffic.trips.size, passenger => Itinerary(traffic, passenger, routes))
  for _ in 0..minutes {
    traffic.run_until(traffic.now + 1)
    for passenger, edit plan in plans {
      has_arrived = traffic.trips[passenger] != plan.trip
      expect has_arrived == (plan.arrives() == traffic.now)
      expect plan.allows(traffic.ledger.places[passenger], traffic.now)
      if has_arrived { plan = Itinerary(traffic, passenger, routes) }
    }
  }
}

test "everyone takes the trains that they planned, and arrives in the very minute" (seed: u32) {
  scale = each(Scale.all)
  lines = samples.random_network(scale, seed)
  var traffic = Traffic(lines, samples.errands(scale), 0)
  expect_journeys_as_planned(edit traffic, lines, 300)
}

test "a crowd that's waiting catches a train that's brought forward" {
  var traffic = Traffic(two_lines(), across_averne, 0)
  traffic.run_until(76)
  traffic.adopt(two_lines().with_shift(:blue, 18))
  traffic.run_until(78)
  expect traffic.ledger.tally(outward(:blue, 1)).load() == 4
}

test "a change of timetable doesn't shorten anyone's walk" {
  var traffic = Traffic(two_lines(), across_averne, 0)
  traffic.run_until(73)
  traffic.adopt(two_lines().with_shift(:blue, 14))
  expect traffic.ledger.places[0] is :waiting(wait) and wait.leg.departs() == 134
}

test "riders stay with a train that's shifted, and are put back if its line closes" {
  var traffic = Traffic(two_lines(), across_averne, 0)
  traffic.run_until(65)
  traffic.adopt(two_lines().with_shift(:red, 58))
  expect traffic.ledger.places[0] is :riding(leg, _) and leg.arrives() == 71
  traffic.adopt(Network())
  expect traffic.ledger.places.all(place => place == :in_town(:hollin))
}

type Edit =
  | pass(minutes: Minute)
  | shift(network.Livery, Minute)
  | switch(network.Livery, network.Frequency)
  | close(network.Livery)
  | redraw(seed: u32)

test "whatever the user does, trains stay counted and journeys go as planned" (
  seed: u32,
  edits: [Edit; 8],
) {
  set_time_limit(5m)
  scale = each(Scale.all)
  var lines = samples.random_network(scale, seed)
  var traffic = Traffic(lines, samples.errands(scale), 0)
  traffic.run_until(150)
  for step in edits {
    match step {
      :pass(minutes) => {
        // A slow frame skips minutes, which mustn't change what anyone does.
        var at_once = copy traffic
        at_once.run_until(traffic.now + minutes)
        expect_journeys_as_planned(edit traffic, lines, minutes)
        expect at_once == traffic
      }
      :shift(livery, shift) => lines = lines.with_shift(livery, shift)
      :switch(livery, frequency) => lines = lines.with_frequency(livery, frequency)
      :close(livery) => lines.remove(livery)
      :redraw(other) => lines = samples.random_network(scale, other)
    }

    traffic.adopt(lines)
    expect traffic.due.all(time => time > traffic.now)
    for place in traffic.ledger.places {
      :riding(leg, _) = place else continue
      expect traffic.routes.hops.has(leg.hop)
        and leg.train().has_started(traffic.routes.hops, traffic.now)
      expect traffic.ledger.tally(leg.train()).load()
        == traffic.ledger.places.count(other => other.train() == leg.train())
    }
  }

  expect_journeys_as_planned(edit traffic, lines, 300)
}

test "riders wait at their stop again if their train is put off until after now" {
  var traffic = Traffic(two_lines(), across_averne, 0)
  traffic.run_until(65)
  traffic.adopt(two_lines().with_shift(:red, 20))
  expect traffic.ledger.places[0] is :waiting(wait) and wait.leg.departs() == 80
  expect traffic.ledger.tally(outward(:red, 1)).load() == 0
}

test "turning a dial back and forth in one minute doesn't add up anyone's walks" {
  lines = three_rings()
  var traffic = Traffic(lines, across_averne, 0)
  traffic.run_until(90)
  for _ in 0..10 {
    traffic.adopt(lines.with_shift(:blue, 42))
    traffic.adopt(lines)
  }

  expect traffic.ledger.places[0] is :waiting(wait) and wait.leg.departs() == 100
}

test "an empty train keeps its counts when it's shifted into another hour" {
  var traffic = Traffic(two_lines(), across_averne, 0)
  traffic.run_until(80)
  traffic.adopt(two_lines().with_shift(:red, 58))
  expect traffic.ledger.tally(outward(:red, 0)) == Tally { boarded: 4, alighted: 4 }
  expect traffic.ledger.tally(outward(:red, 1)) == Tally {}
}

test "half a turn of the dial makes a train later, whichever minute it starts from" {
  var traffic = Traffic(two_lines(), across_averne, 0)
  traffic.run_until(125)
  traffic.adopt(two_lines().with_shift(:red, 30))
  expect traffic.ledger.tally(outward(:red, 1)) == Tally { boarded: 4, alighted: 4 }
  traffic.adopt(traffic.lines.with_shift(:red, 0))
  expect traffic.ledger.tally(outward(:red, 2)) == Tally { boarded: 4, alighted: 4 }
}

test "a whole turn of the dial moves riders by an hour with their train, and Undo moves them back" {
  var traffic = Traffic(two_lines(), across_averne, 0), turned = two_lines()
  traffic.run_until(65)
  for minute in [40, 20, 0] { turned = turned.with_shift(:red, minute) }
  traffic.adopt(turned)
  expect traffic.ledger.places[0] is :riding(leg, _)
    and leg.arrives() == 13
    and traffic.due[0] == 66
  traffic.adopt(two_lines())
  expect traffic.ledger.places[0] is :riding(leg, _)
    and leg.arrives() == 73
    and traffic.due[0] == 73
  expect traffic.ledger.tally(outward(:red, 1)) == Tally { boarded: 4, alighted: 0 }
}

test "a new line doesn't take over the riders of a closed one with the same color and track" {
  var traffic = Traffic(two_lines(), across_averne, 0), redrawn = Network()
  redrawn.add([:hollin, :averne, :juniper], 0)
  traffic.run_until(65)
  traffic.adopt(redrawn)
  expect traffic.ledger.places[0] == :in_town(:hollin)
  expect traffic.ledger.tally(outward(:red, 1)) == Tally {}
}

// At 1:05 they're on their way to Averne, where Red is due at 1:13 and goes on at 1:17.
fn brought_forward(goal: Town) -> Traffic {
  var lines = Network()
  lines.add([:hollin, :averne, :juniper], 0)
  lines.add([:averne, :ivel], 30)
  var traffic = Traffic(lines, [Errand { home: :hollin, away: goal, minute: 27 }], 0)
  traffic.run_until(65)
  traffic.adopt(lines.with_shift(:red, 45))
  traffic.run_until(66)
  traffic
}

test "if a train slides past a stop, its riders stay on, or get off there in the next minute" {
  expect brought_forward(:juniper).ledger.places[0] is :riding(leg, _) and leg.arrives() == 75
  expect brought_forward(:averne).ledger.places[0] == :in_town(:averne)
  expect brought_forward(:ivel).ledger.places[0] is :waiting(wait)
    and (wait.from.town, wait.from.time, wait.leg.departs()) == (:averne, 66, 90)
}

test "someone who's stranded on the way goes on from there once there's a line" {
  var traffic = Traffic(two_lines(), across_averne, 0), one_line = two_lines()
  one_line.remove(:blue)
  traffic.run_until(65)
  traffic.adopt(one_line)
  traffic.run_until(156)
  expect traffic.ledger.places[0] == :in_town(:averne)
  traffic.adopt(two_lines())
  traffic.run_until(173)
  expect traffic.ledger.places[0] == :in_town(:juniper)
}

// At Averne, Red has the inner ring, Blue the next and Gold the outer one. Blue leaves for Juniper
// at :40, and Gold at :41.
fn three_rings() -> Network {
  var lines = two_lines()
  lines.add([:averne, :juniper], 41)
  lines
}

fn without(lines: Network, livery: network.Livery) -> Network {
  var fewer = lines
  fewer.remove(livery)
  fewer
}

test "a crowd catches its train, though another line closes or comes back at the last minute" {
  var traffic = Traffic(three_rings(), across_averne, 0)
  traffic.run_until(99)
  for lines in [without(three_rings(), :red), three_rings(), without(three_rings(), :red)] {
    traffic.adopt(lines)
    expect traffic.ledger.places[0] is :waiting(wait) and wait.leg.train() == outward(:blue, 1)
  }

  traffic.run_until(100)
  expect traffic.ledger.tally(outward(:blue, 1)).load() == 4
}

test "a crowd whose line closes has to walk to the line that takes over its ring" {
  var traffic = Traffic(three_rings(), across_averne, 0)
  traffic.run_until(99)
  traffic.adopt(without(three_rings(), :blue))
  expect traffic.ledger.places[0] is :waiting(wait) and wait.leg.departs() == 161
}

test "whichever line closes or comes back, nobody is moved to another line's platform" (
  seed: u32,
  line: u8,
  minute: Minute,
) {
  scale = each(Scale.all)
  all = samples.random_network(scale, seed)
  fewer = without(all, all.lines[line % all.lines.size].livery)
  (before, after) = each((all, fewer), (fewer, all))
  var traffic = Traffic(before, samples.errands(scale), 0)
  traffic.run_until(180 + minute)
  places = copy traffic.ledger.places
  traffic.adopt(after)
  for passenger, place in places {
    :waiting(wait) = place else continue
    :waiting(again) = traffic.ledger.places[passenger] else continue
    if wait.leg.shifted_to(traffic.routes.hops) is some(same) { expect again.from.can_catch(same) }
    if again.leg.hop.service.way() != wait.leg.hop.service.way() {
      expect again.leg.departs() >= again.from.time + 2
    }
  }
}

// ## Where riders get off

fn legs_of(routes: Planner, train: Train) -> List<Leg> {
  routes.hops.filter(hop => hop.service == train.service).map(hop => Leg { hop, hour: train.hour })
}

// When a train leaves the end of one of its legs, or gets there if that's the last.
fn last_chance(legs: [Leg], i: Int) -> Int { legs.get(i + 1)?.departs() else legs[i].arrives() }

// The soonest that a rider can arrive from the end of this leg.
fn arrival_by(traffic: Traffic, routes: Planner, passenger: Int, leg: Leg) -> Int? {
  goal = traffic.trips[passenger].goal
  off = Position { ..leg.end(), time: max(leg.arrives(), traffic.now + 1) }
  if off.town == goal { off.time } else { routes.choose(off, goal)?.arrives }
}

// The same, by trying each stop where their train is standing or has yet to call.
fn best_by_any_stop(traffic: Traffic, routes: Planner, passenger: Int) -> Int? {
  legs = legs_of(routes, try traffic.ledger.places[passenger].train())
  var arrivals = List<Int>()
  for i, leg in legs {
    if last_chance(legs, i) <= traffic.now { continue }
    arrivals.push(arrival_by(traffic, routes, passenger, leg) else continue)
  }

  arrivals.min()
}

// Some minutes pass, or none, and then one of the dials is turned.
data Turn { minutes: Minute?, line: u8, shift: Minute }

fn Turn.applied_to(self, lines: Network) -> Network {
  lines.with_shift(lines.lines[@line % lines.lines.size].livery, @shift)
}

test "whichever dials turn, no rider arrives later than they could by getting off on the way" (
  seed: u32,
  turns: [Turn; 3],
) {
  scale = each(Scale.all)
  var lines = samples.random_network(scale, seed)
  var traffic = Traffic(lines, samples.errands(scale), 0)
  traffic.run_until(180)
  for turn in turns {
    traffic.run_until(traffic.now + (turn.minutes else 0))
    lines = turn.applied_to(lines)
    traffic.adopt(lines)
  }

  routes = Planner(timetable.hops(lines))
  deadlines = List.filled_by(traffic.trips.size, i => best_by_any_stop(traffic, routes, i))
  trips = copy traffic.trips
  for time in Set.of(deadlines.filter_map(it => it).sorted()) {
    traffic.run_until(time)
    for i, deadline in deadlines {
      if deadline == time { expect traffic.trips[i].sets_out > trips[i].sets_out }
    }
  }
}

// Where and when each rider leaves their train, if nothing changes. It's found by watching them.
fn watch_riders_leave(start: Traffic) -> Map<Int, Position> {
  var traffic = start, left = Map<Int, Position>()
  trains = start.ledger.places.map(place => place.train())
  while left.size < trains.count(train => train is not none) {
    traffic.run_until(traffic.now + 1)
    for i, place in traffic.ledger.places {
      if trains[i] is none or place.train() == trains[i] or left.has(i) { continue }
      left[i] = Position { town: town_of(place), time: traffic.now }
    }
  }

  left
}

fn town_of(place: Place) -> Town {
  match place {
    :in_town(town) => town
    :waiting(wait) => wait.from.town
    :riding(leg, _) => leg.hop.from
  }
}

// The leg on which a rider's train comes to a town, if it has now passed it.
fn passed_leg(traffic: Traffic, passenger: Int, town: Town) -> Leg? {
  legs = legs_of(traffic.routes, try traffic.ledger.places[passenger].train())
  i = try legs.find_where(leg => leg.hop.to == town)
  if last_chance(legs, i) <= traffic.now { legs[i] } else { none }
}

// A dial may turn in the same frame as another line closes.
data Upset { turn: Turn, closes: u8? }

test "a rider is set down at a passed stop just if it was their own, and that's quicker" (
  seed: u32,
  upsets: [Upset; 3],
) {
  set_time_limit(5m)
  scale = each(Scale.all)
  var traffic = Traffic(samples.random_network(scale, seed), samples.errands(scale), 0)
  traffic.run_until(180)
  var planned = watch_riders_leave(traffic)
  for Upset { turn, closes } in upsets {
    if turn.minutes is some(minutes) {
      traffic.run_until(traffic.now + minutes)
      planned = watch_riders_leave(traffic)
    }

    var lines = turn.applied_to(traffic.lines)
    if closes is some(i) and i < lines.lines.size - 1 { lines.remove(lines.lines[i].livery) }
    traffic.adopt(lines)
    left = watch_riders_leave(traffic)
    for i, off in left {
      own = planned[i].town
      is_set_down = passed_leg(traffic, i, off.town) is not none
      if is_set_down { expect (off.town, off.time) == (own, traffic.now + 1) }
      leg = passed_leg(traffic, i, own) else continue
      by_own_stop = arrival_by(traffic, traffic.routes, i, leg) else continue
      by_staying = best_by_any_stop(traffic, traffic.routes, i)
      expect is_set_down == (by_own_stop < (by_staying else Int.max_value()))
    }

    planned = left
  }
}

// Red leaves Hollin at :00, stands at Averne from :13 to :17 and at Juniper from :30 to :31, and
// reaches Eskby at :44. Blue and Gold both go on to Nettle, in 24 and 12 minutes.
fn two_ways_to_nettle(blue: Minute, gold: Minute) -> Network {
  var lines = Network()
  lines.add([:hollin, :averne, :juniper, :eskby], 0)
  lines.add([:averne, :nettle], blue)
  lines.add([:eskby, :nettle], gold)
  lines
}

// Four people take the 01:00 from Hollin.
fn bound_for_nettle(lines: Network, time: Int) -> Traffic {
  var traffic = Traffic(lines, [Errand { home: :hollin, away: :nettle, minute: 27 }], 0)
  traffic.run_until(time)
  traffic
}

test "riders can get off a train that leaves in the next minute, but not one that leaves in this" {
  (time, first_move) = each((76, "01:17 off at Averne"), (77, "01:44 off at Eskby"))
  var traffic = bound_for_nettle(two_ways_to_nettle(50, 50), time)
  traffic.adopt(two_ways_to_nettle(19, 50))
  expect diary(traffic, [0])[0] == first_move
}

test "getting off a standing train takes the usual walk" {
  (blue, boards) = each((17, "01:17 on Blue"), (16, "01:50 on Gold"))
  var traffic = bound_for_nettle(two_ways_to_nettle(50, 50), 74)
  traffic.adopt(two_ways_to_nettle(blue, 50))
  expect diary(traffic, [0])[1] == boards
}

test "riders are only counted off once the clock moves on, and not if they think better of it" {
  (last_turn, alighted) = each((20, 4), (50, 0))
  var traffic = bound_for_nettle(two_ways_to_nettle(50, 50), 74)
  for blue in [20, last_turn] {
    traffic.adopt(two_ways_to_nettle(blue, 50))
    expect traffic.ledger.tally(outward(:red, 1)) == Tally { boarded: 4, alighted: 0 }
  }

  traffic.run_until(75)
  expect traffic.ledger.tally(outward(:red, 1)) == Tally { boarded: 4, alighted }
}

// Red has slid past Averne, where it called at 01:08. Staying aboard gets them there at 02:02, as
// the 01:38 on Blue would. The 01:16 would have been quicker, but it has gone.
test "riders whose train slides past their change stay aboard if that's now as quick" {
  (blue, first_move) =
    each((16, "01:39 off at Eskby"), (38, "01:39 off at Eskby"), (37, "01:21 off at Averne"))
  var traffic = bound_for_nettle(two_ways_to_nettle(blue, 50).with_shift(:red, 10), 80)
  traffic.adopt(traffic.lines.with_shift(:red, 55))
  expect diary(traffic, [0])[0] == first_move
}

// They got on at Juniper at 01:31, and Red has now slid back to just before Averne.
fn slid_back_from_juniper() -> Traffic {
  errand = Errand { home: :juniper, away: :nettle, minute: 27 }
  var traffic = Traffic(two_ways_to_nettle(40, 50), [errand], 60)
  traffic.run_until(92)
  traffic.adopt(traffic.lines.with_shift(:red, 25))
  traffic
}

test "riders can get off before the stop where they got on" {
  expect diary(slid_back_from_juniper(), [0])
    == ["01:38 off at Averne", "01:40 on Blue", "02:04 in Nettle"]
}

test "riders who meant to get off at an earlier stop are set down there if they're slid past it" {
  var traffic = slid_back_from_juniper()
  traffic.adopt(traffic.lines.with_shift(:red, 10))
  expect diary(traffic, [0])[0] == "01:33 off at Averne"
}

test "riders who meant to get off at an earlier stop are still put back at their last one" {
  var closed = slid_back_from_juniper(), put_off = slid_back_from_juniper()
  closed.adopt(without(closed.lines, :red))
  expect closed.ledger.places[0] == :in_town(:juniper)
  put_off.adopt(put_off.lines.with_shift(:red, 40))
  expect put_off.ledger.places[0] is :waiting(wait) and wait.from.town == :juniper

  var standing = bound_for_nettle(two_ways_to_nettle(50, 50), 74)
  standing.adopt(two_ways_to_nettle(20, 50))
  standing.adopt(without(standing.lines, :red))
  expect standing.ledger.places[0] == :in_town(:averne)
}

// ## Where riders are put back

// The stop where a train is in this minute, counting the minutes when it arrives and leaves.
fn stop_now(traffic: Traffic, train: Train) -> Town? {
  legs = legs_of(traffic.routes, train)
  for i, leg in legs {
    arrived = if i == 0 { leg.departs() } else { legs[i - 1].arrives() }
    if arrived <= traffic.now <= leg.departs() { return leg.hop.from }
  }

  none
}

// Each rider remembers the last station that they saw from their train while the clock ran.
type Onlookers { traffic: Traffic, last_seen: Map<Int, Town> = Map() }

fn Onlookers.pass(edit self, minutes: Int) {
  for _ in 0..minutes {
    @traffic.run_until(@traffic.now + 1)
    for i, place in @traffic.ledger.places {
      @last_seen[i] = stop_now(@traffic, place.train() else continue) else continue
    }
  }
}

// A slide may take someone's last stop on, but only to a later one that their train has come to.
fn Onlookers.adopt(edit self, lines: Network) {
  @traffic.adopt(lines)
  var closed = copy @traffic
  closed.adopt(Network())
  for i, place in @traffic.ledger.places {
    train = place.train() else continue
    (legs, put_at) = (legs_of(@traffic.routes, train), town_of(closed.ledger.places[i]))
    if put_at == @last_seen[i] { continue }
    expect legs.find_where(it => it.hop.from == @last_seen[i]) is some(from)
      and legs[from..].any(it => it.hop.to == put_at and it.arrives() <= @traffic.now)
    @last_seen[i] = put_at
  }
}

type Withdrawal = close | make_hourly | put_off_outward | put_off_back

fn Withdrawal.applied_to(self, start: Network) -> Network {
  var lines = start
  for line in start.lines {
    match self {
      :close => lines.remove(line.livery)
      :make_hourly => lines = lines.with_frequency(line.livery, :hourly)
      :put_off_outward | :put_off_back => for step in 1..=6 {
        turned = step * (if self == :put_off_outward { 20 } else { -20 })
        lines = lines.with_shift(line.livery, (line.shift + turned).floor_mod(60))
      }
    }
  }

  lines
}

test "however riders come to be put back, it's at the stop where their train last called" (
  seed: u32,
  turns: [Turn; 3],
  minutes: Minute,
  withdrawal: Withdrawal,
) {
  set_time_limit(5m)
  scale = each(Scale.all)
  var seen = Onlookers {
    traffic: Traffic(samples.random_network(scale, seed), samples.errands(scale), 0),
  }

  seen.pass(120)
  for turn in turns {
    seen.pass(turn.minutes else 0)
    seen.adopt(turn.applied_to(seen.traffic.lines))
  }

  seen.pass(minutes)
  before = copy seen.traffic.ledger.places
  seen.traffic.adopt(withdrawal.applied_to(seen.traffic.lines))
  for i, place in seen.traffic.ledger.places {
    if before[i].train() is not none and place.train() is none {
      expect town_of(place) == seen.last_seen[i]
    }
  }
}

// ## Riders on the opening lines

// The page's clock starts at 07:50, when the trains have been running for four hours.
fn opening_traffic(hour: Int, minute: Minute, lines: Network = opening.lines()) -> Traffic {
  var traffic = Traffic(lines, demand.errands(), 3 * 60 + 50)
  traffic.run_until(hour * 60 + minute)
  traffic
}

fn riders(traffic: Traffic, train: Train, goal: Town) -> List<Int> {
  List
    .filled_by(traffic.trips.size, passenger => passenger)
    .filter(i => traffic.ledger.places[i].train() == train and traffic.trips[i].goal == goal)
}

fn back(livery: network.Livery, hour: Int) -> Train {
  Train { service: Service { livery, direction: :back }, hour }
}

// Each time that some people get on or off a train, until they arrive. They must keep together.
fn diary(start: Traffic, party: [Int]) -> List<Text> {
  var traffic = start, entries = List<Text>()
  (first, trip) = (party[0], start.trips[party[0]])
  while traffic.trips[first] == trip {
    before = copy traffic.ledger.places[first]
    traffic.run_until(traffic.now + 1)
    (after, time) = (traffic.ledger.places[first], time_of_day(traffic.now))
    expect party.all(other => traffic.ledger.places[other] == after)
    if before.train() == after.train() { continue }
    entries.push(match after {
      :riding(leg, _) => "{time} on {leg.hop.service.livery.title}"
      :waiting(wait) => "{time} off at {wait.from.town.title}"
      :in_town(town) => "{time} in {town.title}"
    })
  }

  entries
}

test "riders step across from a train that's standing, when another line is shifted" {
  var traffic = opening_traffic(8, 0)
  party = riders(traffic, back(:blue, 7), :pellam)
  traffic.adopt(traffic.lines.with_shift(:teal, 59))
  expect party.size == 127 and riders(traffic, back(:blue, 7), :pellam) == party
  expect diary(traffic, party) == [
    "08:01 off at Averne",
    "08:03 on Gold",
    "08:26 off at Fennick",
    "08:33 on Teal",
    "08:46 in Pellam",
  ]
}

test "riders get off at a stop that their train has slid back to" {
  var traffic = opening_traffic(7, 51)
  traffic.adopt(traffic.lines.with_shift(:gold, 36))
  party = riders(traffic, outward(:gold, 7), :brightling)
  expect party.size == 175
  expect diary(traffic, party) == ["07:53 off at Corvale", "08:09 on Green", "08:36 in Brightling"]

  others = riders(traffic, outward(:gold, 7), :galemouth)
  expect others.size == 203 and diary(traffic, others).last() == "09:06 in Galemouth"
}

test "riders get off a standing train for one that's been put off" {
  var traffic = opening_traffic(7, 51)
  traffic.adopt(traffic.lines.with_shift(:gold, 36))
  party = riders(traffic, back(:teal, 7), :larkfield)
  expect party.size == 26
  expect diary(traffic, party) == [
    "07:52 off at Fennick",
    "08:14 on Gold",
    "09:04 off at Corvale",
    "09:09 on Green",
    "09:22 in Larkfield",
  ]
}

test "riders go back the other way from a stop that their train has slid back to" {
  var traffic = opening_traffic(7, 51)
  traffic.adopt(traffic.lines.with_shift(:red, 46))
  party = riders(traffic, back(:red, 7), :fennick)
  expect party.size == 214
  expect diary(traffic, party) == [
    "07:59 off at Juniper",
    "08:01 on Red",
    "08:14 off at Eskby",
    "08:20 on Teal",
    "08:50 in Fennick",
  ]
}

test "riders who were slid past their change still make it, once the turn is undone" {
  var traffic = opening_traffic(7, 51)
  party = riders(traffic, back(:red, 6), :larkfield)
  with_no_turn = diary(traffic, party)
  expect party.size == 72 and with_no_turn.last() == "09:22 in Larkfield"
  traffic.adopt(traffic.lines.with_shift(:red, 21))
  traffic.adopt(opening.lines())
  expect diary(traffic, party) == with_no_turn
}

test "riders who are slid past two stops are each set down at their own" {
  var traffic = opening_traffic(8, 30, lines: samples.tight_network())
  train = back(:pink, 8)
  (for_eskby, for_galemouth) = (riders(traffic, train, :eskby), riders(traffic, train, :galemouth))
  traffic.adopt(traffic.lines.with_shift(:pink, 32))
  expect for_eskby.size == 77 and for_galemouth.size == 71
  expect diary(traffic, for_eskby) == ["08:31 off at Otterly", "08:51 on Teal", "09:06 in Eskby"]
  expect diary(traffic, for_galemouth)
    == ["08:31 off at Averne", "09:01 on Blue", "09:28 in Galemouth"]
}

test "riders aren't set down at a passed stop that they'd have sat through" {
  var traffic = opening_traffic(8, 20)
  party = riders(traffic, outward(:red, 8), :corvale)
  traffic.adopt(traffic.lines.with_shift(:red, 41))
  expect party.size == 151
  expect diary(traffic, party) == ["08:38 off at Averne", "09:01 on Gold", "09:24 in Corvale"]
}

// Red's 07:01 to Wyndle had left Hollin, and as the 07:31 it stands at Brightling from 07:58.
fn red_slid_back(hour: Int, minute: Minute) -> Traffic {
  var traffic = opening_traffic(7, 51)
  traffic.adopt(traffic.lines.with_shift(:red, 31))
  traffic.run_until(hour * 60 + minute)
  traffic
}

fn all_riders(traffic: Traffic, train: Train) -> List<Int> {
  Town.all.flat_map(goal => riders(traffic, train, goal))
}

fn are_put_at(traffic: Traffic, party: [Int], town: Town) -> Bool {
  party.all(
    i => traffic.ledger.places[i].train() is none and town_of(traffic.ledger.places[i]) == town
  )
}

test "closing a line puts riders at the stop that their train has come through again" {
  var traffic = red_slid_back(8, 5)
  (party, ahead) = (all_riders(traffic, outward(:red, 7)), all_riders(traffic, outward(:red, 6)))
  for_averne = riders(traffic, outward(:red, 7), :averne)
  traffic.adopt(without(traffic.lines, :red))
  expect party.size == 4687 and are_put_at(traffic, party, :brightling)
  expect ahead.size == 1287 and are_put_at(traffic, ahead, :eskby)

  start = Position { town: :brightling, time: traffic.now + 1 }
  expect party.count(i => traffic.routes.choose(start, traffic.trips[i].goal) is not none) == 4119

  traffic.run_until(9 * 60 + 57)
  expect for_averne.size == 1562 and for_averne.all(i => traffic.trips[i].goal == :averne)
  traffic.run_until(9 * 60 + 58)
  expect for_averne.all(i => traffic.ledger.places[i] == :in_town(:averne))
}

test "a train that slid back keeps its riders' last stop until it arrives at another" {
  (minute, aboard, town) = each((57, 4227, Town.hollin), (59, 3906, Town.brightling))
  var traffic = red_slid_back(7, minute)
  party = all_riders(traffic, outward(:red, 7))
  traffic.adopt(without(traffic.lines, :red))
  expect party.size == aboard and are_put_at(traffic, party, town)
}

test "putting a train off puts riders back at the stop that it has come through again" {
  var traffic = red_slid_back(8, 5)
  party = all_riders(traffic, outward(:red, 7))
  for minute in [50, 10] { traffic.adopt(traffic.lines.with_shift(:red, minute)) }
  expect party.size == 4687 and are_put_at(traffic, party, :brightling)
}

// Red's 07:01 to Wyndle had left Hollin, and as the 07:23 it's standing at Brightling at 07:51.
test "a stop that a train slid back to is only its riders' last stop once the clock moves on" {
  (minute, aboard, town) = each((51, 4227, Town.hollin), (52, 3906, Town.brightling))
  var traffic = opening_traffic(7, 51)
  traffic.adopt(traffic.lines.with_shift(:red, 23))
  expect stop_now(traffic, outward(:red, 7)) == :brightling

  traffic.run_until(7 * 60 + minute)
  party = all_riders(traffic, outward(:red, 7))
  traffic.adopt(without(traffic.lines, :red))
  expect party.size == aboard and are_put_at(traffic, party, town)
}

test "added trains that have slid put their riders back too, when the line is made hourly" {
  var traffic = opening_traffic(8, 20, lines: samples.tight_network())
  traffic.adopt(traffic.lines.with_shift(:red, 27))
  traffic.run_until(8 * 60 + 30)

  // These are the 07:57 and the 06:57 to Wyndle, and the 07:03 to Saltings.
  parties = [outward(:red, 7), outward(:red, 6), back(:red, 7)].map(
    train => all_riders(traffic, added(train))
  )
  traffic.adopt(traffic.lines.with_frequency(:red, :hourly))
  for i, (aboard, town) in [(2294, Town.brightling), (799, :eskby), (350, :hollin)] {
    expect parties[i].size == aboard and are_put_at(traffic, parties[i], town)
  }
}

// ## Switching between hourly and half-hourly

fn added(train: Train) -> Train {
  Train { ..train, service: Service { ..train.service, series: :added } }
}

test "added trains appear empty, and on switching back their riders are put back" {
  var traffic = opening_traffic(7, 51)
  trains_before = traffic.ledger.places.map(place => place.train())
  traffic.adopt(opening.lines().with_frequency(:pink, :half_hourly))
  expect traffic.ledger.places.map(place => place.train()) == trains_before
  expect traffic.ledger.tally(outward(:pink, 6)) == Tally { boarded: 2598, alighted: 1516 }
  expect traffic.ledger.tally(added(outward(:pink, 7))) == Tally {}

  traffic.run_until(8 * 60 + 45)
  before = copy traffic.ledger
  (from_averne, from_zennet) = (added(outward(:pink, 8)), added(back(:pink, 8)))
  traffic.adopt(opening.lines())
  for train in [outward(:pink, 7), back(:pink, 8)] {
    expect traffic.ledger.tally(train) == before.tally(train) and before.tally(train).load() > 0
  }

  for train in [from_averne, from_zennet] {
    expect traffic.ledger.tally(train) == Tally {} and before.tally(train).load() > 0
  }

  for passenger, place in before.places {
    after = traffic.ledger.places[passenger]
    if place.train() == from_averne {
      expect after == :in_town(:averne)
    } else if place.train() == from_zennet {
      expect after == :in_town(:zennet)
    } else {
      expect after.train() == place.train()
    }
  }
}

test "a crowd takes an added train from the platform that it's on, with no walk" {
  var traffic = Traffic(two_lines().with_shift(:blue, 55), across_averne, 0)
  traffic.run_until(84)
  traffic.adopt(traffic.lines.with_frequency(:blue, :half_hourly))
  traffic.run_until(85)
  expect traffic.ledger.tally(added(outward(:blue, 1))).load() == 4
}

test "whichever line is switched, nobody gets off a train to wait for the one behind it" (
  seed: u32,
  line: u8,
) {
  scale = each(Scale.all)
  lines = samples.random_network(scale, seed)
  livery = lines.lines[line % lines.lines.size].livery
  var traffic = Traffic(lines.with_frequency(livery, :hourly), samples.errands(scale), 0)
  traffic.run_until(180)
  traffic.adopt(lines.with_frequency(livery, :half_hourly))
  for _ in 0..90 {
    before = copy traffic.ledger.places
    traffic.run_until(traffic.now + 1)
    for passenger, place in traffic.ledger.places {
      if before[passenger].train() is some(train) and place is :waiting(wait) {
        expect wait.leg.hop.service.way() != train.service.way()
      }
    }
  }
}
