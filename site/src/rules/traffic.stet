// The passengers, as they go back and forth through the timetable.
import ./demand { Errand, people_per_errand }
import ./ledger { Ledger, Place, Wait }
import ./network { Minute, Network }
import ./planner { Planner }
import ./region { Town }
import ./timetable { Leg, Position, Train, entrance_minutes, walking_minutes }

// The journey that a passenger is on, or will make next. They're ready to leave at `sets_out`.
data Trip { origin: Town, goal: Town, sets_out: Int }

// `due` has the time at which each passenger next does something. Everything that was due by `now`
// has happened.
pub type Traffic {
  routes: Planner,
  pub readonly ledger: Ledger,
  trips: List<Trip>,
  pub readonly now: Int,
  due: List<Int>,
}

// Everyone begins at home, and sets out within three hours.
pub fn Traffic.new(lines: Network, errands: [Errand], now: Int) -> Traffic {
  trips = List.filled_by(errands.size * people_per_errand, passenger => {
    errand = errands[passenger / people_per_errand]
    sets_out = next_time_at(errand.minute, now + passenger % 3 * 60)
    Trip { origin: errand.home, goal: errand.away, sets_out }
  })

  (homes, due) = (trips.map(trip => trip.origin), trips.map(trip => trip.sets_out))
  Traffic { routes: Planner(timetable.hops(lines)), ledger: Ledger(homes), trips, now, due }
}

fn next_time_at(minute: Minute, after: Int) -> Int { after + 60 - (after - minute).floor_mod(60) }

// Trains are never full, so passengers don't affect each other, and each can be brought up to date
// alone.
pub fn Traffic.run_until(edit self, time: Int) {
  require time >= @now

  for passenger in 0..@due.size {
    while @due[passenger] <= time { @act(passenger) }
  }

  @now = time
  @ledger.forget_before(time / 60 - 24)
}

fn Traffic.act(edit self, passenger: Size) {
  time = @due[passenger]
  match copy @ledger.places[passenger] {
    :in_town(town) => @set_out(passenger, Position { town, time })
    :waiting(wait) => @put(passenger, :riding(wait.leg), wait.leg.arrives())
    :riding(leg) => @reach_stop(passenger, leg, time)
  }
}

fn Traffic.put(edit self, passenger: Size, place: Place, until: Int) {
  @ledger.move(passenger, place)
  @due[passenger] = until
}

// People stay in town until their train is nearly due, so a station's crowd is mostly changing.
fn Traffic.set_out(edit self, passenger: Size, at: Position) {
  choice = @routes.choose(at, @trips[passenger].goal) else {
    @due[passenger] += 60
    return
  }

  minutes_to_spare = passenger % 3
  leaves_town = choice.leg.departs() - entrance_minutes - minutes_to_spare
  if leaves_town > at.time {
    @due[passenger] = leaves_town
  } else {
    @wait_for(passenger, choice.leg, at)
  }
}

fn Traffic.reach_stop(edit self, passenger: Size, leg: Leg, time: Int) {
  (at, goal) = (Position { ..leg.end(), time }, @trips[passenger].goal)
  if at.town == goal { return @finish(passenger, time) }
  next = @routes.choose(at, goal)?.leg else return @strand(passenger, at.town, time)
  if next.train() == leg.train() {
    @put(passenger, :riding(next), next.arrives())
  } else {
    @wait_for(passenger, next, at)
  }
}

fn Traffic.wait_for(edit self, passenger: Size, leg: Leg, from: Position) {
  @put(passenger, :waiting(Wait { leg, from }), leg.departs())
}

fn Traffic.finish(edit self, passenger: Size, time: Int) {
  Trip { origin, goal, sets_out } = @trips[passenger]
  shortest_stay = 10 + passenger % 37
  @trips[passenger] = Trip {
    origin: goal,
    goal: origin,
    sets_out: next_time_at(sets_out.floor_mod(60), time + shortest_stay),
  }

  @put(passenger, :in_town(goal), @trips[passenger].sets_out)
}

// Someone who has no way on goes into town until there is one.
fn Traffic.strand(edit self, passenger: Size, town: Town, time: Int) {
  @put(passenger, :in_town(town), time + 1)
}

// ## Changing the timetable

// Everyone who's on their way plans again from where they are. Riders do so at their next stop.
pub fn Traffic.adopt(edit self, lines: Network) {
  hops = timetable.hops(lines)
  altered = Set.of(@routes.hops.filter(hop => not hops.has(hop)).map(hop => hop.service.livery))
  @routes = Planner(hops)
  for passenger in 0..@due.size {
    match copy @ledger.places[passenger] {
      :in_town(_) => @due[passenger] = max(@trips[passenger].sets_out, @now + 1)
      :waiting(wait) => @choose_again(passenger, next_turning_point(wait, @now))
      :riding(leg) => if altered.has(leg.hop.service.livery) { @move_with_train(passenger, leg) }
    }
  }
}

// Someone who has begun a walk finishes it before they can make for another platform.
fn next_turning_point(wait: Wait, now: Int) -> Position {
  if wait.from.time > now { return wait.from }
  platform = wait.leg.hop.from_platform
  ready = wait.from.time + walking_minutes(wait.from.platform, platform)
  Position { town: wait.from.town, platform, time: max(ready, now + 1) }
}

fn Traffic.choose_again(edit self, passenger: Size, at: Position) {
  leg = @routes.choose(at, @trips[passenger].goal)?.leg
    else return @strand(passenger, at.town, @now)
  @wait_for(passenger, leg, at)
}

// A shift slides a train along its line with its riders, but never carries them past their stop.
// If the line has gone, or the train now has yet to start, they're put back at the last one.
fn Traffic.move_with_train(edit self, passenger: Size, before: Leg) {
  goal = @trips[passenger].goal
  var leg = before.shifted_to(@routes.hops) else return @strand(passenger, before.hop.from, @now)
  if not @has_started(leg.train()) {
    return @choose_again(passenger, Position {
      town: leg.hop.from,
      platform: leg.hop.from_platform,
      time: @now + 1,
    })
  }

  while leg.arrives() <= @now and leg.hop.to != goal {
    next = @routes.choose(leg.end(), goal)?.leg else break
    if next.train() != leg.train() { break }
    leg = next
  }

  @put(passenger, :riding(leg), max(leg.arrives(), @now + 1))
}

fn Traffic.has_started(self, train: Train) -> Bool {
  @routes.hops.any(
    hop => hop.service == train.service and Leg { hop, hour: train.hour }.departs() <= @now
  )
}
