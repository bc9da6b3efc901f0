// The passengers, as they go back and forth through the timetable.
import ./demand { Errand, people_per_errand }
import ./ledger { Ledger, Place, Tally, Wait, is_renumbered }
import ./network { Livery, Minute, Network }
import ./planner { Planner }
import ./region { Town }
import ./timetable { Leg, Position, Train, entrance_minutes, walking_minutes }

// The journey that a passenger is on, or will make next. They're ready to leave at `sets_out`.
data Trip { origin: Town, goal: Town, sets_out: Int }

// `due` has the time at which each passenger next does something. Everything that was due by `now`
// has happened.
pub type Traffic {
  lines: Network,
  routes: Planner,
  pub readonly ledger: Ledger,
  trips: List<Trip>,
  pub readonly now: Int,
  due: List<Int>,
}

// Everyone begins at home, and sets out within three hours.
pub fn Traffic.new(lines: Network, errands: [Errand], now: Int) -> Traffic {
  trips = List.filled_by(errands.size * people_per_errand, passenger => {
    errand = errands[passenger / people_per_errand]
    sets_out = next_time_at(errand.minute, now + passenger % 3 * 60)
    Trip { origin: errand.home, goal: errand.away, sets_out }
  })

  (homes, due) = (trips.map(trip => trip.origin), trips.map(trip => trip.sets_out))
  Traffic { lines, routes: Planner(timetable.hops(lines)), ledger: Ledger(homes), trips, now, due }
}

fn next_time_at(minute: Minute, after: Int) -> Int { after + 60 - (after - minute).floor_mod(60) }

// Trains are never full, so passengers don't affect each other, and each can be brought up to date
// alone.
pub fn Traffic.run_until(edit self, time: Int) {
  require time >= @now

  for passenger in 0..@due.size {
    while @due[passenger] <= time { @act(passenger) }
  }

  @now = time
  @ledger.forget(train => train.hour < time / 60 - 24)
}

fn Traffic.act(edit self, passenger: Size) {
  time = @due[passenger]
  match copy @ledger.places[passenger] {
    :in_town(town) => @set_out(passenger, Position { town, time })
    :waiting(wait) => @put(passenger, :riding(wait.leg), wait.leg.arrives())
    :riding(leg) => @reach_stop(passenger, leg, time)
  }
}

fn Traffic.put(edit self, passenger: Size, place: Place, until: Int) {
  @ledger.move(passenger, place)
  @due[passenger] = until
}

// People stay in town until their train is nearly due, so a station's crowd is mostly changing.
fn Traffic.set_out(edit self, passenger: Size, at: Position) {
  choice = @routes.choose(at, @trips[passenger].goal) else {
    @due[passenger] += 60
    return
  }

  minutes_to_spare = passenger % 3
  leaves_town = choice.leg.departs() - entrance_minutes - minutes_to_spare
  if leaves_town > at.time {
    @due[passenger] = leaves_town
  } else {
    @wait_for(passenger, choice.leg, at)
  }
}

fn Traffic.reach_stop(edit self, passenger: Size, leg: Leg, time: Int) {
  (at, goal) = (Position { ..leg.end(), time }, @trips[passenger].goal)
  if at.town == goal { return @finish(passenger, time) }
  next = @routes.choose(at, goal)?.leg else return @strand(passenger, at.town, time)
  if next.train() == leg.train() {
    @put(passenger, :riding(next), next.arrives())
  } else {
    @wait_for(passenger, next, at)
  }
}

fn Traffic.wait_for(edit self, passenger: Size, leg: Leg, from: Position) {
  @put(passenger, :waiting(Wait { leg, from }), leg.departs())
}

fn Traffic.finish(edit self, passenger: Size, time: Int) {
  Trip { origin, goal, sets_out } = @trips[passenger]
  shortest_stay = 10 + passenger % 37
  @trips[passenger] = Trip {
    origin: goal,
    goal: origin,
    sets_out: next_time_at(sets_out.floor_mod(60), time + shortest_stay),
  }

  @put(passenger, :in_town(goal), @trips[passenger].sets_out)
}

// Someone who has no way on goes into town until there is one.
fn Traffic.strand(edit self, passenger: Size, town: Town, time: Int) {
  @put(passenger, :in_town(town), time + 1)
}

// ## Changing the timetable

spec fn stays_open(livery: Livery, before: Network, after: Network) -> Bool {
  any line in before.lines {
    line.livery == livery and after.line(livery)?.stops == line.stops
  }
}

// Everyone who's on their way plans again from where they are. Riders do so at their next stop, or
// are put back at their last one if their line has closed.
pub fn Traffic.adopt(edit self, lines: Network) {
  // A train that's still under way keeps its own counts, and any other starts afresh.
  claim every train: Train {
    tally = @ledger.tally(train)
    if not stays_open(train.service.livery, old @lines, lines) {
      tally == Tally {}
    } else if not train.has_started(@routes.hops, @now) {
      if tally.boarded == tally.alighted { tally == Tally {} }
    } else {
      every before: Train {
        if is_renumbered(before, train, timetable.hours_moved(old @lines, lines)) {
          tally == (old @ledger).tally(before)
        }
      }
    }
  }

  hops = timetable.hops(lines)
  altered = Set.of(@routes.hops.filter(hop => not hops.has(hop)).map(hop => hop.service.livery))
  kept = @lines.lines.filter(line => lines.version_of(line) is not none).map(line => line.livery)
  @ledger.renumber(timetable.hours_moved(@lines, lines))
  (@lines, @routes) = (lines, Planner(hops))
  spec renumbered = @ledger
  for passenger in 0..@ledger.places.size {
    invariant every train: Train {
      if kept.has(train.service.livery) and train.has_started(hops, old @now) {
        @ledger.tally(train) == renumbered.tally(train)
      }
    }

    // Closed lines' trains are being emptied, so that their counts can be forgotten.
    invariant every done in 0..passenger {
      if @ledger.places[done] is :riding(leg) { kept.has(leg.hop.service.livery) }
    }

    match copy @ledger.places[passenger] {
      :in_town(_) => @due[passenger] = max(@trips[passenger].sets_out, @now + 1)
      :waiting(wait) => @choose_again(passenger, next_turning_point(wait, @now))
      :riding(leg) if not kept.has(leg.hop.service.livery) => @strand(passenger, leg.hop.from, @now)
      :riding(leg) => if altered.has(leg.hop.service.livery) { @move_with_train(passenger, leg) }
    }
  }

  prove every livery: Livery { kept.has(livery) == stays_open(livery, old @lines, lines) }
  prove every train: Train {
    kept.has(train.service.livery) or @ledger.places.count(place => place.train() == train) == 0
  }

  @ledger.forget(train => not kept.has(train.service.livery) or not train.has_started(hops, @now))
}

// Someone who has begun a walk finishes it before they can make for another platform.
fn next_turning_point(wait: Wait, now: Int) -> Position {
  if wait.from.time > now { return wait.from }
  platform = wait.leg.hop.from_platform
  ready = wait.from.time + walking_minutes(wait.from.platform, platform)
  Position { town: wait.from.town, platform, time: max(ready, now + 1) }
}

fn Traffic.choose_again(edit self, passenger: Size, at: Position) {
  leg = @routes.choose(at, @trips[passenger].goal)?.leg
    else return @strand(passenger, at.town, @now)
  @wait_for(passenger, leg, at)
}

// A shift slides a train along its line with its riders, but never carries them past their stop.
// If the train now has yet to start, they're put back at the last one.
fn Traffic.move_with_train(edit self, passenger: Size, before: Leg) {
  proved require passenger < @ledger.places.size and @ledger.places[passenger] == :riding(before)
  claim @now == old @now and @routes.hops == old @routes.hops
  claim @ledger.places == (old @ledger.places).with_item_at(passenger, @ledger.places[passenger])
  claim if @ledger.places[passenger] is :riding(leg) { leg.train() == before.train() }
  claim every train: Train {
    if train.has_started(@routes.hops, @now) { @ledger.tally(train) == (old @ledger).tally(train) }
  }

  goal = @trips[passenger].goal
  var leg = before.shifted_to(@routes.hops) else panic("a shift changed the line's stops")
  if not leg.train().has_started(@routes.hops, @now) {
    return @choose_again(passenger, Position {
      town: leg.hop.from,
      platform: leg.hop.from_platform,
      time: @now + 1,
    })
  }

  while leg.arrives() <= @now and leg.hop.to != goal {
    next = @routes.choose(leg.end(), goal)?.leg else break
    if next.train() != leg.train() { break }
    leg = next
  }

  @put(passenger, :riding(leg), max(leg.arrives(), @now + 1))
}
