// The passengers, as they go back and forth through the timetable.
import ./demand { Errand, people_per_errand }
import ./ledger { Ledger, Place, Tally, is_renumbered }
import ./network { Livery, Network }
import ./passengers {
  Trip, choose_again, move_on, move_with_train, next_time_at, next_turning_point, strand,
}
import ./planner { Planner }
import ./plans { follows_plan }
import ./schedule { is_timetable }
import ./timetable { Direction, Service, Train }

part proofs/traffic

// `due` has the time at which each passenger next does something. Everything that was due by `now`
// has happened.
pub type Traffic {
  lines: Network,
  routes: Planner,
  pub readonly ledger: Ledger,
  trips: List<Trip>,
  pub readonly now: Int,
  due: List<Int>,
}
  // Everyone follows a plan that's made by the present lines' timetable, and nobody is overdue.
  claim is_timetable(@lines.lines, @routes.hops)
  claim @ledger.places.size == @trips.size == @due.size
  claim every i in 0..@due.size {
    follows_plan(@routes, @trips[i].goal, @ledger.places[i], @due[i], @now)
  }
  claim every time in @due { time > @now }

// Everyone begins at home, and sets out within three hours.
pub fn Traffic.new(lines: Network, errands: [Errand], now: Int) -> Traffic {
  trips = List.filled_by(errands.size * people_per_errand, passenger => {
    errand = errands[passenger / people_per_errand]
    sets_out = next_time_at(errand.minute, now + passenger % 3 * 60)
    Trip { origin: errand.home, goal: errand.away, sets_out }
  })

  (homes, due) = (trips.map(trip => trip.origin), trips.map(trip => trip.sets_out))
  Traffic { lines, routes: Planner(timetable.hops(lines)), ledger: Ledger(homes), trips, now, due }
}

// Trains are never full, so passengers don't affect each other, and each can be brought up to date
// alone.
pub fn Traffic.run_until(edit self, time: Int) {
  require time >= @now

  for passenger in 0..@due.size {
    invariant @ledger.places.size == @trips.size == @due.size == old @due.size
    invariant every i in 0..@due.size {
      follows_plan(@routes, @trips[i].goal, @ledger.places[i], @due[i], time)
    }

    invariant every done in 0..passenger { @due[done] > time }

    while @due[passenger] <= time {
      invariant @ledger.places.size == @trips.size == @due.size == old @due.size
      invariant every i in 0..@due.size {
        follows_plan(@routes, @trips[i].goal, @ledger.places[i], @due[i], time)
      }

      invariant every done in 0..passenger { @due[done] > time }

      stay = move_on(
        @routes,
        passenger,
        edit @trips[passenger],
        @ledger.places[passenger],
        @due[passenger],
      )
      @ledger.move(passenger, stay.place)
      @due[passenger] = stay.until
    }
  }

  @now = time
  @ledger.forget(train => train.hour < time / 60 - 24)
}

// ## Changing the timetable

spec fn stays_open(livery: Livery, before: Network, after: Network) -> Bool {
  any line in before.lines {
    line.livery == livery and after.line(livery)?.stops == line.stops
  }
}

// Everyone who's on their way plans again from where they are. Riders do so at their next stop, or
// are put back at their last one if their line has closed.
pub fn Traffic.adopt(edit self, lines: Network) {
  // A train that's still under way keeps its own counts, and any other starts afresh.
  claim every train: Train {
    tally = @ledger.tally(train)
    if not stays_open(train.service.livery, old @lines, lines) {
      tally == Tally {}
    } else if not train.has_started(@routes.hops, @now) {
      if tally.boarded == tally.alighted { tally == Tally {} }
    } else {
      every before: Train {
        if is_renumbered(before, train, timetable.hours_moved(old @lines, lines)) {
          tally == (old @ledger).tally(before)
        }
      }
    }
  }

  hops = timetable.hops(lines)
  altered = Set.of(@routes.hops.filter(hop => not hops.has(hop)).map(hop => hop.service.livery))
  kept = @lines.lines.filter(line => lines.version_of(line) is not none).map(line => line.livery)
  prove every livery: Livery { kept.has(livery) == stays_open(livery, old @lines, lines) }
  prove every hop in @routes.hops { altered.has(hop.service.livery) or hops.has(hop) }
  hours = timetable.hours_moved(@lines, lines)
  @ledger.renumber(hours)
  (@lines, @routes) = (lines, Planner(hops))
  spec renumbered = @ledger
  prove every i, place in renumbered.places {
    if place is :riding(leg)
        and kept.has(leg.hop.service.livery)
        and not altered.has(leg.hop.service.livery) {
      follows_plan(@routes, @trips[i].goal, place, @due[i], @now)
    }
  } by {
    ride_is_undisturbed(old self, lines, @routes, hours, i, place)
  }

  for passenger in 0..@ledger.places.size {
    invariant every train: Train {
      if kept.has(train.service.livery) and train.has_started(hops, old @now) {
        @ledger.tally(train) == renumbered.tally(train)
      }
    }

    // Closed lines' trains are being emptied, so that their counts can be forgotten.
    invariant every done in 0..passenger {
      if @ledger.places[done] is :riding(leg) { kept.has(leg.hop.service.livery) }
    }

    invariant @ledger.places.size == @due.size == @trips.size
    invariant every done in 0..passenger {
      @due[done] > @now
        and follows_plan(@routes, @trips[done].goal, @ledger.places[done], @due[done], @now)
    }

    invariant every i in passenger..@due.size {
      @ledger.places[i] == renumbered.places[i] and @due[i] == (old @due)[i]
    }

    trip = @trips[passenger]
    stay = match @ledger.places[passenger] {
      :in_town(_) => {
        @due[passenger] = max(trip.sets_out, @now + 1)
        continue
      }
      :waiting(wait) => choose_again(@routes, trip.goal, next_turning_point(wait, @now), @now)
      :riding(leg) if not kept.has(leg.hop.service.livery) => strand(leg.hop.from, @now)
      :riding(leg) if not altered.has(leg.hop.service.livery) => continue
      :riding(leg) => move_with_train(@routes, trip.goal, leg, @now)
    }

    @ledger.move(passenger, stay.place)
    @due[passenger] = stay.until
  }

  prove every train: Train {
    kept.has(train.service.livery) or @ledger.places.count(place => place.train() == train) == 0
  }

  @ledger.forget(train => not kept.has(train.service.livery) or not train.has_started(hops, @now))
}
