// The passengers, as they go back and forth through the timetable.
import ./demand { Errand, people_per_errand }
import ./exits { Exits, are_best }
import ./last_stops { Slides, has_noted_slides, last_call, last_stop, note_slides }
import ./ledger { Ledger, Place, Tally, is_renumbered, stays_put }
import ./network { Line, Network }
import ./passengers {
  Trip, is_way_back, move_on, move_with_train, next_time_at, planned_stop, ride_again, strand,
  wait_again,
}
import ./planner { Planner }
import ./plans {
  arrives_after_leaving, can_get_off, follows_plan, misses_no_stop, planned_arrival,
  plans_after_walk, rides_again, slides_with_train,
}
import ./region { Town }
import ./schedule { is_timetable, is_under_way, runs }
import ./timetable { Hop, Leg, Service, Train }

part proofs/traffic

// `due` has the time at which each passenger next does something. Everything that was due by `now`
// has happened.
pub type Traffic {
  pub readonly lines: Network,
  routes: Planner,
  pub readonly ledger: Ledger,
  trips: List<Trip>,
  pub readonly now: Int,
  due: List<Int>,
  slides: Slides = Map(),
}
  // Everyone follows a plan that's made by the present lines' timetable, and nobody is overdue.
  claim is_timetable(@lines.lines, @routes.hops)
  claim @ledger.places.size == @trips.size == @due.size
  claim every i in 0..@due.size {
    follows_plan(@routes, @trips[i].goal, @ledger.places[i], @due[i], @now)
  }
  claim every time in @due { time > @now }

spec fn Traffic.planned(self, passenger: Int) -> Int? {
  require 0 <= passenger < @due.size

  planned_arrival(@routes, @trips[passenger].goal, @ledger.places[passenger], @due[passenger])
}

// Everyone begins at home, and sets out within three hours.
pub fn Traffic.new(lines: Network, errands: [Errand], now: Int) -> Traffic {
  claim result.lines == lines and result.now == now and result.slides.is_empty()
  claim result.trips.size == errands.size * people_per_errand
  claim every i, trip in result.trips {
    errand = errands[i / people_per_errand]
    result.ledger.places[i] == :in_town(errand.home)
      and trip.origin == errand.home
      and trip.goal == errand.away
      and trip.sets_out.floor_mod(60) == errand.minute
      and result.due[i] == trip.sets_out <= now + 3 * 60
  }

  trips = List.filled_by(errands.size * people_per_errand, passenger => {
    errand = errands[passenger / people_per_errand]
    sets_out = next_time_at(errand.minute, now + passenger % 3 * 60)
    Trip { origin: errand.home, goal: errand.away, sets_out }
  })

  (homes, due) = (trips.map(trip => trip.origin), trips.map(trip => trip.sets_out))
  Traffic { lines, routes: Planner(timetable.hops(lines)), ledger: Ledger(homes), trips, now, due }
}

// Whether, at this time, someone is as far on with a trip as they had planned to be.
spec fn is_on_time(
  routes: Planner,
  trip: Trip,
  planned: Int?,
  time: Int,
  latest: Trip,
  place: Place,
  until: Int,
) -> Bool {
  if planned is some(arrives) and arrives <= time {
    latest.sets_out > arrives
      and (arrives < time
        or (place == :in_town(trip.goal)
          and is_way_back(trip, latest, time)
          and until == latest.sets_out))
  } else {
    latest == trip and planned_arrival(routes, trip.goal, place, until) == planned
  }
}

spec fn has_grown(before: Tally, after: Tally) -> Bool {
  after.boarded >= before.boarded and after.alighted >= before.alighted
}

// Trains are never full, so passengers don't affect each other, and each can be brought up to date
// alone.
pub fn Traffic.run_until(edit self, time: Int) {
  require time >= @now
  claim @now == time and @lines == old @lines and @due.size == old @due.size
  claim @slides == old @slides
  claim terminates

  // Everyone arrives in the very minute that they planned, and until then that plan doesn't change.
  claim every i, trip in old @trips {
    is_on_time(@routes, trip, (old self).planned(i), time, @trips[i], @ledger.places[i], @due[i])
  }

  // No count goes down until its train started a day ago, which is longer than any line takes.
  claim every train: Train {
    if train.hour >= time / 60 - 24 { has_grown((old @ledger).tally(train), @ledger.tally(train)) }
  }

  for passenger in 0..@due.size {
    invariant every train: Train { has_grown((old @ledger).tally(train), @ledger.tally(train)) }
    invariant @ledger.places.size == @trips.size == @due.size == old @due.size
    invariant every i in 0..@due.size {
      follows_plan(@routes, @trips[i].goal, @ledger.places[i], @due[i], time)
    }

    invariant every i in 0..passenger {
      is_on_time(
        @routes,
        (old @trips)[i],
        (old self).planned(i),
        time,
        @trips[i],
        @ledger.places[i],
        @due[i],
      )
    }

    invariant every i in passenger..@due.size {
      @trips[i] == (old @trips)[i]
        and @ledger.places[i] == (old @ledger.places)[i]
        and @due[i] == (old @due)[i]
    }

    invariant every done in 0..passenger { @due[done] > time }

    due = @due[passenger]
    if due <= time {
      @due[passenger] =
        catch_up(@routes, edit @ledger, passenger, edit @trips[passenger], due, time)
    } else {
      proof arrives_after_leaving(@routes, @trips[passenger].goal, @ledger.places[passenger], due)
    }
  }

  @now = time
  @ledger.forget(train => train.hour < time / 60 - 24)
}

// Makes all of someone's moves from `due` up to `time`, and returns when their next one is due.
fn catch_up(
  routes: Planner,
  edit book: Ledger,
  passenger: Size,
  edit trip: Trip,
  due: Int,
  time: Int,
) -> Int {
  proved require passenger < book.places.size
  proved require follows_plan(routes, trip.goal, book.places[passenger], due, time)

  spec planned = planned_arrival(routes, old trip.goal, (old book.places)[passenger], due)
  claim book.places == (old book.places).with_item_at(passenger, book.places[passenger])
  claim result > time and follows_plan(routes, trip.goal, book.places[passenger], result, time)
  claim is_on_time(routes, old trip, planned, time, trip, book.places[passenger], result)
  claim every train: Train { has_grown((old book).tally(train), book.tally(train)) }
  claim terminates

  var until = due
  while until <= time {
    invariant (trip == old trip
        and planned_arrival(routes, trip.goal, book.places[passenger], until) == planned)
      or (planned is some(arrives)
        and arrives <= time
        and arrives < until
        and is_on_time(routes, old trip, planned, time, trip, book.places[passenger], until))
    decreases (time - until, if book.places[passenger] is :riding(_, _) { 1 } else { 0 })

    stay = move_on(routes, passenger, edit trip, book.places[passenger], until)
    book.move(passenger, stay.place)
    until = stay.until
  }

  until
}

// ## Changing the timetable

spec fn still_runs(line: Line, service: Service, after: Network) -> Bool {
  latest = after.line(line.livery) else return false
  latest.stops == line.stops and runs(line, service) and runs(latest, service)
}

// Whether the same line runs this service both before and after.
spec fn keeps_running(service: Service, before: Network, after: Network) -> Bool {
  any line in before.lines { still_runs(line, service, after) }
}

fn kept_services(before: Network, after: Network) -> List<Service> {
  claim every service: Service { result.has(service) == keeps_running(service, before, after) }

  var kept = List<Service>()
  for done, line in before.lines {
    invariant every service: Service {
      kept.has(service) == any i in 0..done { still_runs(before.lines[i], service, after) }
    }

    latest = after.version_of(line) else continue
    running = timetable.services(latest)
    kept.append(timetable.services(line).filter(service => running.has(service)))
  }

  kept
}

spec fn keeps_times(service: Service, before: [Hop], after: [Hop]) -> Bool {
  every hop in before {
    if hop.service == service { after.has(hop) }
  }
}

// Whether someone is a rider whose latest plan has them leave their train at this town.
spec fn Traffic.is_own_stop(self, passenger: Int, town: Town) -> Bool {
  require 0 <= passenger < @due.size

  :riding(leg, _) = @ledger.places[passenger] else return false
  if planned_stop(@routes, @trips[passenger].goal, leg, @due[passenger]) returns stop {
    stop == town
  }
}

// What becomes of someone who was in a place, once its train is known by its new hour.
spec fn plans_again(
  was: Traffic,
  passenger: Int,
  lines: Network,
  routes: Planner,
  place: Place,
  after: Place,
  until: Int,
) -> Bool {
  opaque

  require 0 <= passenger < was.due.size

  (trip, now) = (was.trips[passenger], was.now)
  match place {
    :in_town(_) => after == place and until == max(trip.sets_out, now + 1)
    :waiting(wait) => plans_after_walk(routes, trip.goal, wait, now, after)
    :riding(leg, fallback) => {
      is_kept = keeps_running(leg.hop.service, was.lines, lines)
      is_unchanged = place == was.ledger.places[passenger]
        and keeps_times(leg.hop.service, was.routes.hops, routes.hops)
      if is_kept and is_unchanged and rides_again(routes, trip.goal, leg, fallback, now, after) {
        return true
      }

      train = was.ledger.places[passenger].train() else return false
      stop = last_stop(was.routes.hops, was.slides, train, trip.goal, fallback, now)
      if not is_kept { return after == :in_town(stop) and until == now + 1 }
      any own_stop: Town {
        was.is_own_stop(passenger, own_stop)
          and slides_with_train(routes, trip.goal, leg, own_stop, stop, now, after)
      }
    }
  }
}

// Everyone who's on their way plans again from where they are. Riders do so from where their train
// now is, or are put back at their last stop if it has been withdrawn, as a closed line's are.
pub fn Traffic.adopt(edit self, lines: Network) {
  claim @lines == lines and @now == old @now and @trips == old @trips
  claim terminates
  claim every i, before in old @ledger.places {
    any place: Place {
      stays_put(before, place, timetable.hours_moved(old @lines, lines))
        and plans_again(old self, i, lines, @routes, place, @ledger.places[i], @due[i])
    }
  }

  // A rider is only set down at a stop that their train has passed if they meant to get off there.
  claim every i, place in @ledger.places {
    if place is :riding(leg, _) and not can_get_off(@routes.hops, leg, @now) {
      (old self).is_own_stop(i, leg.hop.to)
    }
  }

  // A rider is put back at the stop where their train last called, unless it has slid since.
  claim every i, place in @ledger.places {
    if (old @ledger.places)[i].train() is some(train)
        and last_call(old @routes.hops, old @slides, train, @now) is some(town)
        and town != @trips[i].goal {
      match place {
        :in_town(put_at) => put_at == town
        :waiting(wait) => wait.from.town == town
        :riding(_, _) => true
      }
    }
  }

  claim has_noted_slides(old @slides, @slides, old @lines, lines, @now)

  // No rider will arrive later than they could by getting off where their train is, or on its way.
  claim every i, place in @ledger.places {
    misses_no_stop(@routes, @trips[i].goal, place, @due[i], @now)
  }

  // A train that's still under way keeps its own counts, and any other starts afresh.
  claim every train: Train {
    tally = @ledger.tally(train)
    if not keeps_running(train.service, old @lines, lines) {
      tally == Tally {}
    } else if not train.has_started(@routes.hops, @now) {
      if tally.boarded == tally.alighted { tally == Tally {} }
    } else {
      every before: Train {
        if is_renumbered(before, train, timetable.hours_moved(old @lines, lines)) {
          tally == (old @ledger).tally(before)
        }
      }
    }
  }

  // One that has yet to start is always empty, so it does start afresh.
  claim every train: Train {
    tally = @ledger.tally(train)
    is_under_way(@routes.hops, train.service, train.hour, @now) or tally.boarded == tally.alighted
  }

  hops = timetable.hops(lines)
  hours = timetable.hours_moved(@lines, lines)

  // A whole turn of a dial moves its trains, though the timetable is as it was.
  moved = @routes.hops.filter(hop => not hops.has(hop) or (hours.get(hop.service) else 0) != 0)
  altered = Set.of(moved.map(hop => hop.service))
  kept = kept_services(@lines, lines)
  prove every hop in @routes.hops {
    altered.has(hop.service) or (hops.has(hop) and (hours.get(hop.service) else 0) == 0)
  }

  @ledger.renumber(hours)
  earlier = replace(edit @routes, Planner(hops))
  earlier_lines = replace(edit @lines, lines)
  spec renumbered = @ledger
  var known: Exits = Map()
  for passenger in 0..@ledger.places.size {
    invariant every train: Train {
      if kept.has(train.service) and train.has_started(hops, old @now) {
        @ledger.tally(train) == renumbered.tally(train)
      }
    }

    // Withdrawn trains are being emptied, so that their counts can be forgotten.
    invariant every done in 0..passenger {
      if @ledger.places[done] is :riding(leg, _) { kept.has(leg.hop.service) }
    }

    invariant @ledger.places.size == @due.size == @trips.size and are_best(@routes, @now, known)
    invariant every done in 0..passenger {
      @due[done] > @now
        and follows_plan(@routes, @trips[done].goal, @ledger.places[done], @due[done], @now)
        and misses_no_stop(@routes, @trips[done].goal, @ledger.places[done], @due[done], @now)
    }

    invariant every i in 0..passenger {
      plans_again(old self, i, lines, @routes, renumbered.places[i], @ledger.places[i], @due[i])
    }

    invariant every i in passenger..@due.size {
      @ledger.places[i] == renumbered.places[i] and @due[i] == (old @due)[i]
    }

    trip = @trips[passenger]
    stay = match @ledger.places[passenger] {
      :in_town(_) => {
        @due[passenger] = max(trip.sets_out, @now + 1)
        continue
      }
      :waiting(wait) => wait_again(@routes, trip.goal, wait, @now)
      :riding(leg, fallback) if kept.has(leg.hop.service) and not altered.has(leg.hop.service) => {
        prove (old @ledger).places[passenger] == :riding(leg, fallback)
        prove keeps_times(leg.hop.service, earlier.hops, hops)
        ride_again(@routes, edit known, trip.goal, leg, fallback, @now)
      }
      :riding(leg, fallback) => {
        service = leg.hop.service
        was = Leg { ..leg, hour: leg.hour - (hours.get(service) else 0) }
        stop = last_stop(earlier.hops, @slides, was.train(), trip.goal, fallback, @now)
        prove (old @ledger).places[passenger] == :riding(was, fallback)
        if kept.has(service) {
          own_stop = planned_stop(earlier, trip.goal, was, @due[passenger])
          prove (old self).is_own_stop(passenger, own_stop)
          move_with_train(@routes, edit known, trip.goal, leg, own_stop, stop, @now)
        } else {
          strand(stop, @now)
        }
      }
    }

    prove plans_again(
      old self,
      passenger,
      lines,
      @routes,
      renumbered.places[passenger],
      stay.place,
      stay.until,
    )
    @ledger.move(passenger, stay.place)
    @due[passenger] = stay.until
  }

  prove every i, place in @ledger.places {
    if place is :riding(leg, _) and not can_get_off(@routes.hops, leg, @now) {
      (old self).is_own_stop(i, leg.hop.to)
    }
  } by {
    passed_stop_is_own(old self, i, lines, @routes, renumbered.places[i], place, @due[i])
  }

  prove every train: Train {
    (kept.has(train.service) and is_under_way(hops, train.service, train.hour, @now))
      or @ledger.places.count(place => place.train() == train) == 0
  }

  note_slides(edit @slides, earlier_lines, lines, @now)
  @ledger.forget(train => not kept.has(train.service) or not train.has_started(hops, @now))
}
