// The passengers, as the clock runs. replanning.stet has what they do when the timetable changes.
import ./changeover { Changeover, Earlier, Fates, are_fates, keeps_running }
import ./demand { Errand, people_per_errand }
import ./exits { Exits, are_best }
import ./last_stops {
  Slides, has_noted_slides, last_call, last_stop, last_stop_by_rule, note_slides,
}
import ./ledger { Ledger, Place, Tally, is_renumbered, stays_put }
import ./network { Network }
import ./passengers {
  Stay, Trip, is_way_back, move_on, move_with_train, next_time_at, planned_stop, ride_again,
  send_into_town, wait_again,
}
import ./planner { Planner }
import ./plans {
  arrives_after_leaving, can_get_off, follows_plan, misses_no_stop, planned_arrival,
  plans_after_walk, rides_again, slides_with_train,
}
import ./region { Town }
import ./schedule { is_timetable, is_under_way }
import ./timetable { Leg, Train }

part replanning
part proofs/traffic

// `due` has the time at which each passenger next does something. Everything that was due by `now`
// has happened.
pub type Traffic {
  pub readonly lines: Network,
  pub readonly routes: Planner,
  pub readonly ledger: Ledger,
  pub readonly trips: List<Trip>,
  pub readonly now: Int,
  due: List<Int>,
  slides: Slides = Map(),
}
  // Everyone follows a plan that's made by the present lines' timetable, and nobody is overdue.
  claim is_timetable(@lines.lines, @routes.hops)
  claim @ledger.places.size == @trips.size == @due.size
  claim every i in 0..@due.size {
    follows_plan(@routes, @trips[i].goal, @ledger.places[i], @due[i], @now)
  }
  claim every time in @due { time > @now }

spec fn Traffic.planned(self, passenger: Int) -> Int? {
  require 0 <= passenger < @due.size

  planned_arrival(@routes, @trips[passenger].goal, @ledger.places[passenger], @due[passenger])
}

// Everyone begins at home, and sets out within three hours.
pub fn Traffic.new(lines: Network, errands: [Errand], now: Int) -> Traffic {
  claim result.lines == lines and result.now == now and result.slides.is_empty()
  claim result.trips.size == errands.size * people_per_errand
  claim every i, trip in result.trips {
    errand = errands[i / people_per_errand]
    result.ledger.places[i] == :in_town(errand.home)
      and trip.origin == errand.home
      and trip.goal == errand.away
      and trip.sets_out.floor_mod(60) == errand.minute
      and result.due[i] == trip.sets_out <= now + 3 * 60
  }

  trips = List.filled_by(errands.size * people_per_errand, passenger => {
    errand = errands[passenger / people_per_errand]
    sets_out = next_time_at(errand.minute, now + passenger % 3 * 60)
    Trip { origin: errand.home, goal: errand.away, sets_out }
  })

  (homes, due) = (trips.map(trip => trip.origin), trips.map(trip => trip.sets_out))
  Traffic { lines, routes: Planner(timetable.hops(lines)), ledger: Ledger(homes), trips, now, due }
}

// Whether, at this time, someone is as far on with a trip as they had planned to be.
spec fn is_on_time(
  routes: Planner,
  trip: Trip,
  planned: Int?,
  time: Int,
  latest: Trip,
  place: Place,
  until: Int,
) -> Bool {
  if planned is some(arrives) and arrives <= time {
    latest.sets_out > arrives
      and (arrives < time
        or (place == :in_town(trip.goal)
          and is_way_back(trip, latest, time)
          and until == latest.sets_out))
  } else {
    latest == trip and planned_arrival(routes, trip.goal, place, until) == planned
  }
}

spec fn has_grown(before: Tally, after: Tally) -> Bool {
  after.boarded >= before.boarded and after.alighted >= before.alighted
}

// Trains are never full, so passengers don't affect each other, and each can be brought up to date
// alone.
pub fn Traffic.run_until(edit self, time: Int) {
  require time >= @now
  claim @now == time and @lines == old @lines and @due.size == old @due.size
  claim @slides == old @slides
  claim terminates

  // Everyone arrives in the very minute that they planned, and until then that plan doesn't change.
  claim every i, trip in old @trips {
    is_on_time(@routes, trip, (old self).planned(i), time, @trips[i], @ledger.places[i], @due[i])
  }

  // No count goes down until its train started a day ago, which is longer than any line takes.
  claim every train: Train {
    if train.hour >= time / 60 - 24 { has_grown((old @ledger).tally(train), @ledger.tally(train)) }
  }

  for passenger in 0..@due.size {
    invariant every train: Train { has_grown((old @ledger).tally(train), @ledger.tally(train)) }
    invariant @ledger.places.size == @trips.size == @due.size == old @due.size
    invariant every i in 0..@due.size {
      follows_plan(@routes, @trips[i].goal, @ledger.places[i], @due[i], time)
    }

    invariant every i in 0..passenger {
      is_on_time(
        @routes,
        (old @trips)[i],
        (old self).planned(i),
        time,
        @trips[i],
        @ledger.places[i],
        @due[i],
      )
    }

    invariant every i in passenger..@due.size {
      @trips[i] == (old @trips)[i]
        and @ledger.places[i] == (old @ledger.places)[i]
        and @due[i] == (old @due)[i]
    }

    invariant every done in 0..passenger { @due[done] > time }

    due = @due[passenger]
    if due <= time {
      @due[passenger] =
        catch_up(@routes, edit @ledger, passenger, edit @trips[passenger], due, time)
    } else {
      proof arrives_after_leaving(@routes, @trips[passenger].goal, @ledger.places[passenger], due)
    }
  }

  @now = time
  @ledger.forget(train => train.hour < time / 60 - 24)
}

// Makes all of someone's moves from `due` up to `time`, and returns when their next one is due.
fn catch_up(
  routes: Planner,
  edit book: Ledger,
  passenger: Size,
  edit trip: Trip,
  due: Int,
  time: Int,
) -> Int {
  proved require passenger < book.places.size
  proved require follows_plan(routes, trip.goal, book.places[passenger], due, time)

  spec planned = planned_arrival(routes, old trip.goal, (old book.places)[passenger], due)
  claim book.places == (old book.places).with_item_at(passenger, book.places[passenger])
  claim result > time and follows_plan(routes, trip.goal, book.places[passenger], result, time)
  claim is_on_time(routes, old trip, planned, time, trip, book.places[passenger], result)
  claim every train: Train { has_grown((old book).tally(train), book.tally(train)) }
  claim terminates

  var until = due
  while until <= time {
    invariant (trip == old trip
        and planned_arrival(routes, trip.goal, book.places[passenger], until) == planned)
      or (planned is some(arrives)
        and arrives <= time
        and arrives < until
        and is_on_time(routes, old trip, planned, time, trip, book.places[passenger], until))
    decreases (time - until, if book.places[passenger] is :riding(_, _) { 1 } else { 0 })

    stay = move_on(routes, passenger, edit trip, book.places[passenger], until)
    book.move(passenger, stay.place)
    until = stay.until
  }

  until
}
