// What the passengers do when the timetable changes.
part of traffic

// Everyone who's on their way plans again from where they are. Riders do so from where their train
// now is, or are put back at their last stop if it has been withdrawn, as a closed line's are.
pub fn Traffic.adopt(edit self, lines: Network) {
  claim @lines == lines and @now == old @now and @trips == old @trips
  claim terminates
  claim has_noted_slides(old @slides, @slides, old @lines, lines, @now)

  // Everyone plans again, once their train is known by its new hour.
  claim every i, before in old @ledger.places {
    changed = changeover_between(old self, self)
    any place: Place {
      stays_put(before, place, changed.hours)
        and plans_again(changed, @trips[i], place, (old @due)[i], @ledger.places[i], @due[i])
    }
  }

  // No rider ends up at the wrong stop.
  claim every i, place in @ledger.places {
    is_only_set_down_at_own_stop(old self, i, @routes, place)
  }

  claim every i, place in @ledger.places { is_only_put_back_at_last_call(old self, i, place) }

  // No rider will arrive later than they could by getting off where their train is, or on its way.
  claim every i, place in @ledger.places {
    misses_no_stop(@routes, @trips[i].goal, place, @due[i], @now)
  }

  // A train that's still under way keeps its own counts, and any other starts afresh.
  claim every train: Train {
    tally = @ledger.tally(train)
    if not keeps_running(train.service, old @lines, lines) {
      tally == Tally {}
    } else if not train.has_started(@routes.hops, @now) {
      if tally.boarded == tally.alighted { tally == Tally {} }
    } else {
      every before: Train {
        if is_renumbered(before, train, timetable.hours_moved(old @lines, lines)) {
          tally == (old @ledger).tally(before)
        }
      }
    }
  }

  // One that has yet to start is always empty, so it does start afresh.
  claim every train: Train {
    tally = @ledger.tally(train)
    is_under_way(@routes.hops, train.service, train.hour, @now) or tally.boarded == tally.alighted
  }

  change = Changeover(@earlier(), lines, @now)
  fates = Fates(change)

  // The trains take up the new timetable.
  note_slides(edit @slides, @lines, lines, @now)
  (@lines, @routes) = (lines, change.routes)
  @ledger.renumber(change.hours)
  spec renumbered = @ledger.places

  replan_everyone(change, fates, @trips, edit @ledger, edit @due)
  proof stops_are_right(old self, change, renumbered, @ledger.places, @due)

  // That has emptied the trains that are withdrawn or put off, so their counts can go.
  @ledger.forget(
    train => fates.get(train.service) == :withdrawn or not train.has_started(@routes.hops, @now)
  )
}

fn Traffic.earlier(self) -> Earlier { Earlier { lines: @lines, routes: @routes, slides: @slides } }

// The ledger's trains are already known by their new hours.
fn replan_everyone(
  change: Changeover,
  fates: Fates,
  trips: [Trip],
  edit book: Ledger,
  edit due: [Int],
) {
  proved require book.places.size == due.size == trips.size and are_fates(change, fates)
  proved require every i, trip in trips { was_on_plan(change, trip, book.places[i], due[i]) }
  claim book.places.size == trips.size
  claim every i, trip in trips {
    is_replanned(change, trip, (old book.places)[i], (old due)[i], book.places[i], due[i])
  }

  claim every train: Train {
    tally = book.tally(train)
    if change.keeps(train) { tally == (old book).tally(train) } else { tally.load() == 0 }
  }

  claim terminates

  var known: Exits = Map()
  for passenger, trip in trips {
    invariant every i in 0..passenger {
      is_replanned(change, trips[i], (old book.places)[i], (old due)[i], book.places[i], due[i])
    }

    invariant every i in passenger..trips.size {
      book.places[i] == (old book.places)[i] and due[i] == (old due)[i]
    }

    invariant every train: Train {
      if change.keeps(train) { book.tally(train) == (old book).tally(train) }
    }

    stay = match book.places[passenger] {
      :in_town(_) => {
        due[passenger] = max(trip.sets_out, change.now + 1)
        continue
      }
      :waiting(wait) => wait_again(change.routes, trip.goal, wait, change.now)
      :riding(leg, fallback) =>
        replan_rider(change, fates, edit known, trip, leg, fallback, due[passenger])
    }

    prove is_replanned(change, trip, book.places[passenger], due[passenger], stay.place, stay.until)
    book.move(passenger, stay.place)
    due[passenger] = stay.until
  }
}

// A rider stays with their train unless it has been withdrawn. `due` is when they'd next have
// chosen.
fn replan_rider(
  change: Changeover,
  fates: Fates,
  edit known: Exits,
  trip: Trip,
  leg: Leg,
  fallback: Town,
  due: Int,
) -> Stay {
  proved require was_on_plan(change, trip, :riding(leg, fallback), due)
  proved require are_fates(change, fates) and are_best(change.routes, change.now, known)
  claim is_replanned(change, trip, :riding(leg, fallback), due, result.place, result.until)
  claim are_best(change.routes, change.now, known)
  claim terminates

  (goal, now, fate) = (trip.goal, change.now, fates.get(leg.hop.service))
  stay = if fate == :unchanged {
    ride_again(change.routes, edit known, goal, leg, fallback, now)
  } else {
    // Their last stop and their own are both read from the earlier timetable.
    earlier = change.earlier
    before = change.earlier_leg(leg)
    stop = last_stop(earlier.routes.hops, earlier.slides, before.train(), goal, fallback, now)
    if fate == :withdrawn {
      send_into_town(stop, now)
    } else {
      own_stop = planned_stop(earlier.routes, goal, before, due)
      prove is_own_stop(earlier.routes, goal, before, due, own_stop)
      move_with_train(change.routes, edit known, goal, leg, own_stop, stop, now)
    }
  }

  prove rider_plans_again(
    change,
    goal,
    change.earlier_leg(leg),
    leg,
    fallback,
    due,
    stay.place,
    stay.until,
  )
  stay
}

// ## The terms that the claims are stated in

spec fn changeover_between(before: Traffic, after: Traffic) -> Changeover {
  Changeover {
    earlier: before.earlier(),
    lines: after.lines,
    routes: after.routes,
    now: after.now,
    hours: timetable.hours_moved(before.lines, after.lines),
  }
}

// A rider is only set down at a stop that their train has passed if they meant to get off there.
spec fn is_only_set_down_at_own_stop(
  was: Traffic,
  passenger: Int,
  routes: Planner,
  after: Place,
) -> Bool {
  require 0 <= passenger < was.due.size

  :riding(leg, _) = after else return true
  if can_get_off(routes.hops, leg, was.now) { return true }
  :riding(before, _) = was.ledger.places[passenger] else return false
  is_own_stop(was.routes, was.trips[passenger].goal, before, was.due[passenger], leg.hop.to)
}

// Whether a rider's plan has them leave their train at this town.
spec fn is_own_stop(routes: Planner, goal: Town, leg: Leg, due: Int, town: Town) -> Bool {
  if planned_stop(routes, goal, leg, due) returns own_stop { own_stop == town }
}

// A rider is put back at the stop where their train last called, unless it has slid since.
spec fn is_only_put_back_at_last_call(was: Traffic, passenger: Int, after: Place) -> Bool {
  require 0 <= passenger < was.due.size

  train = was.ledger.places[passenger].train() else return true
  town = last_call(was.routes.hops, was.slides, train, was.now) else return true
  town == was.trips[passenger].goal or match after {
    :in_town(put_at) => put_at == town
    :waiting(wait) => wait.from.town == town
    :riding(_, _) => true
  }
}

// What becomes of someone who was in a place until `due`, once its train is known by its new hour.
spec fn plans_again(
  change: Changeover,
  trip: Trip,
  place: Place,
  due: Int,
  after: Place,
  until: Int,
) -> Bool {
  opaque

  match place {
    :in_town(_) => after == place and until == max(trip.sets_out, change.now + 1)
    :waiting(wait) => plans_after_walk(change.routes, trip.goal, wait, change.now, after)
    :riding(leg, fallback) => any before: Leg {
      before.hop == leg.hop
        and is_renumbered(before.train(), leg.train(), change.hours)
        and rider_plans_again(change, trip.goal, before, leg, fallback, due, after, until)
    }
  }
}

// The same for a rider, whose `leg` was known as `before` in the earlier timetable.
spec fn rider_plans_again(
  change: Changeover,
  goal: Town,
  before: Leg,
  leg: Leg,
  fallback: Town,
  due: Int,
  after: Place,
  until: Int,
) -> Bool {
  opaque

  (earlier, routes, now) = (change.earlier, change.routes, change.now)
  stop = last_stop_by_rule(earlier.routes.hops, earlier.slides, before.train(), goal, fallback, now)
  match change.fate(leg.hop.service) {
    :unchanged => rides_again(routes, goal, leg, fallback, now, after)
    :withdrawn => after == :in_town(stop) and until == now + 1
    :altered => any own_stop: Town {
      is_own_stop(earlier.routes, goal, before, due, own_stop)
        and slides_with_train(routes, goal, leg, own_stop, stop, now, after)
    }
  }
}

// Whether someone was following a plan by the earlier timetable.
spec fn was_on_plan(change: Changeover, trip: Trip, place: Place, due: Int) -> Bool {
  any before: Place {
    stays_put(before, place, change.hours)
      and follows_plan(change.earlier.routes, trip.goal, before, due, change.now)
  }
}

// Whether they've planned again, and follow the new plan. Nobody gets on a train in doing so, and
// nobody leaves one that's still running.
spec fn is_replanned(
  change: Changeover,
  trip: Trip,
  place: Place,
  due: Int,
  after: Place,
  until: Int,
) -> Bool {
  stays_aboard = place.train() is some(train) and change.keeps(train)
  plans_again(change, trip, place, due, after, until)
    and until > change.now
    and follows_plan(change.routes, trip.goal, after, until, change.now)
    and misses_no_stop(change.routes, trip.goal, after, until, change.now)
    and if stays_aboard { after.train() == place.train() } else { after.train() is none }
}
