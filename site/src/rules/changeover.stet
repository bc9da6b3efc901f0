// The moment when one timetable gives way to another, and what that does to each service.
import ./last_stops { Slides }
import ./ledger { is_renumbered }
import ./network { Line, Network }
import ./planner { Planner }
import ./schedule { is_under_way, runs }
import ./timetable { Leg, Service, Train }

// How things stood just before the change.
pub data Earlier { lines: Network, routes: Planner, slides: Slides }

// `hours` is what to add to the hour that each service's trains are known by.
pub data Changeover {
  earlier: Earlier,
  lines: Network,
  routes: Planner,
  now: Int,
  hours: Map<Service, Int>,
}

pub fn Changeover.new(take earlier: Earlier, lines: Network, now: Int) -> Changeover {
  hours = timetable.hours_moved(earlier.lines, lines)
  Changeover { earlier, lines, routes: Planner(timetable.hops(lines)), now, hours }
}

// The same ride, with its train known by the hour that it had before the change.
pub fn Changeover.earlier_leg(self, leg: Leg) -> Leg {
  claim result.hop == leg.hop and is_renumbered(result.train(), leg.train(), @hours)

  Leg { ..leg, hour: leg.hour - (@hours.get(leg.hop.service) else 0) }
}

// A service that still runs is altered if its trains have slid, or if its rings have moved.
pub type Fate = unchanged | altered | withdrawn

// They're worked out once for each service, since many riders share one.
pub type Fates { of_kept: Map<Service, Fate> }

pub fn Fates.new(change: Changeover) -> Fates {
  claim are_fates(change, result)

  kept = kept_services(change.earlier.lines, change.lines)
  var of_kept = Map<Service, Fate>()
  for done, service in kept {
    invariant every other: Service {
      of_kept.get(other) == if kept[..done].has(other) { some(change.fate(other)) } else { none }
    }

    // A whole turn of a dial moves its trains, though the timetable is as it was.
    is_unchanged = (change.hours.get(service) else 0) == 0
      and change.earlier.routes.hops.all(
        hop => hop.service != service or change.routes.hops.has(hop)
      )
    of_kept[service] = if is_unchanged { :unchanged } else { :altered }
  }

  Fates { of_kept }
}

pub fn Fates.get(self, service: Service) -> Fate { @of_kept.get(service) else :withdrawn }

fn kept_services(before: Network, after: Network) -> List<Service> {
  claim every service: Service { result.has(service) == keeps_running(service, before, after) }

  var kept = List<Service>()
  for done, line in before.lines {
    invariant every service: Service {
      kept.has(service) == any i in 0..done { still_runs(before.lines[i], service, after) }
    }

    latest = after.version_of(line) else continue
    running = timetable.services(latest)
    kept.append(timetable.services(line).filter(service => running.has(service)))
  }

  kept
}

// ## The terms that the claims are stated in

// Whether a train, known by its new hour, still runs and is under way.
pub spec fn Changeover.keeps(self, train: Train) -> Bool {
  keeps_running(train.service, @earlier.lines, @lines)
    and is_under_way(@routes.hops, train.service, train.hour, @now)
}

pub spec fn Changeover.fate(self, service: Service) -> Fate {
  if not keeps_running(service, @earlier.lines, @lines) { return :withdrawn }
  keeps_times = every hop in @earlier.routes.hops {
    if hop.service == service { @routes.hops.has(hop) }
  }

  if keeps_times and (@hours.get(service) else 0) == 0 { :unchanged } else { :altered }
}

pub spec fn are_fates(change: Changeover, fates: Fates) -> Bool {
  every service: Service { fates.get(service) == change.fate(service) }
}

// Whether the same line runs this service both before and after.
pub spec fn keeps_running(service: Service, before: Network, after: Network) -> Bool {
  any line in before.lines { still_runs(line, service, after) }
}

spec fn still_runs(line: Line, service: Service, after: Network) -> Bool {
  latest = after.line(line.livery) else return false
  latest.stops == line.stops and runs(line, service) and runs(latest, service)
}
