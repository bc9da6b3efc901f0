// Where a rider should get off, when the timetable has just changed.
import ./planner { Planner }
import ./plans { arrival_from_stop, can_get_off, no_stop_is_quicker, picks_stop }
import ./region { Town }
import ./timetable { Leg, Position, Train }

// Someone who rides to the end of this leg can be at their goal at this time.
pub data Exit { leg: Leg, arrives: Int }

// The best exit for each train and goal that's been asked about, since many riders share one.
pub type Exits = Map<(Train, Town), Exit?>

spec fn is_best(routes: Planner, train: Train, goal: Town, now: Int, best: Exit?) -> Bool {
  no_stop_is_quicker(routes, goal, train, now, best?.arrives)
    and if best is some(exit) { is_exit(routes, train, goal, now, exit) }
}

spec fn is_exit(routes: Planner, train: Train, goal: Town, now: Int, exit: Exit) -> Bool {
  routes.hops.has(exit.leg.hop)
    and exit.leg.train() == train
    and can_get_off(routes.hops, exit.leg, now)
    and arrival_from_stop(routes, goal, exit.leg, now) == exit.arrives
}

pub spec fn are_best(routes: Planner, now: Int, known: Exits) -> Bool {
  every key, best in known { is_best(routes, key.0, key.1, now, best) }
}

// The leg at whose end a rider should next choose, if they were heading for the end of `current`.
pub fn pick(routes: Planner, edit known: Exits, goal: Town, current: Leg, now: Int) -> Leg {
  proved require routes.hops.has(current.hop) and are_best(routes, now, known)
  claim routes.hops.has(result.hop) and are_best(routes, now, known)
  claim picks_stop(routes, goal, current, now, result)
  claim no_stop_is_quicker(
    routes,
    goal,
    current.train(),
    now,
    arrival_from_stop(routes, goal, result, now),
  )

  key = (current.train(), goal)
  if not known.has(key) { known[key] = best_exit(routes, current.train(), goal, now) }
  best = known[key] else return current
  if best.leg == current { return current }
  arrives = arrival_by(routes, goal, current, now) else return best.leg
  is_passed = not is_open(routes, current, now)
  if best.arrives < arrives or (is_passed and best.arrives == arrives) { best.leg } else { current }
}

// Of stops that are as good, it gives the first, where riders can still choose to stay aboard.
fn best_exit(routes: Planner, train: Train, goal: Town, now: Int) -> Exit? {
  claim is_best(routes, train, goal, now, result)

  var best: Exit? = none
  for hop in routes.hops {
    leg = Leg { hop, hour: train.hour }
    if hop.service != train.service or not is_open(routes, leg, now) { continue }
    arrives = arrival_by(routes, goal, leg, now) else continue
    if best is some(other) and other.arrives <= arrives { continue }
    best = Exit { leg, arrives }
  }

  best
}

fn is_open(routes: Planner, leg: Leg, now: Int) -> Bool {
  claim result == can_get_off(routes.hops, leg, now)

  leg.arrives() > now or routes.leaves_after(leg.train(), leg.hop.to, now)
}

fn arrival_by(routes: Planner, goal: Town, leg: Leg, now: Int) -> Int? {
  claim result == arrival_from_stop(routes, goal, leg, now)

  at = Position { ..leg.end(), time: max(leg.arrives(), now + 1) }
  if at.town == goal { at.time } else { routes.choose(at, goal)?.arrives }
}
