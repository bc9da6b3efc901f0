// Why a rider who has planned again is only heading for a passed stop if it was their own.
part of traffic

proof fn passed_stop_is_own(
  was: Traffic,
  passenger: Int,
  lines: Network,
  routes: Planner,
  place: Place,
  after: Place,
  until: Int,
) {
  require 0 <= passenger < was.due.size
  require plans_again(was, passenger, lines, routes, place, after, until)
  claim if after is :riding(leg, _) and not can_get_off(routes.hops, leg, was.now) {
    was.is_own_stop(passenger, leg.hop.to)
  }
}
