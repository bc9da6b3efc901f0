// Why a change of timetable can pass over the riders of lines that it leaves alone.
part of traffic

proof fn ride_is_undisturbed(
  before: Traffic,
  routes: Planner,
  hours: Map<Service, Int>,
  passenger: Int,
  place: Place,
) {
  require 0 <= passenger < before.due.size
  require stays_put(before.ledger.places[passenger], place, hours)
  require place is :riding(leg)
    and (hours.get(leg.hop.service) else 0) == 0
    and every hop in before.routes.hops { hop.service != leg.hop.service or routes.hops.has(hop) }
  claim follows_plan(routes, before.trips[passenger].goal, place, before.due[passenger], before.now)
  claim if place is :riding(leg) {
    slides_with_train(routes, before.trips[passenger].goal, leg, before.now, place)
  }
}
