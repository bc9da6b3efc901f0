// Why a change of timetable can pass over the riders of lines that it leaves alone.
part of traffic

proof fn ride_is_undisturbed(
  before: Traffic,
  lines: Network,
  routes: Planner,
  hours: Map<Service, Int>,
  passenger: Int,
  place: Place,
) {
  require is_timetable(lines.lines, routes.hops) and 0 <= passenger < before.due.size
  require every line in before.lines.lines {
    every way: Direction { schedule.goes_short_way_round(line, way, lines.lines, hours) }
  }

  require stays_put(before.ledger.places[passenger], place, hours)
  require place is :riding(leg)
    and stays_open(leg.hop.service.livery, before.lines, lines)
    and every hop in before.routes.hops { hop.service != leg.hop.service or routes.hops.has(hop) }
  claim follows_plan(routes, before.trips[passenger].goal, place, before.due[passenger], before.now)
  claim if place is :riding(leg) {
    slides_with_train(routes, before.trips[passenger].goal, leg, before.now, place)
  }

  if place is :riding(leg) {
    schedule.unmoved_hop_keeps_its_hour(before.lines, lines, hours, leg.hop)
  }
}
