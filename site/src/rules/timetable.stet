// The timetable that a network's lines make, which repeats every hour. Times are whole minutes.
import ./journey { arrival }
import ./network { Line, Livery, Network }
import ./region { Town }
import ./schedule {
  follows_hand, has_line, has_service, is_ride, is_scheduled, is_timetable, is_under_way,
  minutes_to_last_stop, minutes_to_leave, moves_with_hand, runs, starting_minute,
}

pub type Direction = outward | back

// One direction of a line.
pub data Way { livery: Livery, direction: Direction }

// Every line has the hourly trains that its dial sets. A half-hourly one adds another after each.
pub table Series | minutes_later: Int {
  hourly         | 0
  added          | 30
}

// The trains that go one way along a line, at one minute of each hour.
pub data Service { livery: Livery, direction: Direction, series: Series = :hourly }

pub fn Service.way(self) -> Way { Way { livery: @livery, direction: @direction } }

// One run of a service, from end to end. It's known by the hour in which it starts.
pub data Train { service: Service, hour: Int }

// A line has a ring of its own at a station, with a platform for each direction. The ring's number
// only holds for one timetable, since it changes when an older line closes or comes back.
pub data Platform { way: Way, ring: Size }

// Where someone is at some time. With no platform, they're out in the street. If they've just
// come in on a train, `aboard` is its service.
pub data Position { town: Town, platform: Platform? = none, time: Int, aboard: Service? = none }

pub const entrance_minutes = 3

// Staying on a train takes no time, and a change takes longer the more rings there are to cross.
pub fn walking_minutes(from: Platform?, to: Platform) -> Int {
  claim if from == to { result == 0 } else { result >= 2 }
  claim if from is none { result == 3 }
  claim if from is some(start) and start != to {
    rings_crossed = max(start.ring, to.ring) - min(start.ring, to.ring)
    result == 2 + rings_crossed / 2
  }

  start = from else return entrance_minutes
  if start == to { 0 } else { 2 + (start.ring - to.ring).abs() / 2 }
}

// A service's ride from one stop to the next. `departs` counts from the top of the hour in which
// the train starts, so it passes 60 on a long line.
pub data Hop {
  service: Service,
  from: Town,
  to: Town,
  from_platform: Platform,
  to_platform: Platform,
  departs: Int,
  minutes: Int,
} where minutes > 0

// A hop, as it's made by the train of one hour.
pub data Leg { hop: Hop, hour: Int }

pub fn Leg.departs(self) -> Int { @hour * 60 + @hop.departs }

pub fn Leg.arrives(self) -> Int { @departs() + @hop.minutes }

pub fn Leg.train(self) -> Train { Train { service: @hop.service, hour: @hour } }

pub fn Leg.end(self) -> Position {
  Position { town: @hop.to, platform: @hop.to_platform, time: @arrives(), aboard: @hop.service }
}

// The same ride on the same train, at another timetable's times.
pub fn Leg.shifted_to(self, others: [Hop]) -> Leg? {
  hop = try others.first_where(
    other => other.from == @hop.from and other.to == @hop.to and other.service == @hop.service
  )
  Leg { hop, hour: @hour }
}

pub fn Train.has_started(self, hops: [Hop], now: Int) -> Bool {
  claim result == is_under_way(hops, @service, @hour, now)

  hops.any(hop => hop.service == @service and Leg { hop, hour: @hour }.departs() <= now)
}

// The leg that a train is on at some time, or is about to begin. There's none once it has finished.
pub fn Train.leg_at(self, hops: [Hop], time: Int) -> Leg? {
  claim if result is some(leg) {
    hops.has(leg.hop) and leg.train() == self and arrival(leg) > time
  }

  claim every hop in hops {
    other = Leg { hop, hour: @hour }
    if hop.service == @service and arrival(other) > time {
      result is some(leg) and arrival(leg) <= arrival(other)
    }
  }

  var next: Leg? = none
  for hop in hops {
    if hop.service != @service { continue }
    leg = Leg { hop, hour: @hour }
    if leg.arrives() <= time or (next is some(other) and other.arrives() <= leg.arrives()) {
      continue
    }

    next = leg
  }

  next
}

pub fn Train.leg_to(self, hops: [Hop], town: Town) -> Leg? {
  Leg { hop: try hops.first_where(hop => hop.to == town and hop.service == @service), hour: @hour }
}

pub fn Position.can_catch(self, leg: Leg) -> Bool {
  @town == leg.hop.from
    and @time + walking_minutes(@platform, leg.hop.from_platform) <= leg.departs()
}

// The hour of the first train on this hop that someone at its station can catch.
pub fn Hop.first_hour(self, at: Position) -> Int {
  (at.time + walking_minutes(at.platform, @from_platform) - @departs).ceil_div(60)
}

// Each service's hops come together, in the order that its trains make them.
pub fn hops(network: Network) -> List<Hop> {
  claim is_timetable(network.lines, result)

  network.lines.flat_map(line => line_hops(network, line))
}

fn line_hops(network: Network, line: Line) -> List<Hop> {
  claim every index in 0..network.lines.size {
    if network.lines[index] == line {
      has_line(result, network.lines, index)
        and every hop in result { is_scheduled(network.lines, hop) }
    }
  }

  var found = List<Hop>()
  running = services(line)
  for done, service in running {
    invariant every index in 0..network.lines.size {
      if network.lines[index] == line {
        (every k in 0..done { has_service(found, network.lines, index, running[k]) })
          and every hop in found { is_scheduled(network.lines, hop) }
      }
    }

    found.append(service_hops(network, line, service))
  }

  found
}

pub fn services(line: Line) -> List<Service> {
  claim every service: Service { result.has(service) == runs(line, service) }

  (out, back) = (
    Service { livery: line.livery, direction: :outward },
    Service { livery: line.livery, direction: :back },
  )
  match line.frequency {
    :hourly => [out, back]
    :half_hourly => [
      out,
      Service { ..out, series: :added },
      back,
      Service { ..back, series: :added },
    ]
  }
}

pub fn service_hops(network: Network, line: Line, service: Service) -> List<Hop> {
  claim result.size == line.stops.size - 1
  claim every index in 0..network.lines.size {
    if network.lines[index] == line and runs(line, service) {
      every stop, hop in result { is_ride(network.lines, index, service, stop, hop) }
    }
  }

  (way, direction) = (service.way(), service.direction)
  stops = if direction == :outward { line.stops } else { line.stops.reversed() }
  var found = List<Hop>(), departs = first_departure(line, direction, series: service.series)
  for stop in 1..stops.size {
    invariant found.size == stop - 1
    invariant departs
      == starting_minute(line, direction, service.series)
        + minutes_to_leave(line, direction, stop - 1)

    (from, to) = (stops[stop - 1], stops[stop])
    minutes = region.running_minutes(from, to)
    found.push(Hop {
      service,
      from,
      to,
      from_platform: Platform { way, ring: network.ring(line.livery, from) },
      to_platform: Platform { way, ring: network.ring(line.livery, to) },
      departs,
      minutes,
    })

    departs += minutes + to.rank.dwell_minutes
  }

  found
}

// Where a line's trains start and finish.
pub fn ends_of(line: Line, direction: Direction) -> (Town, Town) {
  (first, last) = (line.stops[0], line.stops[line.stops.size - 1])
  if direction == :outward { (first, last) } else { (last, first) }
}

// The way back mirrors the way out about the top of the hour, as in the Swiss timetable: if trains
// leave for somewhere at :10, they arrive from there at :50. So a connection that works in one
// direction works just as well in the other.
pub fn first_departure(line: Line, direction: Direction, series: Series = :hourly) -> Int {
  claim result == starting_minute(line, direction, series)

  hourly = match direction {
    :outward => line.shift
    :back => -line.shift - end_to_end_minutes(line)
  }

  (hourly + series.minutes_later).floor_mod(60)
}

// A train moves as far as its dial's hand does, so it may now start in another hour. This gives the
// change of hour for each service whose line is in both networks.
pub fn hours_moved(before: Network, after: Network) -> Map<Service, Int> {
  claim every line in before.lines { follows_hand(line, after.lines, result) }

  var moved = Map<Service, Int>()
  for done, line in before.lines {
    // No two lines have the same color, so a later one never replaces an earlier one's entry.
    invariant every i in 0..done { follows_hand(before.lines[i], after.lines, moved) }

    shifted = after.version_of(line) else continue
    turned = (shifted.turns - line.turns) * 60 + shifted.shift - line.shift
    running = services(line)
    for services_done, service in running {
      invariant every i in 0..done { follows_hand(before.lines[i], after.lines, moved) }
      invariant every k in 0..services_done { moves_with_hand(line, shifted, running[k], moved) }

      starts = first_departure(line, service.direction, series: service.series)
        + (if service.direction == :outward { turned } else { -turned })
      prove starts.floor_mod(60) == starting_minute(shifted, service.direction, service.series) by {
        schedule.stops_set_the_pace(line, shifted, line.stops.size - 1)
      }

      moved[service] = starts.floor_div(60)
    }
  }

  moved
}

pub fn end_to_end_minutes(line: Line) -> Int {
  claim result == minutes_to_last_stop(line)

  var minutes = line.stops[1..line.stops.size - 1].sum(town => town.rank.dwell_minutes)
  for stop in 1..line.stops.size {
    invariant minutes + line.stops[line.stops.size - 1].rank.dwell_minutes
      == minutes_to_leave(line, :outward, stop - 1)
        + line.stops[stop..].sum(town => town.rank.dwell_minutes)

    minutes += region.running_minutes(line.stops[stop - 1], line.stops[stop])
  }

  minutes
}
