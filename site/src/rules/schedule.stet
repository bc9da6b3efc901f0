// What trains a network's lines should run. The timetable's claims are stated in these terms.
import ./network { Line, Network, differ_only_in_times, hand, ring_of }
import ./region { Town, running_minutes }
import ./timetable { Direction, Hop, Series, Service, Train, walking_minutes }

// Stops count from 0, in the order that a train reaches them.
pub spec fn town_at(line: Line, direction: Direction, stop: Int) -> Town {
  require 0 <= stop < line.stops.size

  line.stops[if direction == :outward { stop } else { line.stops.size - 1 - stop }]
}

// How long a train takes from leaving its first stop to leaving this one.
pub spec fn minutes_to_leave(line: Line, direction: Direction, stop: Int) -> Int {
  require 0 <= stop < line.stops.size
  claim result >= 0

  if stop == 0 { return 0 }
  (from, to) = (town_at(line, direction, stop - 1), town_at(line, direction, stop))
  minutes_to_leave(line, direction, stop - 1) + running_minutes(from, to) + to.rank.dwell_minutes
}

pub spec fn minutes_to_last_stop(line: Line) -> Int {
  last = line.stops.size - 1
  minutes_to_leave(line, :outward, last) - line.stops[last].rank.dwell_minutes
}

// Every line has hourly trains in both directions, and only a half-hourly one has added ones.
pub spec fn runs(line: Line, service: Service) -> Bool {
  service.livery == line.livery and (service.series == :hourly or line.frequency == :half_hourly)
}

// A train starts back as many minutes before the hour as the outward one arrives after it. An added
// train starts 30 minutes after an hourly one.
pub spec fn starting_minute(line: Line, direction: Direction, series: Series) -> Int {
  hourly = if direction == :outward {
    line.shift
  } else {
    0 - (line.shift + minutes_to_last_stop(line))
  }

  (if series == :added { hourly + 30 } else { hourly }).floor_mod(60)
}

// Whether this is the ride that one of a line's services makes from one of its stops to the next.
pub spec fn is_ride(lines: [Line], index: Int, service: Service, stop: Int, hop: Hop) -> Bool {
  require 0 <= index < lines.size and 0 <= stop < lines[index].stops.size - 1

  (line, direction) = (lines[index], service.direction)
  runs(line, service)
    and hop.service == service
    and hop.from == town_at(line, direction, stop)
    and hop.to == town_at(line, direction, stop + 1)
    and hop.from_platform.ring == ring_of(lines, index, hop.from)
    and hop.from_platform.way == service.way()
    and hop.to_platform.ring == ring_of(lines, index, hop.to)
    and hop.to_platform.way == service.way()
    and hop.departs
      == starting_minute(line, direction, service.series) + minutes_to_leave(line, direction, stop)
    and hop.minutes == running_minutes(hop.from, hop.to)
}

pub spec fn is_scheduled(lines: [Line], hop: Hop) -> Bool {
  any index in 0..lines.size {
    any stop in 0..lines[index].stops.size - 1 { is_ride(lines, index, hop.service, stop, hop) }
  }
}

pub spec fn has_service(hops: [Hop], lines: [Line], index: Int, service: Service) -> Bool {
  require 0 <= index < lines.size

  every stop in 0..lines[index].stops.size - 1 {
    any hop in hops { is_ride(lines, index, service, stop, hop) }
  }
}

pub spec fn has_line(hops: [Hop], lines: [Line], index: Int) -> Bool {
  require 0 <= index < lines.size

  every service: Service {
    if runs(lines[index], service) { has_service(hops, lines, index, service) }
  }
}

// Whether the hops are every ride of every service that the lines run, and nothing else.
pub spec fn is_timetable(lines: [Line], hops: [Hop]) -> Bool {
  (every hop in hops { is_scheduled(lines, hop) })
    and (every index in 0..lines.size { has_line(hops, lines, index) })
}

pub spec fn is_same_track(a: Hop, b: Hop) -> Bool { a.from == b.from and a.to == b.to }

pub spec fn has_tracks_of(hops: [Hop], others: [Hop]) -> Bool {
  every other in others {
    any hop in hops { is_same_track(hop, other) }
  }
}

pub proof fn shifts_keep_tracks(before: Network, after: Network, hops: [Hop], shifted: [Hop]) {
  require differ_only_in_times(before, after)
  require is_timetable(before.lines, hops) and is_timetable(after.lines, shifted)
  claim has_tracks_of(shifted, hops)

  // An added train may have gone, but the hourly one before it takes the same tracks.
  prove every other in hops {
    every index in 0..before.lines.size {
      if before.lines[index].livery == other.service.livery {
        has_service(shifted, after.lines, index, Service { ..other.service, series: :hourly })
      }
    }
  }
}

// All the trains that go one way along a line share a platform, and no others stop there. So nobody
// changes line or direction without a walk.
pub proof fn every_change_takes_time(network: Network, arriving: Hop, leaving: Hop) {
  require is_scheduled(network.lines, arriving) and is_scheduled(network.lines, leaving)
  require arriving.to == leaving.from

  spec walk = walking_minutes(arriving.to_platform, leaving.from_platform)
  claim if arriving.service.way() == leaving.service.way() { walk == 0 } else { walk >= 2 }
}

// If trains leave for somewhere at :10, they arrive from there at :50.
pub proof fn way_back_is_mirrored(lines: [Line], index: Int, stop: Int, out: Hop, back: Hop) {
  require 0 <= index < lines.size and 0 <= stop < lines[index].stops.size - 1
  require out.service.direction == :outward and is_ride(lines, index, out.service, stop, out)
  require is_ride(
    lines,
    index,
    Service { ..out.service, direction: :back },
    lines[index].stops.size - 2 - stop,
    back,
  )
  claim back.from == out.to and back.to == out.from and back.minutes == out.minutes
  claim (out.departs + back.departs + back.minutes).floor_mod(60) == 0

  both_ways_take_as_long(lines[index], stop)
}

proof fn both_ways_take_as_long(line: Line, stop: Int) {
  require 0 <= stop < line.stops.size
  decreases line.stops.size - stop
  claim minutes_to_leave(line, :outward, stop)
      + minutes_to_leave(line, :back, line.stops.size - 1 - stop)
    == minutes_to_last_stop(line) + line.stops[stop].rank.dwell_minutes

  if stop + 1 < line.stops.size {
    both_ways_take_as_long(line, stop + 1)
    region.both_ways_are_as_quick(line.stops[stop], line.stops[stop + 1])
  }
}

// ## Which train is which

pub spec fn is_under_way(hops: [Hop], service: Service, hour: Int, now: Int) -> Bool {
  any hop in hops { hop.service == service and hour * 60 + hop.departs <= now }
}

pub spec fn is_yet_to_leave(hops: [Hop], train: Train, town: Town, time: Int) -> Bool {
  any hop in hops {
    hop.service == train.service and hop.from == town and train.hour * 60 + hop.departs > time
  }
}

// A train is under way from the very minute that its dial gives.
pub proof fn starts_on_time(
  network: Network,
  hops: [Hop],
  index: Int,
  service: Service,
  hour: Int,
  now: Int,
) {
  require is_timetable(network.lines, hops)
  require 0 <= index < network.lines.size and runs(network.lines[index], service)
  claim is_under_way(hops, service, hour, now)
    == (hour * 60 + starting_minute(network.lines[index], service.direction, service.series) <= now)

  prove any hop in hops { is_ride(network.lines, index, service, 0, hop) }
}

// Whether, with these changes of hour, each of a service's trains has moved just as far as its
// dial's hand has, and the opposite way if it's coming back.
pub spec fn moves_with_hand(
  line: Line,
  shifted: Line,
  service: Service,
  hours: Map<Service, Int>,
) -> Bool {
  (direction, series, turned) = (service.direction, service.series, hand(shifted) - hand(line))
  (hours.get(service) else 0) * 60
      + starting_minute(shifted, direction, series)
      - starting_minute(line, direction, series)
    == if direction == :outward { turned } else { -turned }
}

// The same, for all of a line's trains, if it's still open.
pub spec fn follows_hand(line: Line, after: [Line], hours: Map<Service, Int>) -> Bool {
  every shifted in after {
    if shifted.livery == line.livery and shifted.stops == line.stops {
      every service: Service {
        if runs(line, service) { moves_with_hand(line, shifted, service, hours) }
      }
    }
  }
}

// How long a train takes doesn't depend on its dial.
pub proof fn stops_set_the_pace(line: Line, shifted: Line, stop: Int) {
  require line.stops == shifted.stops and 0 <= stop < line.stops.size
  claim minutes_to_leave(line, :outward, stop) == minutes_to_leave(shifted, :outward, stop)

  if stop > 0 { stops_set_the_pace(line, shifted, stop - 1) }
}
