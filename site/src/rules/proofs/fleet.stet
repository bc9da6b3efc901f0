// Why a stand leads from an arrival to a departure: both come a headway apart, and mirror each
// other.
part of fleet

spec fn is_whole_headways(frequency: Frequency, minutes: Int) -> Bool {
  if frequency == :hourly { minutes.floor_mod(60) == 0 } else { minutes.floor_mod(30) == 0 }
}

spec fn one_departure(line: Line, direction: Direction) -> Int {
  if direction == :outward { line.shift } else { 0 - line.shift - minutes_to_last_stop(line) }
}

proof fn departures_are_even(line: Line, direction: Direction, time: Int) {
  claim is_departure(line, direction, time)
    == is_whole_headways(line.frequency, time - one_departure(line, direction))
}

proof fn stand_joins_departures(line: Line, direction: Direction, stand: Int, started: Int) {
  require is_whole_headways(line.frequency, stand - 2 * one_departure(line, direction))

  spec leaves = started + minutes_to_last_stop(line) + stand
  claim is_departure(line, opposite(direction), started) == is_departure(line, direction, leaves)

  departures_are_even(line, opposite(direction), started)
  departures_are_even(line, direction, leaves)
}

proof fn departures_keep_apart(line: Line, direction: Direction, leaves: Int) {
  claim every time: Int {
    if is_departure(line, direction, leaves)
        and is_departure(line, direction, time)
        and time < leaves {
      time <= leaves - line.frequency.headway
    }
  }
}
