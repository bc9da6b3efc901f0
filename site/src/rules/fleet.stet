// How many trains the lines need. A train works one line only, and goes back and forth along it.
import ./network { Frequency, Line, Network }
import ./schedule { minutes_to_last_stop, starting_minute }
import ./timetable { Direction, end_to_end_minutes, first_departure }

part proofs/fleet

pub const fleet_size = 30
const shortest_stand = 4

// Whether one of a line's trains starts from one of its ends at this time.
spec fn is_departure(line: Line, direction: Direction, time: Int) -> Bool {
  time.floor_mod(60) == starting_minute(line, direction, :hourly)
    or (line.frequency == :half_hourly
      and time.floor_mod(60) == starting_minute(line, direction, :added))
}

spec fn opposite(direction: Direction) -> Direction {
  if direction == :outward { :back } else { :outward }
}

// Whether a train that starts at one time is in, and has stood for long enough, by another.
spec fn is_ready(line: Line, started: Int, time: Int) -> Bool {
  time >= started + minutes_to_last_stop(line) + 4
}

// How long a train stands at the end of its line, before it leaves in this direction.
pub fn standing_minutes(line: Line, direction: Direction) -> Int {
  claim 4 <= result < 4 + line.frequency.headway

  // Every train that comes in takes the first departure that it's ready for.
  claim every started: Int {
    if is_departure(line, opposite(direction), started) {
      leaves = started + minutes_to_last_stop(line) + result
      is_departure(line, direction, leaves) and every time: Int {
        if is_departure(line, direction, time) and is_ready(line, started, time) { time >= leaves }
      }
    }
  } by {
    stand_joins_departures(line, direction, result, started)
    departures_keep_apart(line, direction, started + minutes_to_last_stop(line) + result)
  }

  // Every departure is taken by one of those trains.
  claim every time: Int {
    if is_departure(line, direction, time) {
      is_departure(line, opposite(direction), time - result - minutes_to_last_stop(line))
    }
  } by {
    stand_joins_departures(line, direction, result, time - result - minutes_to_last_stop(line))
  }

  // Trains come in as long before the hour as they leave after it.
  gap = 2 * first_departure(line, direction)
  shortest_stand + (gap - shortest_stand).floor_mod(line.frequency.headway)
}

pub fn trains_needed(line: Line) -> Int {
  spec headway = line.frequency.headway
  spec round_trip = 2 * minutes_to_last_stop(line)
    + standing_minutes(line, :outward)
    + standing_minutes(line, :back)

  // They're enough: when each has left the first stop in turn, the first is due to leave again.
  claim result * headway == round_trip

  // No fewer would do: however they're worked, no train can take two of that many departures in a
  // row from the first stop.
  claim every out: Int {
    every back: Int {
      every again: Int {
        if is_departure(line, :outward, out)
            and is_departure(line, :back, back)
            and is_departure(line, :outward, again)
            and is_ready(line, out, back)
            and is_ready(line, back, again) {
          again - out >= result * headway
        }
      }
    }
  }

  standing = standing_minutes(line, :outward) + standing_minutes(line, :back)
  (2 * end_to_end_minutes(line) + standing) / line.frequency.headway
}

pub fn trains_in_all(network: Network) -> Int { network.lines.sum(line => trains_needed(line)) }
