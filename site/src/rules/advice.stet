// Judges a timetable by its passengers' journeys, and finds the best shift of one line.
import ./demand { Errand, people_per_errand }
import ./network { Line, Livery, Minute, Network, differ_only_in_times }
import ./planner { Planner, times_strand_nobody }
import ./region { Town }
import ./schedule { is_timetable }
import ./timetable { Position }

// A journey's time runs from when someone is ready to leave until they arrive.
pub fn journey_minutes(routes: Planner, from: Town, to: Town, time: Int) -> Int? {
  claim match routes.earliest(from, none, time, to) {
    some(arrives) => result == arrives - time and arrives > time
    none => result is none
  }

  choice = try routes.choose(Position { town: from, time }, to)
  choice.arrives - time
}

// The time that an errand takes one passenger, there and back.
pub spec fn errand_minutes(routes: Planner, errand: Errand) -> Int {
  there = routes.earliest(errand.home, none, errand.minute, errand.away) else errand.minute
  back = routes.earliest(errand.away, none, errand.minute, errand.home) else errand.minute
  there + back - 2 * errand.minute
}

// The total planned journey time of every passenger, there and back. Someone who has no way to get
// there plans no journey.
pub fn total_minutes(lines: Network, errands: [Errand]) -> Int {
  claim if Planner(timetable.hops(lines)) returns planner {
    result == errands.sum(errand => errand_minutes(planner, errand)) * people_per_errand
  }

  routes = Planner(timetable.hops(lines))
  var total = 0
  for done, errand in errands {
    invariant total == errands[..done].sum(it => errand_minutes(routes, it))

    total += journey_minutes(routes, errand.home, errand.away, errand.minute) else 0
    total += journey_minutes(routes, errand.away, errand.home, errand.minute) else 0
  }

  total * people_per_errand
}

// No shift can lower the total by leaving someone out of it, since another train always comes.
// Nor can a change of frequency.
pub proof fn no_shift_strands_anyone(
  lines: Network,
  shifted: Network,
  before: Planner,
  after: Planner,
  from: Town,
  to: Town,
  time: Int,
) {
  require differ_only_in_times(lines, shifted)
  require is_timetable(lines.lines, before.hops) and is_timetable(shifted.lines, after.hops)
  claim (before.earliest(from, none, time, to) is none)
    == (after.earliest(from, none, time, to) is none)

  // Whoever had a way still has one.
  schedule.shifts_keep_tracks(lines, shifted, before.hops, after.hops)
  times_strand_nobody(before, after, from, time, to)

  schedule.shifts_keep_tracks(shifted, lines, after.hops, before.hops)
  times_strand_nobody(after, before, from, time, to)  // The same goes for shifting back.
}

// What each of a line's 60 shifts would do to a network, with the other lines as they are.
pub fn totals_by_shift(lines: Network, livery: Livery, errands: [Errand]) -> List<Int> {
  claim result.size == 60
  claim every shift: Minute {
    result[shift] == total_minutes(lines.with_shift(livery, shift), errands)
  }

  List.filled_by(60, shift => total_minutes(lines.with_shift(livery, shift), errands))
}

pub data Suggestion { shift: Minute, minutes_saved: Int }

// Where a minute comes among those that are equally good. A half-hourly line's come in pairs, so it
// takes the nearest to its hand, or the one ahead on a tie. An hourly line takes the first.
fn preference(line: Line?, shift: Minute) -> Int {
  if line is some(chosen) and chosen.frequency == :half_hourly {
    ahead = (shift - chosen.shift).floor_mod(60)
    return min(2 * ahead, 2 * (60 - ahead) + 1)
  }

  shift
}

// Whether a hand is nearer to one minute than to another, or as near and has that one ahead of it.
spec fn is_nearer(hand: Int, minute: Int, other: Int) -> Bool {
  (turn, other_turn) =
    (30 - (hand - minute + 30).floor_mod(60), 30 - (hand - other + 30).floor_mod(60))
  turn.abs() < other_turn.abs() or (turn > 0 and other_turn == -turn)
}

// Returns none if the line is at its best already.
pub fn suggest(lines: Network, livery: Livery, errands: [Errand]) -> Suggestion? {
  spec advised = if result is some(suggestion) {
    lines.with_shift(livery, suggestion.shift)
  } else {
    lines
  }

  // Taking the advice never increases the total, and no other shift of the line would do better.
  claim total_minutes(advised, errands) <= total_minutes(lines, errands)
  claim every shift: Minute {
    total_minutes(advised, errands) <= total_minutes(lines.with_shift(livery, shift), errands)
  }

  claim if result is some(suggestion) {
    0 < suggestion.minutes_saved == total_minutes(lines, errands) - total_minutes(advised, errands)
  }

  // Of equally good minutes, a half-hourly line gets the nearest, and an hourly one the first.
  claim if result is some(suggestion) and lines.line(livery) is some(line) {
    every shift: Minute {
      if shift != suggestion.shift
          and total_minutes(lines.with_shift(livery, shift), errands)
            == total_minutes(advised, errands) {
        if line.frequency == :half_hourly {
          is_nearer(line.shift, suggestion.shift, shift)
        } else {
          suggestion.shift < shift
        }
      }
    }
  }

  (now, totals) = (total_minutes(lines, errands), totals_by_shift(lines, livery, errands))
  line = lines.line(livery)
  var best: Minute = 0
  for shift in 0..60 {
    invariant every other in 0..shift {
      totals[best] < totals[other]
        or (totals[best] == totals[other] and preference(line, best) <= preference(line, other))
    }

    is_preferred = preference(line, shift) < preference(line, best)
    if totals[shift] < totals[best] or (totals[shift] == totals[best] and is_preferred) {
      best = shift
    }
  }

  if totals[best] < now {
    Suggestion { shift: best, minutes_saved: now - totals[best] }
  } else {
    none
  }
}
