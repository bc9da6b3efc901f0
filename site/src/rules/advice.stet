// Finds the best shift of one line that the fleet allows.
import ./demand { Errand }
import ./fleet { fleet_size, trains_in_all }
import ./journey_times { total_minutes }
import ./network { Line, Livery, Minute, Network, differ_only_in_times }
import ./planner { Planner, times_strand_nobody }
import ./region { Town }
import ./schedule { is_timetable }

// No shift can lower the total by leaving someone out of it, since another train always comes.
// Nor can a change of frequency.
pub proof fn no_shift_strands_anyone(
  lines: Network,
  shifted: Network,
  before: Planner,
  after: Planner,
  from: Town,
  to: Town,
  time: Int,
) {
  require differ_only_in_times(lines, shifted)
  require is_timetable(lines.lines, before.hops) and is_timetable(shifted.lines, after.hops)
  claim (before.earliest(from, none, time, to) is none)
    == (after.earliest(from, none, time, to) is none)

  // Whoever had a way still has one.
  schedule.shifts_keep_tracks(lines, shifted, before.hops, after.hops)
  times_strand_nobody(before, after, from, time, to)

  schedule.shifts_keep_tracks(shifted, lines, after.hops, before.hops)
  times_strand_nobody(after, before, from, time, to)  // The same goes for shifting back.
}

// What each of a line's 60 shifts would do to a network, with the other lines as they are.
pub fn totals_by_shift(lines: Network, livery: Livery, errands: [Errand]) -> List<Int> {
  claim result.size == 60
  claim every shift: Minute {
    result[shift] == total_minutes(lines.with_shift(livery, shift), errands)
  }

  List.filled_by(60, shift => total_minutes(lines.with_shift(livery, shift), errands))
}

// How many trains the whole network would need at each of a line's 60 shifts.
pub fn trains_by_shift(lines: Network, livery: Livery) -> List<Int> {
  claim result.size == 60
  claim every shift: Minute {
    result[shift] == trains_in_all(lines.with_shift(livery, shift))
  }

  List.filled_by(60, shift => trains_in_all(lines.with_shift(livery, shift)))
}

pub data Suggestion { shift: Minute, minutes_saved: Int }

// A minute that Best shift may not take, and the trains that the network would need there.
pub data BarredMinute { shift: Minute, trains: Int }

pub data Advice {
  suggestion: Suggestion? = none,   // There's none if the line should stay where it is.
  quicker: BarredMinute? = none,    // The quickest that would beat where the line ends up.
  is_fitting_slower: Bool = false,  // It stays a train over, since the minutes that fit are slower.
}

// Where a minute comes among those that are equally good. A half-hourly line's come in pairs, so it
// takes the nearest to its hand, or the one ahead on a tie. An hourly line takes the first.
fn preference(line: Line?, shift: Minute) -> Int {
  if line is some(chosen) and chosen.frequency == :half_hourly {
    ahead = (shift - chosen.shift).floor_mod(60)
    return min(2 * ahead, 2 * (60 - ahead) + 1)
  }

  shift
}

// Whether a hand is nearer to one minute than to another, or as near and has that one ahead of it.
spec fn is_nearer(hand: Int, minute: Int, other: Int) -> Bool {
  (turn, other_turn) =
    (30 - (hand - minute + 30).floor_mod(60), 30 - (hand - other + 30).floor_mod(60))
  turn.abs() < other_turn.abs() or (turn > 0 and other_turn == -turn)
}

// The quickest of some of a line's minutes, or none if there are none to choose from.
fn quickest(line: Line?, totals: [Int], is_candidate: fn(Minute) -> Bool) -> Minute? {
  require totals.size == 60

  claim if result is some(minute) { is_candidate(minute) }
  claim every other: Minute {
    if is_candidate(other) {
      result is some(minute)
        and totals[minute] <= totals[other]
        and if line is some(chosen) and other != minute and totals[other] == totals[minute] {
          wins_tie(chosen, minute, other)
        }
    }
  }

  var best: Minute? = none
  for shift in 0..60 {
    invariant every other in 0..shift {
      if is_candidate(other) {
        best is some(leader)
          and (totals[leader] < totals[other]
            or (totals[leader] == totals[other]
              and preference(line, leader) <= preference(line, other)))
      }
    }

    if not is_candidate(shift) { continue }
    if best is some(leader)
        and (totals[leader], preference(line, leader)) < (totals[shift], preference(line, shift)) {
      continue
    }

    best = shift
  }

  best
}

// Whether the network needs 30 trains or fewer, with a line's hand at this minute.
spec fn fits(lines: Network, livery: Livery, shift: Minute) -> Bool {
  trains_in_all(lines.with_shift(livery, shift)) <= 30
}

// Best shift may take a minute that fits or, if none does, one that adds no train.
spec fn may_take(lines: Network, livery: Livery, shift: Minute) -> Bool {
  if any minute: Minute { fits(lines, livery, minute) } {
    fits(lines, livery, shift)
  } else {
    trains_in_all(lines.with_shift(livery, shift)) <= trains_in_all(lines)
  }
}

spec fn total_at(lines: Network, livery: Livery, errands: [Errand], shift: Minute) -> Int {
  total_minutes(lines.with_shift(livery, shift), errands)
}

// Of equally good minutes, a half-hourly line gets the nearest, and an hourly one the first.
spec fn wins_tie(line: Line, minute: Minute, other: Minute) -> Bool {
  if line.frequency == :half_hourly { is_nearer(line.shift, minute, other) } else { minute < other }
}

// One of a line's minutes is the one that it's at, so the network can't be over if they all fit.
proof fn own_minute_adds_no_train(lines: Network, livery: Livery) {
  spec own = lines.line(livery)?.shift else 0
  claim trains_in_all(lines.with_shift(livery, own)) == trains_in_all(lines)
}

pub fn advise(lines: Network, livery: Livery, errands: [Errand]) -> Advice {
  spec advised = if result.suggestion is some(suggestion) {
    lines.with_shift(livery, suggestion.shift)
  } else {
    lines
  }

  // Taking the advice never increases the total, or adds a train that the fleet doesn't have.
  claim total_minutes(advised, errands) <= total_minutes(lines, errands)
  claim trains_in_all(advised) <= max(30, trains_in_all(lines))

  // The line only goes to a minute that it may take, and no other of those would do better.
  claim if result.suggestion is some(suggestion) { may_take(lines, livery, suggestion.shift) }
  claim every shift: Minute {
    if may_take(lines, livery, shift) {
      total_minutes(advised, errands) <= total_at(lines, livery, errands, shift)
    }
  }

  // It saves what it says, and only moves for no saving if that brings it within the fleet.
  claim if result.suggestion is some(suggestion) {
    suggestion.minutes_saved == total_minutes(lines, errands) - total_minutes(advised, errands)
      and (suggestion.minutes_saved > 0 or trains_in_all(advised) <= 30 < trains_in_all(lines))
  }

  // A network is only left over the fleet if every minute that fits would increase the total.
  claim result.is_fitting_slower
    == (trains_in_all(advised) > 30 and any shift: Minute { fits(lines, livery, shift) })
  claim every shift: Minute {
    if trains_in_all(advised) > 30 and fits(lines, livery, shift) {
      total_at(lines, livery, errands, shift) > total_minutes(lines, errands)
    }
  }

  claim if result.suggestion is some(suggestion) and lines.line(livery) is some(line) {
    every shift: Minute {
      if shift != suggestion.shift
          and may_take(lines, livery, shift)
          and total_at(lines, livery, errands, shift) == total_minutes(advised, errands) {
        wins_tie(line, suggestion.shift, shift)
      }
    }
  }

  // A minute is named just if one that it may not take is quicker than where the line ends up. It's
  // the quickest of those, with ties broken in the same way.
  claim if result.quicker is some(barred) {
    not may_take(lines, livery, barred.shift)
      and total_at(lines, livery, errands, barred.shift) < total_minutes(advised, errands)
      and barred.trains == trains_in_all(lines.with_shift(livery, barred.shift))
  }

  claim every shift: Minute {
    if not may_take(lines, livery, shift)
        and total_at(lines, livery, errands, shift) < total_minutes(advised, errands) {
      result.quicker is some(barred)
        and total_at(lines, livery, errands, barred.shift)
          <= total_at(lines, livery, errands, shift)
    }
  }

  claim if result.quicker is some(barred) and lines.line(livery) is some(line) {
    every shift: Minute {
      if shift != barred.shift
          and not may_take(lines, livery, shift)
          and total_at(lines, livery, errands, shift)
            == total_at(lines, livery, errands, barred.shift) {
        wins_tie(line, barred.shift, shift)
      }
    }
  }

  // Where all the minutes fit, the fleet makes no difference: the line gets the best of all 60, and
  // only moves if that saves time.
  claim if every shift: Minute { fits(lines, livery, shift) } {
    result.quicker is none
      and not result.is_fitting_slower
      and (result.suggestion is none
        or total_minutes(advised, errands) < total_minutes(lines, errands))
      and every shift: Minute {
        total_minutes(advised, errands) <= total_at(lines, livery, errands, shift)
      }
  }

  proof own_minute_adds_no_train(lines, livery)
  (now, totals) = (total_minutes(lines, errands), totals_by_shift(lines, livery, errands))
  (trains_now, trains) = (trains_in_all(lines), trains_by_shift(lines, livery))
  most_trains = if trains.any(needed => needed <= fleet_size) { fleet_size } else { trains_now }
  line = lines.line(livery)

  // The network is over the fleet, though one of this line's minutes would fit.
  is_avoidably_over = trains_now > most_trains

  // Getting back within the fleet is worth a shift that saves nothing, but not one that costs time.
  var advice = Advice {}, final_total = now
  if quickest(line, totals, shift => trains[shift] <= most_trains) is some(best)
      and (totals[best] < now or (totals[best] == now and is_avoidably_over)) {
    advice.suggestion = Suggestion { shift: best, minutes_saved: now - totals[best] }
    final_total = totals[best]
  } else {
    advice.is_fitting_slower = is_avoidably_over
  }

  if quickest(line, totals, shift => trains[shift] > most_trains) is some(barred)
      and totals[barred] < final_total {
    advice.quicker = BarredMinute { shift: barred, trains: trains[barred] }
  }

  advice
}
