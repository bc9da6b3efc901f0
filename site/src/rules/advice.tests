import ./demand
import ./opening
import ./samples { Scale }

// Red reaches Averne at :13, and leaves there for Hollin at :47.
fn two_lines(blue_leaves: Minute) -> Network {
  var lines = Network()
  lines.add([:hollin, :averne], 0)
  lines.add([:averne, :juniper], blue_leaves)
  lines
}

const across_averne = [Errand { home: :hollin, away: :juniper, minute: 27 }]

test "the total counts ten people's journeys there and back" {
  // There, they're ready at 0:27 and arrive at 1:53. Back, they leave at 1:07 and arrive at 2:00.
  expect total_minutes(two_lines(40), across_averne) == (86 + 93) * 10
}

test "the best shift makes the connection as tight as the walk allows" {
  // They now arrive at 1:28, and are back at 1:00.
  expect suggest(two_lines(40), :blue, across_averne)
    == Suggestion { shift: 15, minutes_saved: (25 + 60) * 10 }
}

test "nothing is suggested for a line that's at its best, is unused, or isn't there" {
  expect suggest(two_lines(15), :blue, across_averne) is none
  expect suggest(two_lines(40), :blue, []) is none
  expect suggest(two_lines(40), :lime, across_averne) is none
}

test "of a half-hourly line's best minutes, the nearest is suggested, or the one ahead on a tie" {
  (hand, best) = each((58, 1), (40, 31), (15, 1), (16, 31), (17, 31), (45, 31), (46, 1))
  lines = opening.lines().with_frequency(:pink, :half_hourly).with_shift(:pink, hand)
  expect suggest(lines, :pink, demand.errands(count: 1000))?.shift == best
}

test "nothing is suggested for a half-hourly line that's at either of its best minutes" {
  lines = two_lines(each(15, 45)).with_frequency(:blue, :half_hourly)
  expect suggest(lines, :blue, across_averne) is none
}

test "no shift can lower the total by stranding someone" (seed: u32, shift: Minute) {
  scale = each(Scale.all)
  lines = samples.random_network(scale, seed)
  (before, after) =
    (Planner(timetable.hops(lines)), Planner(timetable.hops(lines.with_shift(:red, shift))))
  for from in Town.all {
    for to in Town.all {
      expect (journey_minutes(before, from, to, 0) is none)
        == (journey_minutes(after, from, to, 0) is none)
    }
  }
}
