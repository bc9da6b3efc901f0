import random
import ./demand
import ./journey_times { journey_minutes }
import ./opening
import ./samples { Scale, across_averne, two_lines }
import ./timetable

test "the total counts ten people's journeys there and back" {
  // There, they're ready at 0:27 and arrive at 1:53. Back, they leave at 1:07 and arrive at 2:00.
  expect total_minutes(two_lines(), across_averne) == (86 + 93) * 10
}

test "the best shift makes the connection as tight as the walk allows" {
  // They now arrive at 1:28, and are back at 1:00.
  expect advise(two_lines(), :blue, across_averne).suggestion
    == Suggestion { shift: 15, minutes_saved: (25 + 60) * 10 }
}

test "nothing is suggested for a line that's at its best, is unused, or isn't there" {
  expect advise(two_lines(blue_leaves: 15), :blue, across_averne).suggestion is none
  expect advise(two_lines(), :blue, []).suggestion is none
  expect advise(two_lines(), :lime, across_averne).suggestion is none
}

test "of a half-hourly line's best minutes, the nearest is suggested, or the one ahead on a tie" {
  (hand, best) = each((58, 1), (40, 31), (15, 1), (16, 31), (17, 31), (45, 31), (46, 1))
  lines = opening.lines().with_frequency(:pink, :half_hourly).with_shift(:pink, hand)
  expect advise(lines, :pink, demand.errands(count: 1000)).suggestion?.shift == best
}

test "nothing is suggested for a half-hourly line that's at either of its best minutes" {
  lines = two_lines(blue_leaves: each(15, 45)).with_frequency(:blue, :half_hourly)
  expect advise(lines, :blue, across_averne).suggestion is none
}

test "a line isn't moved to a quicker minute that needs a 31st train" {
  expect advise(samples.tight_network(), :blue, demand.errands())
    == Advice { quicker: BarredMinute { shift: 0, trains: 31 } }
}

test "of two quicker minutes, the one that's named is the nearer to where the hand was" {
  // From :16 the line goes back to :02, though :30 is nearer than :00.
  (hand, best, named) = each((16, 2, 30), (15, 2, 30), (14, 2, 0), (45, 32, 0))
  advice = advise(samples.tight_network().with_shift(:blue, hand), :blue, demand.errands())
  expect (advice.suggestion?.shift, advice.quicker?.shift) == (some(best), some(named))
}

test "a line that's a train over goes to the nearest minute that fits, even if that saves nothing" {
  // Blue needs its extra train from :12 to :16.
  (hand, best) = each((13, 11), (14, 17), (15, 17))
  lines = samples.tight_network().with_shift(:blue, hand)
  expect advise(lines, :blue, []).suggestion == Suggestion { shift: best, minutes_saved: 0 }
  expect advise(lines.with_shift(:blue, best), :blue, []).suggestion is none
}

test "a line that's a train over stays if every minute that fits would make journeys longer" {
  // Nor does Violet go from :00 to :01, which is quicker and adds no train, but doesn't fit.
  (hand, quicker) = each((0, some(BarredMinute { shift: 1, trains: 31 })), (1, none))
  lines = samples.tight_network().with_shift(:violet, hand)
  expect trains_in_all(lines) == 31
  expect advise(lines, :violet, demand.errands()) == Advice { quicker, is_fitting_slower: true }
  expect advise(samples.tight_network().with_shift(:blue, 0), :blue, demand.errands())
    == Advice { is_fitting_slower: true }
}

// A slow model. It lists the minutes in the order that breaks ties, and sorts them by their totals.
fn modeled_advice(lines: Network, line: Line, errands: [Errand]) -> Advice {
  minutes = List.filled_by(60, turn => match line.frequency {
    :hourly => turn
    :half_hourly => (line.shift + if turn % 2 == 1 { (turn + 1) / 2 } else { 60 - turn / 2 }) % 60
  })

  ranked = minutes
    .map(shift => {
      shifted = lines.with_shift(line.livery, shift)
      Outcome { shift, total: total_minutes(shifted, errands), trains: trains_in_all(shifted) }
    })
    .sorted_by(outcome => outcome.total)

  now = ranked.first_where(outcome => outcome.shift == line.shift) else panic("it has no minute")
  var allowed = ranked.filter(outcome => outcome.trains <= 30)
  if allowed.is_empty() {
    allowed = ranked.filter(outcome => outcome.trains <= now.trains)
  }

  best = allowed[0]
  stays = best.total > now.total or (best.total == now.total and allowed.has(now))
  end = if stays { now } else { best }
  Advice {
    suggestion: if stays {
      none
    } else {
      Suggestion { shift: end.shift, minutes_saved: now.total - end.total }
    },
    quicker: ranked
      .first_where(outcome => outcome.total < end.total and not allowed.has(outcome))
      .map(outcome => BarredMinute { shift: outcome.shift, trains: outcome.trains }),
    is_fitting_slower: not allowed.has(end),
  }
}

data Outcome { shift: Minute, total: Int, trains: Int }

// With few errands, many minutes are equally good.
fn expect_advice_follows_model(lines: Network, errand_count: Size) {
  errands = demand.errands(count: errand_count)
  for line in lines.lines {
    expect advise(lines, line.livery, errands) == modeled_advice(lines, line, errands)
  }
}

test "near the fleet's limit, each line's advice is the same as a slow model's" {
  set_time_limit(4m)
  seed = each(0..12)
  var rng = random.new(seed), lines = samples.tight_network()
  for line in rng.sample(lines.lines, 3) { lines = lines.with_shift(line.livery, rng.below(60)) }
  expect_advice_follows_model(lines, [1, 5, 200][seed % 3])
}

test "well within the fleet and far over it, advice is the same as a slow model's" {
  set_time_limit(4m)
  expect_advice_follows_model(samples.random_network(each(Scale.small, :mixed), each(1, 2)), 20)
}

test "no shift can lower the total by stranding someone" (seed: u32, shift: Minute) {
  scale = each(Scale.all)
  lines = samples.random_network(scale, seed)
  (before, after) =
    (Planner(timetable.hops(lines)), Planner(timetable.hops(lines.with_shift(:red, shift))))
  for from in Town.all {
    for to in Town.all {
      expect (journey_minutes(before, from, to, 0) is none)
        == (journey_minutes(after, from, to, 0) is none)
    }
  }
}
