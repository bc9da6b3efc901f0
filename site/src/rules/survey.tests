import ./goals
import ./journey_times
import ./opening
import ./samples { Scale }

test "a survey counts journeys, changes and the people who can't travel" {
  survey = Survey(samples.two_lines(), [
    Errand { home: :hollin, away: :juniper, minute: 27 },
    Errand { home: :hollin, away: :quill, minute: 0 },
  ])
  expect (survey.journeys, survey.stranded) == (20, 10)
  expect survey.average_journey() == (86.0 + 93.0) / 2.0
  expect survey.changes.map(
    (change, people) => (change.town, change.to.livery, change.minutes, people)
  ) == [(:averne, :blue, 27, 10), (:averne, :red, 27, 10)]
  expect survey.average_change() == 27.0 and survey.percent_quick() == 0.0
}

test "with no lines, there's nothing to average" {
  survey = Survey(Network(), demand.errands(count: 5))
  expect survey.stranded == 50
    and survey.average_journey() is none
    and survey.average_change() is none
}

test "the total that's shown is the one that advice lowers" (seed: u32) {
  scale = each(Scale.all)
  (lines, errands) = (samples.random_network(scale, seed), demand.errands(count: 100))
  expect Survey(lines, errands).total_minutes == journey_times.total_minutes(lines, errands)
}

test "the opening lines can reach the par that the page sets" {
  var lines = opening.lines()
  for i, shift in [1, 31, 16, 2, 0, 1, 1] { lines = lines.with_shift(network.Livery.all[i], shift) }
  minutes = Survey(lines, demand.errands()).average_journey() else panic("nobody travels")
  expect minutes < goals.par_minutes
}

test "a short change that many make can cost more than a long one that few do" {
  way = Way { livery: :red, direction: :back }
  short = Change { town: :averne, from: way, to: way, minutes: 10 }
  (long, middling) = (Change { ..short, minutes: 50 }, Change { ..short, minutes: 11 })
  counts = [(long, 10), (middling, 20), (short, 100), (Change { ..long, town: :eskby }, 70)]
  survey = Survey { changes: Map.of(counts, pair => pair) }
  expect survey.costliest_changes(:averne, 2) == [(short, 100), (long, 10)]
  expect survey.percent_quick() == 50.0
}
