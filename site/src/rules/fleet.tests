import ./network { Frequency, Livery }
import ./opening
import ./samples { Scale }

// The trains, and their stands at the first stop and at the last.
fn needs(lines: Network, livery: Livery) -> (Int, Int, Int) {
  line = lines.line(livery) else panic("there's no such line")
  (trains_needed(line), standing_minutes(line, :outward), standing_minutes(line, :back))
}

test "the opening lines need 25 trains" {
  expect opening.lines().lines.map(line => trains_needed(line)) == [6, 4, 3, 3, 3, 3, 3]
  expect trains_in_all(opening.lines()) == 25 and trains_in_all(Network()) == 0
}

test "a train can turn round in four minutes, but not in two" {
  expect needs(opening.lines(), :red) == (6, 62, 58)
  expect needs(opening.lines().with_shift(:red, 2), :red) == (5, 4, 56)
  expect needs(opening.lines().with_frequency(:red, :half_hourly), :red) == (10, 32, 28)
}

// A slow model, which works the timetable for three days. Each departure takes the train that has
// stood longest at that end, or a new one if none has stood for four minutes.
test "a line needs as many trains as a depot would have to send out" (seed: u32) {
  lines = samples.random_network(each(Scale.all), seed)
  all = timetable.hops(lines)
  for line in lines.lines {
    ends = [line.stops[0], line.stops[line.stops.size - 1]]
    var came_in = [List<Int>(), List<Int>()], last_stands = [0, 0], sent_out = 0
    starts = all.filter(
      hop => hop.service.livery == line.livery and hop.from == ends[Int(hop.service.direction)]
    )
    for first in List
        .filled_by(72, hour => starts.map(hop => timetable.Leg { hop, hour }))
        .flat_map(legs => legs)
        .sorted_by(leg => leg.departs()) {
      here = Int(first.hop.service.direction)
      if came_in[here].first() is some(arrived) and arrived + 4 <= first.departs() {
        last_stands[here] = first.departs() - came_in[here].remove(0)
      } else {
        sent_out += 1
      }

      last = all.last_where(hop => hop.service == first.hop.service) else panic("there's no ride")
      came_in[1 - here].push(timetable.Leg { ..first, hop: last }.arrives())
    }

    expect needs(lines, line.livery) == (sent_out, last_stands[0], last_stands[1])
  }
}
