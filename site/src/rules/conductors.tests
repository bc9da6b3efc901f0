// A slow model of the counts, in which each train has a conductor who watches its doors. Conductors
// know their trains by line and starting time, and only count while the clock runs.
import random
import ./ledger { Place, Tally }
import ./network { Line, Livery, Minute, Network }
import ./samples { Scale }
import ./timetable { Direction, Service, Train, first_departure }
import ./traffic { Traffic }

data Run { line: Line, direction: Direction, starts: Int }

fn run_of(lines: Network, train: Train) -> Run? {
  (line, direction) = (try lines.line(train.service.livery), train.service.direction)
  Run { line, direction, starts: train.hour * 60 + first_departure(line, direction) }
}

// A train moves the short way round the dial, or later if both ways are as long.
fn Run.after_change(self, lines: Network) -> Run? {
  line = try lines.lines.first_where(other => Line { ..other, shift: @line.shift } == @line)
  var starts = @starts + 30
  while starts.floor_mod(60) != first_departure(line, @direction) { starts -= 1 }
  Run { line, direction: @direction, starts }
}

type Watched { traffic: Traffic, lines: Network, counts: Map<Run, Tally> = Map() }

fn Watched.pass_minute(edit self) {
  before = copy @traffic.ledger.places
  @traffic.run_until(@traffic.now + 1)
  for passenger, place in @traffic.ledger.places {
    if place.train() == before[passenger].train() { continue }
    if before[passenger].train() is some(train) and run_of(@lines, train) is some(run) {
      @counts.get_or_insert(run, Tally {}).alighted += 1
    }

    if place.train() is some(train) and run_of(@lines, train) is some(run) {
      @counts.get_or_insert(run, Tally {}).boarded += 1
    }
  }
}

fn Watched.adopt(edit self, lines: Network) {
  @traffic.adopt(lines)
  var kept = Map<Run, Tally>()
  for run, tally in @counts {
    if run.after_change(lines) is some(moved) and moved.starts <= @traffic.now {
      kept[moved] = tally
    }
  }

  (@lines, @counts) = (lines, kept)
}

fn Watched.expect_same_counts(self) {
  for livery in Livery.all {
    for direction in Direction.all {
      for hour in -24..@traffic.now / 60 + 3 {
        train = Train { service: Service { livery, direction }, hour }
        counted = if run_of(@lines, train) is some(run) { @counts.get(run) } else { none }
        expect (train, @traffic.ledger.tally(train)) == (train, counted else Tally {})
      }
    }
  }
}

// `replace` closes a line, and draws another along its first stretch.
type Change = shift(Minute) | scramble(seed: u32) | close | draw(seed: u32) | replace | undo

// A change is made to one of the lines, and then some minutes pass. If there are none, the next
// change follows before the traffic hears of this one.
data Step { change: Change, line: u8, minutes: Minute? }

// The last network in `history` is the one that the user sees.
fn Step.apply(self, edit history: List<Network>, scale: Scale) {
  var lines = history[history.size - 1]
  chosen = copy lines.lines.get(@line % max(lines.lines.size, 1))
  match @change {
    :shift(minute) => lines = lines.with_shift(chosen?.livery else return, minute)
    :scramble(seed) => {
      var rng = random.new(seed)
      for livery in Livery.all { lines = lines.with_shift(livery, rng.below(60)) }
    }
    :close => lines.remove(chosen?.livery else return)
    :draw(seed) => lines.add(samples.random_network(scale, seed).lines[0].stops, 0)
    :replace => {
      line = chosen else return
      lines.remove(line.livery)
      lines.add(line.stops[..2], 0)
    }
    :undo => return history.truncate(max(history.size - 1, 1))
  }

  history.push(lines)
}

test "whatever the user does, each train's counts are those of its own conductor" (
  seed: u32,
  steps: [Step; 12],
) {
  set_time_limit(120s)
  scale = each(Scale.all)
  var history: List<Network> = [samples.random_network(scale, seed)]
  var watched = Watched {
    traffic: Traffic(history[0], samples.errands(scale), 0),
    lines: history[0],
  }

  for _ in 0..150 { watched.pass_minute() }
  watched.expect_same_counts()
  for step in steps {
    step.apply(edit history, scale)
    minutes = step.minutes else continue
    watched.adopt(history[history.size - 1])
    watched.expect_same_counts()
    for _ in 0..minutes { watched.pass_minute() }
    watched.expect_same_counts()
  }
}
