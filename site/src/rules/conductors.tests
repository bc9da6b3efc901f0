// A slow model of the counts, in which each train has a conductor who watches its doors. Conductors
// know their trains by line and starting time, and only count while the clock runs.
import random
import ./ledger { Place, Tally }
import ./network { Frequency, Line, Livery, Minute, Network, Stops }
import ./samples { Scale }
import ./timetable { Direction, Series, Service, Train, first_departure }
import ./traffic { Traffic }

data Run { line: Line, direction: Direction, starts: Int }

fn run_of(lines: Network, train: Train) -> Run? {
  (line, direction) = (try lines.line(train.service.livery), train.service.direction)
  minute = first_departure(line, direction) + (if train.service.series == :added { 30 } else { 0 })
  Run { line, direction, starts: train.hour * 60 + minute % 60 }
}

// The lines that the user sees, and how many minutes each dial's hand has gone round from :00.
data Panel { lines: Network, hands: Map<Livery, Int> }

fn Panel.drag(edit self, livery: Livery, minutes: Int) {
  for _ in 0..minutes.abs() {
    edit hand = @hands.get_or_insert(livery, 0)
    hand += if minutes > 0 { 1 } else { -1 }
    @lines = @lines.with_shift(livery, hand.floor_mod(60))
  }
}

// A hand that's sent straight to a minute goes the short way, or forward if both ways are as long.
fn Panel.shift(edit self, livery: Livery, minute: Minute) {
  var hand = (@hands.get(livery) else 0) + 30
  while hand.floor_mod(60) != minute { hand -= 1 }
  (@hands[livery], @lines) = (hand, @lines.with_shift(livery, minute))
}

fn Panel.draw(edit self, stops: Stops) { @hands[@lines.add(stops, 0) else return] = 0 }

// A train moves just as far as its dial's hand does, and the opposite way if it's coming back. On
// an hourly line, only those at the hand's minute are left, and their mirror images.
fn Run.after_change(self, before: Panel, after: Panel) -> Run? {
  line =
    try after.lines.lines.first_where(it => it.livery == @line.livery and it.stops == @line.stops)
  turned = try after.hands.get(line.livery) - try before.hands.get(line.livery)
  starts = if @direction == :outward { @starts + turned } else { @starts - turned }
  if line.frequency == :hourly and starts.floor_mod(60) != first_departure(line, @direction) {
    return none
  }

  Run { line, direction: @direction, starts }
}

type Watched { traffic: Traffic, panel: Panel, counts: Map<Run, Tally> = Map() }

fn Watched.pass_minute(edit self) {
  before = copy @traffic.ledger.places
  @traffic.run_until(@traffic.now + 1)
  for passenger, place in @traffic.ledger.places {
    if place.train() == before[passenger].train() { continue }
    if before[passenger].train() is some(train) and run_of(@panel.lines, train) is some(run) {
      @counts.get_or_insert(run, Tally {}).alighted += 1
    }

    if place.train() is some(train) and run_of(@panel.lines, train) is some(run) {
      @counts.get_or_insert(run, Tally {}).boarded += 1
    }
  }

  // An empty train's counts go once it's a day old, which it can also become by many turns of a
  // dial.
  yesterday = (@traffic.now / 60 - 24) * 60
  @counts.retain((run, tally) => run.starts >= yesterday or tally.load() > 0)
}

fn Watched.adopt(edit self, panel: Panel) {
  @traffic.adopt(panel.lines)
  var kept = Map<Run, Tally>()
  for run, tally in @counts {
    if run.after_change(@panel, panel) is some(moved) and moved.starts <= @traffic.now {
      kept[moved] = tally
    }
  }

  (@panel, @counts) = (panel, kept)
}

fn Watched.expect_same_counts(self) {
  for livery in Livery.all {
    for direction in Direction.all {
      for hour in -24..@traffic.now / 60 + 3 {
        for series in Series.all {
          train = Train { service: Service { livery, direction, series }, hour }
          counted = if run_of(@panel.lines, train) is some(run) { @counts.get(run) } else { none }
          expect (train, @traffic.ledger.tally(train)) == (train, counted else Tally {})
        }
      }
    }
  }
}

// `replace` closes a line, and draws another along its first stretch.
type Change =
  | shift(Minute)
  | drag(minutes: i8)
  | scramble(seed: u32)
  | switch
  | close
  | draw(seed: u32)
  | replace
  | undo

// A change is made to one of the lines, and then some minutes pass. If there are none, the next
// change follows before the traffic hears of this one.
data Step { change: Change, line: u8, minutes: Minute? }

// The last panel in `history` is the one that the user sees.
fn Step.apply(self, edit history: List<Panel>, scale: Scale) {
  var panel = history[history.size - 1]
  chosen = copy panel.lines.lines.get(@line % max(panel.lines.lines.size, 1))
  match @change {
    :shift(minute) => panel.shift(chosen?.livery else return, minute)
    :drag(minutes) => panel.drag(chosen?.livery else return, minutes)
    :scramble(seed) => {
      var rng = random.new(seed)
      for livery in Livery.all { panel.shift(livery, rng.below(60)) }
    }
    :switch => {
      line = chosen else return
      other: Frequency = if line.frequency == :hourly { :half_hourly } else { :hourly }
      panel.lines = panel.lines.with_frequency(line.livery, other)
    }
    :close => panel.lines.remove(chosen?.livery else return)
    :draw(seed) => panel.draw(samples.random_network(scale, seed).lines[0].stops)
    :replace => {
      line = chosen else return
      panel.lines.remove(line.livery)
      panel.draw(line.stops[..2])
    }
    :undo => return history.truncate(max(history.size - 1, 1))
  }

  history.push(panel)
}

fn expect_conductors_agree(scale: Scale, seed: u32, steps: [Step]) {
  lines = samples.random_network(scale, seed)
  panel = Panel { lines, hands: Map.of(lines.lines, line => (line.livery, Int(line.shift))) }
  var history: List<Panel> = [panel]
  var watched = Watched { traffic: Traffic(lines, samples.errands(scale), 0), panel }

  for _ in 0..150 { watched.pass_minute() }
  watched.expect_same_counts()
  for step in steps {
    step.apply(edit history, scale)
    minutes = step.minutes else continue
    watched.adopt(history[history.size - 1])
    watched.expect_same_counts()
    for _ in 0..minutes { watched.pass_minute() }
    watched.expect_same_counts()
  }
}

test "whatever the user does, each train's counts are those of its own conductor" (
  seed: u32,
  steps: [Step; 12],
) {
  set_time_limit(5m)
  expect_conductors_agree(each(Scale.all), seed, steps)
}

test "a train that's wound back until it's a day old is forgotten" {
  expect_conductors_agree(:full, 0, List.filled(10, Step {
    change: :drag(85),
    line: 1,
    minutes: 18,
  }))
}
