import ./opening

test "a line has from two to twelve stops, and none of them twice" {
  expect Stops.of([:averne]) is none
  expect Stops.of([:averne, :ivel, :averne]) is none
  expect Stops.of(Town.all[..12].map(town => town)) is not none
  expect Stops.of(Town.all[..13].map(town => town)) is none
}

test "an eleventh line is refused until a livery is freed" {
  var network = Network()
  for _ in 0..10 { expect network.add([:averne, :ivel], 0) is not none }
  expect network.add([:averne, :ivel], 0) is none
  network.remove(:gold)
  expect network.add([:averne, :ivel], 0) == :gold
}

test "a shift moves only its own line" {
  var network = Network()
  network.add([:averne, :ivel], 5)
  network.add([:averne, :hollin], 10)
  expect network.with_shift(:blue, 59).lines.map(line => line.shift) == [5, 59]
}

test "a new line is hourly, and keeps its frequency when it's shifted" {
  var network = Network()
  network.add([:averne, :ivel], 5)
  network.add([:averne, :hollin], 10)
  changed = network.with_frequency(:blue, :half_hourly).with_shift(:blue, 59)
  expect changed.lines.map(line => line.frequency) == [:hourly, :half_hourly]
}

test "each line that calls at a station has its own ring there" {
  var network = Network()
  network.add([:averne, :ivel], 0)
  network.add([:averne, :hollin], 0)
  expect (network.ring(:red, :averne), network.ring(:blue, :averne)) == (0, 1)
  expect network.ring(:blue, :hollin) == 0
  expect (network.ring_count(:averne), network.ring_count(:quill)) == (2, 0)
}

test "a half-hourly line adds no ring" {
  expect opening.lines().with_frequency(:red, :half_hourly).ring_count(:averne) == 4
}
