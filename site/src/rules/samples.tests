// Networks and errands for tests to try, up to the largest that a user can draw.
import random
import ./demand { Errand }
import ./network { Livery, Minute, Network }
import ./opening
import ./region { Town }

// Red leaves Hollin at :00, reaches Averne at :13, and starts back at :47. It's a walk of two
// minutes from there to Blue, which goes on to Juniper.
pub fn two_lines(blue_leaves: Minute = 40) -> Network {
  var lines = Network()
  lines.add([:hollin, :averne], 0)
  lines.add([:averne, :juniper], blue_leaves)
  lines
}

pub const across_averne = [Errand { home: :hollin, away: :juniper, minute: 27 }]

// A small network keeps to a few towns, so that its lines meet. In a dense one, every station has
// all ten rings.
pub table Scale | towns: Size | lines: (Int, Int) | stops: (Int, Int) {
  small         | 11          | (1, 7)            | (2, 5)
  mixed         | 25          | (1, 10)           | (2, 12)
  full          | 25          | (10, 10)          | (12, 12)
  dense         | 12          | (10, 10)          | (12, 12)
}

pub fn town(scale: Scale, number: u8) -> Town { Town.all[number % scale.towns] }

pub fn random_network(scale: Scale, seed: u32) -> Network {
  var rng = random.new(seed), lines = Network()
  for _ in 0..rng.between(scale.lines.0, scale.lines.1) {
    stop_count = rng.between(scale.stops.0, scale.stops.1)
    lines.add(rng.sample(Town.all[..scale.towns], stop_count), rng.below(60))
  }

  // A third of the networks are all hourly, a third are mixed, and the rest are all half-hourly.
  share = rng.below(3)
  for livery in Livery.all {
    if rng.below(2) < share { lines = lines.with_frequency(livery, :half_hourly) }
  }

  lines
}

// The opening lines, timed to meet the second goal with all 30 trains.
pub fn tight_network() -> Network {
  var lines = opening.lines().with_shift(:gold, 15).with_shift(:teal, 5)
  for livery in [Livery.green, :violet] { lines = lines.with_shift(livery, 2) }
  for livery in [Livery.red, :blue, :pink] {
    lines = lines.with_shift(livery, 2).with_frequency(livery, :half_hourly)
  }

  lines
}

pub fn errands(scale: Scale) -> List<Errand> {
  List.filled_by(30, i => Errand {
    home: town(scale, u8(i)),
    away: town(scale, u8(i + 1 + i % 7)),
    minute: i * 7 % 60,
  })
}

test "a full network is at each of the limits" {
  lines = random_network(:full, 0).lines
  expect lines.size == Livery.all.size and lines.all(line => line.stops.size == network.most_stops)
  expect Set.of(lines.flat_map(line => line.stops)).size == Town.all.size
}
