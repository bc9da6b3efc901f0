// Networks and errands for tests to try. They keep to a few towns, so that their lines meet.
import random
import ./demand { Errand }
import ./network { Network }
import ./region { Town }

const town_count = 11

pub fn town(number: u8) -> Town { Town.all[number % town_count] }

pub fn random_network(seed: u32) -> Network {
  var rng = random.new(seed), lines = Network()
  for _ in 0..rng.between(1, 7) {
    stop_count = rng.between(2, 5)
    lines.add(rng.sample(Town.all[..town_count], stop_count), rng.below(60))
  }

  lines
}

pub fn errands() -> List<Errand> {
  List.filled_by(30, i => Errand {
    home: town(u8(i)),
    away: town(u8(i + 1 + i % 7)),
    minute: i * 7 % 60,
  })
}
