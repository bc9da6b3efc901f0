// Who wants to go where, and when.
import random
import ./network { Minute }
import ./region { Town }

// Passengers share errands, which makes a timetable ten times quicker to judge.
pub const people_per_errand = 10
pub const errand_count = 10_000
pub const passenger_count = errand_count * people_per_errand

// People go from home to another town, and later come back. Both times, they're ready to leave at
// this minute of the hour.
pub data Errand { home: Town, away: Town, minute: Minute } where home != away

// They're the same on every visit, so that timetables can be compared.
pub fn errands(count: Size = errand_count) -> List<Errand> {
  pairs = Town.all.flat_map(home => Town.all.filter(away => away != home).map(away => (home, away)))
  weights = pairs.map(((home, away)) => attraction(home, away))
  var rng = random.new(1982)
  List.filled_by(count, _ => {
    (home, away) = pairs[rng.weighted(weights) else panic("nobody wants to travel")]
    Errand { home, away, minute: rng.below(60) }
  })
}

// More people travel between towns that are large, and between towns that are near each other.
fn attraction(home: Town, away: Town) -> F64 {
  F64(home.population * away.population) / F64(90 + region.running_minutes(home, away))
}
