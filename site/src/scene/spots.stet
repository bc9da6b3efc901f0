// Turns each passenger's place in the ledger into a spot on the map. A spot is packed into one
// word, since all of them are sent to the GPU every minute.
import ../rules/journey { departure }
import ../rules/ledger { Place }
import ../rules/region { Town }
import ../rules/timetable { Series, Train }
import ./petals { petal_count, petal_number, way_count, way_number }
import ./trains { hours_tracked }

// People whose train leaves this soon stand by the track, and not in the petal.
const last_call_minutes = 5

pub type Area = town | petal | trackside | seat

// `number` says which town, petal or train it is, and `rank` counts the people in a petal.
pub data Spot { area: Area, number: u32, rank: u32 = 0 }

pub const train_count = hours_tracked * Series.all.size * way_count

pub fn train_number(train: Train) -> Int {
  slot = train.hour.floor_mod(hours_tracked) * Series.all.size + Int(train.service.series)
  slot * way_count + way_number(train.service.way())
}

// No two lines or directions share a petal, and no two trains of the same day share their seats.
pub proof fn numbers_are_distinct(a: Train, b: Train, here: Town, there: Town) {
  claim if train_number(a) == train_number(b) { a == b or (a.hour - b.hour).abs() >= 24 }
  claim if petal_number(here, a.service.way()) == petal_number(there, b.service.way()) {
    here == there and a.service.way() == b.service.way()
  }
}

fn pack(area: Area, number: Int, rank: Int = 0) -> u32 {
  require 0 <= number < 1024 and 0 <= rank < 1 << 20
  claim unpack(result).area == area
    and unpack(result).number == number
    and unpack(result).rank == rank

  u32(rank * 4096 + number * 4 + Int(area))
}

pub fn unpack(word: u32) -> Spot {
  Spot { area: area_numbered(word & 3), number: (word >> 2) & 1023, rank: word >> 12 }
}

table area_numbered(number: u32) -> Area {
  0    => :town
  1    => :petal
  2    => :trackside
  else => :seat
}

// Whether a spot is in someone's own town, on their own train, or in the crowd that's waiting for
// it.
spec fn shows(spot: Spot, place: Place, now: Int) -> Bool {
  match place {
    :in_town(town) => spot.area == :town and spot.number == Int(town)
    :riding(leg, _) => spot.area == :seat and spot.number == train_number(leg.train())
    :waiting(wait) if departure(wait.leg) <= now + 1 =>
      spot.area == :seat and spot.number == train_number(wait.leg.train())
    :waiting(wait) => spot.area is :petal | :trackside
      and spot.number == petal_number(wait.leg.hop.from, wait.leg.hop.service.way())
  }
}

pub fn assign(places: [Place], now: Int) -> List<u32> {
  claim result.size == places.size
  claim every passenger, place in places { shows(unpack(result[passenger]), place, now) }

  var words = List.filled(places.size, u32(0)), crowds = List.filled(petal_count, 0)
  for passenger, place in places { words[passenger] = spot_for(place, now, edit crowds) }
  words
}

fn spot_for(place: Place, now: Int, edit crowds: [Int]) -> u32 {
  match place {
    :in_town(town) => pack(:town, Int(town))
    :riding(leg, _) => pack(:seat, train_number(leg.train()))
    :waiting(wait) => {
      (minutes_left, petal) =
        (wait.leg.departs() - now, petal_number(wait.leg.hop.from, wait.leg.hop.service.way()))

      // People walk to their seats during the last minute, so as to be in them when the train
      // moves.
      if minutes_left <= 1 { return pack(:seat, train_number(wait.leg.train())) }
      if minutes_left <= last_call_minutes { return pack(:trackside, petal) }
      crowds[petal] += 1
      pack(:petal, petal, rank: crowds[petal])
    }
  }
}
