// Where every passenger is, and how many have got on and off each train.
import ./region { Town }
import ./timetable { Leg, Position, Train }

// Someone who's in a station, and where and when they start walking to the leg's platform.
pub data Wait { leg: Leg, from: Position }

pub type Place = in_town(Town) | waiting(Wait) | riding(Leg)

pub fn Place.train(self) -> Train? {
  if self is :riding(leg) { leg.train() } else { none }
}

pub data Tally { boarded: Int = 0, alighted: Int = 0 }

pub fn Tally.load(self) -> Int { @boarded - @alighted }

pub type Ledger { pub readonly places: List<Place>, tallies: Map<Train, Tally> }
  // Boardings minus alightings equal the number of people who are on the train.
  claim every train: Train {
    tally = @tallies.get(train) else Tally {}
    tally.boarded - tally.alighted == @places.count(place => place.train() == train)
  }

pub fn Ledger.new(homes: [Town]) -> Ledger {
  claim result.places.size == homes.size

  Ledger { places: homes.map(home => Place.in_town(home)), tallies: Map() }
}

pub fn Ledger.tally(self, train: Train) -> Tally {
  claim result.boarded - result.alighted == @places.count(place => place.train() == train)
  claim result.alighted <= result.boarded

  @tallies.get(train) else Tally {}
}

// This is the only way that anyone moves, so nobody is lost, or gets past the doors uncounted.
pub fn Ledger.move(edit self, passenger: Size, place: Place) {
  require passenger < @places.size
  claim @places == (old @places).with_item_at(passenger, place)

  (left, entered) = (@places[passenger].train(), place.train())
  if left != entered {
    if left is some(train) { @tallies.get_or_insert(train, Tally {}).alighted += 1 }
    if entered is some(train) { @tallies.get_or_insert(train, Tally {}).boarded += 1 }
  }

  @places[passenger] = place
}

// Drops the tallies of empty trains that started before this hour.
pub fn Ledger.forget_before(edit self, hour: Int) {
  claim @places == old @places

  @tallies.retain((train, tally) => train.hour >= hour or tally.boarded != tally.alighted)
}
