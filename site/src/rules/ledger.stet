// Where every passenger is, and how many have got on and off each train.
import ./region { Town }
import ./timetable { Leg, Position, Service, Train }

part proofs/ledger

// Someone who's in a station, and where and when they start walking to the leg's platform.
pub data Wait { leg: Leg, from: Position }

// A rider next chooses at the end of their leg, which may be some stops ahead of a train that slid
// back. last_stops.stet says what their `fallback` is for.
pub type Place = in_town(Town) | waiting(Wait) | riding(leg: Leg, fallback: Town)

pub fn Place.train(self) -> Train? {
  claim match self {
    :riding(leg, _) => result == Train { service: leg.hop.service, hour: leg.hour }
    :in_town(_) | :waiting(_) => result is none
  }

  if self is :riding(leg, _) { leg.train() } else { none }
}

pub data Tally { boarded: Int = 0, alighted: Int = 0 }

pub fn Tally.load(self) -> Int { @boarded - @alighted }

pub type Ledger { pub readonly places: List<Place>, tallies: Map<Train, Tally> }
  // Boardings minus alightings equal the number of people who are on the train.
  claim every train: Train {
    tally = @tallies.get(train) else Tally {}
    tally.boarded - tally.alighted == @places.count(place => place.train() == train)
  }
  claim every _, tally in @tallies { tally.alighted >= 0 }

pub fn Ledger.new(homes: [Town]) -> Ledger {
  claim result.places.size == homes.size
  claim every passenger, home in homes { result.places[passenger] == :in_town(home) }
  claim every train: Train { result.tally(train) == Tally {} }

  Ledger { places: homes.map(home => Place.in_town(home)), tallies: Map() }
}

pub fn Ledger.tally(self, train: Train) -> Tally {
  claim result.boarded - result.alighted == @places.count(place => place.train() == train)
  claim result.load() == @places.count(place => place.train() == train)
  claim 0 <= result.alighted <= result.boarded

  @tallies.get(train) else Tally {}
}

// This is the only way that anyone moves, so nobody is lost, or gets past the doors uncounted.
pub fn Ledger.move(edit self, passenger: Size, place: Place) {
  require passenger < @places.size
  claim @places == (old @places).with_item_at(passenger, place)

  // A train's counts only change if this passenger gets on it or off it.
  claim every train: Train {
    if ((old @places)[passenger].train() == train) == (place.train() == train) {
      @tally(train) == (old self).tally(train)
    }
  }

  // Getting on adds just one to On, and getting off adds just one to Off.
  claim every train: Train {
    (was_aboard, is_aboard) = ((old @places)[passenger].train() == train, place.train() == train)
    (before, after) = ((old self).tally(train), @tally(train))
    after.boarded == before.boarded + (if is_aboard and not was_aboard { 1 } else { 0 })
      and after.alighted == before.alighted + (if was_aboard and not is_aboard { 1 } else { 0 })
  }

  (left, entered) = (@places[passenger].train(), place.train())
  if left != entered {
    if left is some(train) { @tallies.get_or_insert(train, Tally {}).alighted += 1 }
    if entered is some(train) { @tallies.get_or_insert(train, Tally {}).boarded += 1 }
  }

  @places[passenger] = place
}

pub spec fn is_renumbered(before: Train, after: Train, hours: Map<Service, Int>) -> Bool {
  after.service == before.service and after.hour == before.hour + (hours.get(before.service) else 0)
}

pub spec fn stays_put(before: Place, after: Place, hours: Map<Service, Int>) -> Bool {
  :riding(leg, fallback) = before else return after == before
  after is :riding(other, other_fallback)
    and other.hop == leg.hop
    and other_fallback == fallback
    and is_renumbered(leg.train(), other.train(), hours)
}

// Adds some hours to the one that each of a service's trains is known by. They're still the same
// trains, so their riders and their tallies go with them.
pub fn Ledger.renumber(edit self, hours: Map<Service, Int>) {
  claim @places.size == old @places.size
  claim every i, place in old @places { stays_put(place, @places[i], hours) }
  claim every before: Train {
    every after: Train {
      if is_renumbered(before, after, hours) { @tally(after) == (old self).tally(before) }
    }
  }

  if hours.all((_, change) => change == 0) { return }
  for i in 0..@places.size {
    invariant @places.size == old @places.size
    invariant every j in 0..i { stays_put((old @places)[j], @places[j], hours) }
    invariant every j in i..@places.size { @places[j] == (old @places)[j] }

    if edit @places[i] is :riding(leg, _) { leg.hour += hours.get(leg.hop.service) else 0 }
  }

  var moved = Map<Train, Tally>()
  for train, tally in @tallies {
    invariant every before: Train {
      every after: Train {
        if is_renumbered(before, after, hours) {
          moved.get(after) == if _rest.has(before) { none } else { @tallies.get(before) }
        }
      }
    }

    invariant every after, _ in moved {
      any before: Train { is_renumbered(before, after, hours) }
    }

    moved[Train { ..train, hour: train.hour + (hours.get(train.service) else 0) }] = tally
  }

  prove every train: Train { is_balanced(@places, moved, train) } by {
    loads_follow(old @places, @places, hours, train)
  }

  @tallies = moved
}

// Drops the tallies of the chosen trains, unless someone is still aboard.
pub fn Ledger.forget(edit self, is_chosen: fn(Train) -> Bool) {
  claim @places == old @places
  claim every train: Train {
    before = (old self).tally(train)
    is_dropped = is_chosen(train) and before.boarded == before.alighted
    @tally(train) == if is_dropped { Tally {} } else { before }
  }

  @tallies.retain((train, tally) => not is_chosen(train) or tally.boarded != tally.alighted)
}
