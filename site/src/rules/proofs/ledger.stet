// Why renumbering trains leaves their tallies equal to their loads.
part of ledger

spec fn is_balanced(places: [Place], tallies: Map<Train, Tally>, train: Train) -> Bool {
  tally = tallies.get(train) else Tally {}
  tally.boarded - tally.alighted == places.count(place => place.train() == train)
}

// Each train has the load that it had under its old number.
proof fn loads_follow(
  places: [Place],
  new_places: [Place],
  hours: Map<Service, Int>,
  train: Train,
) {
  require places.size == new_places.size
  require every i in 0..places.size { stays_put(places[i], new_places[i], hours) }

  spec load = new_places.count(place => place.train() == train)
  claim every before: Train {
    if is_renumbered(before, train, hours) {
      load == places.count(place => place.train() == before)
    }
  }

  claim load == 0 or any before: Train { is_renumbered(before, train, hours) }

  if places.size > 0 { loads_follow(places[1..], new_places[1..], hours, train) }
}
