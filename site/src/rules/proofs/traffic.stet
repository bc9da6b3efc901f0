// Why planning again only sets riders down, and puts them back, where `adopt` claims.
part of traffic

proof fn stops_are_right(
  was: Traffic,
  change: Changeover,
  renumbered: [Place],
  after: [Place],
  until: [Int],
) {
  require renumbered.size == after.size == until.size == was.due.size
  require identical(change.earlier, was.earlier()) and change.now == was.now
  require every i, place in renumbered {
    stays_put(was.ledger.places[i], place, change.hours)
      and plans_again(change, was.trips[i], place, was.due[i], after[i], until[i])
  }

  claim every i, place in after {
    is_only_set_down_at_own_stop(was, i, change.routes, place)
      and is_only_put_back_at_last_call(was, i, place)
  } by {
    stop_is_right(was, i, change, renumbered[i], place, until[i])
  }
}

proof fn stop_is_right(
  was: Traffic,
  passenger: Int,
  change: Changeover,
  place: Place,
  after: Place,
  until: Int,
) {
  require 0 <= passenger < was.due.size
  require identical(change.earlier, was.earlier()) and change.now == was.now
  require stays_put(was.ledger.places[passenger], place, change.hours)
  require plans_again(change, was.trips[passenger], place, was.due[passenger], after, until)
  claim is_only_set_down_at_own_stop(was, passenger, change.routes, after)
  claim is_only_put_back_at_last_call(was, passenger, after)
}
