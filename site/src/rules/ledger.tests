import ./network { Network }
import ./timetable

test "someone who stays aboard at a stop is counted once, and a full train isn't forgotten" {
  var lines = Network()
  lines.add([:hollin, :averne, :juniper], 0)
  legs = timetable.hops(lines).map(hop => Leg { hop, hour: 7 })
  var ledger = Ledger([:hollin, :hollin])
  ledger.move(0, :riding(legs[0]))
  ledger.move(1, :riding(legs[0]))
  ledger.move(0, :in_town(:averne))
  ledger.move(1, :riding(legs[1]))
  ledger.forget(train => train.hour < 8)
  expect ledger.tally(legs[0].train()) == Tally { boarded: 2, alighted: 1 }

  ledger.move(1, :in_town(:juniper))
  ledger.forget(train => train.hour < 8)
  expect ledger.tallies.is_empty()
}
