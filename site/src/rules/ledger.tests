import ./network { Network }
import ./timetable

test "someone who stays aboard at a stop is counted once, and a full train isn't forgotten" {
  var lines = Network()
  lines.add([:hollin, :averne, :juniper], 0)
  legs = timetable.hops(lines).map(hop => Leg { hop, hour: 7 })
  var ledger = Ledger([:hollin, :hollin])
  ledger.move(0, :riding(legs[0], legs[0].hop.from))
  ledger.move(1, :riding(legs[0], legs[0].hop.from))
  ledger.move(0, :in_town(:averne))
  ledger.move(1, :riding(legs[1], legs[1].hop.from))
  ledger.forget(train => train.hour < 8)
  expect ledger.tally(legs[0].train()) == Tally { boarded: 2, alighted: 1 }

  ledger.move(1, :in_town(:juniper))
  ledger.forget(train => train.hour < 8)
  expect ledger.tallies.is_empty()
}

test "stepping from one train to the next hour's is one Off and one On, and waiting is neither" {
  var lines = Network()
  lines.add([:hollin, :averne], 0)
  hop = timetable.hops(lines)[0]
  (early, late) = (Leg { hop, hour: 7 }, Leg { hop, hour: 8 })
  var ledger = Ledger([:hollin])
  ledger.move(0, :waiting(Wait { leg: early, from: Position { town: :hollin, time: 400 } }))
  expect ledger.tally(early.train()) == Tally {}

  ledger.move(0, :riding(early, early.hop.from))
  ledger.move(0, :riding(late, late.hop.from))
  expect ledger.tally(early.train()) == Tally { boarded: 1, alighted: 1 }
  expect ledger.tally(late.train()) == Tally { boarded: 1, alighted: 0 }
}
