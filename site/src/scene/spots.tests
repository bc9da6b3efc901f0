import ../rules/ledger { Wait }
import ../rules/opening
import ../rules/timetable { Leg, Position }

test "a crowd fills a petal, then lines the track, and then takes its seats" {
  leg = Leg { hop: timetable.hops(opening.lines())[2], hour: 7 }
  waiting = Place.waiting(Wait { leg, from: Position { town: :brightling, time: 0 } })
  (petal, train) =
    (u32(petal_number(:brightling, leg.hop.service.way())), u32(train_number(leg.train())))
  expect assign(
    [waiting, :in_town(:corvale), waiting, :riding(leg, leg.hop.from)],
    leg.departs() - 6,
  ).map(unpack)
    == [
      Spot { area: :petal, number: petal, rank: 1 },
      Spot { area: :town, number: 2 },
      Spot { area: :petal, number: petal, rank: 2 },
      Spot { area: :seat, number: train },
    ]
  expect assign([waiting], leg.departs() - 5).map(unpack)
    == [Spot { area: :trackside, number: petal }]
  expect assign([waiting], leg.departs() - 1).map(unpack) == [Spot { area: :seat, number: train }]
}

test "everyone would fit in the last petal" {
  expect unpack(pack(:petal, petal_count - 1, rank: 100_000))
    == Spot { area: :petal, number: 499, rank: 100_000 }
}
