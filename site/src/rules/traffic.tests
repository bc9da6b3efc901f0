import ./ledger { Tally }
import ./samples
import ./timetable { Service, Train }

const across_averne = [Errand { home: :hollin, away: :juniper, minute: 27 }]

fn two_lines() -> Network {
  var lines = Network()
  lines.add([:hollin, :averne], 0)
  lines.add([:averne, :juniper], 40)
  lines
}

fn outward(livery: network.Livery, hour: Int) -> Train {
  Train { service: Service { livery, direction: :outward }, hour }
}

fn some_errands() -> List<Errand> {
  List.filled_by(30, i => Errand {
    home: samples.town(u8(i)),
    away: samples.town(u8(i + 1 + i % 7)),
    minute: i * 7 % 60,
  })
}

test "a passenger leaves home late, rides, waits, rides again and arrives" {
  var traffic = Traffic(two_lines(), across_averne, 0)
  traffic.run_until(56)
  expect traffic.ledger.places[0] == :in_town(:hollin)
  traffic.run_until(57)
  expect traffic.ledger.places[0] is :waiting(Wait { is_changing: false, .. })
  traffic.run_until(60)
  expect traffic.ledger.places[0].train() == outward(:red, 1)
  expect traffic.ledger.tally(outward(:red, 1)) == Tally { boarded: 4, alighted: 0 }
  traffic.run_until(99)
  expect traffic.ledger.places[0] is :waiting(Wait { since: 73, ready: 75, is_changing: true, .. })
  expect traffic.ledger.tally(outward(:red, 1)) == Tally { boarded: 4, alighted: 4 }
  traffic.run_until(112)
  expect traffic.ledger.places[0].train() == outward(:blue, 1)
  traffic.run_until(113)
  expect traffic.ledger.places[0] == :in_town(:juniper)
  expect traffic.trips[0] == Trip { origin: :juniper, goal: :hollin, sets_out: 147 }
}

// Checks each journey that begins from now on against its plan, for five hours.
fn expect_arrivals_as_planned(edit traffic: Traffic) {
  start = traffic.now
  for time in start + 1..start + 300 {
    before = copy traffic.trips
    traffic.run_until(time)
    for passenger, trip in before {
      if trip.sets_out <= start { continue }
      planned =
        traffic.routes.choose(Position { town: trip.origin, time: trip.sets_out }, trip.goal)
      expect (traffic.trips[passenger] != trip) == (planned?.arrives == time)
    }
  }
}

test "everyone arrives in the very minute that they planned" (seed: u32) {
  var traffic = Traffic(samples.random_network(seed), some_errands(), 0)
  expect_arrivals_as_planned(edit traffic)
}
