expect passenger_count == 100_000

test "every town sends people, and a city sends more than a village" {
  all = errands()
  sent = Town.all.map(town => all.count(errand => errand.home == town))
  expect sent.all(count => count > 0)
  expect sent[Int(Town.averne)] > 3 * sent[Int(Town.hollin)]
}
