import ../rules/opening

test "a station's petals are evenly spaced, and lean the way that their trains go" {
  lines = opening.lines()
  petals = arrange(lines, Tracks(lines))
  (east, west) =
    (Service { livery: :red, direction: :outward }, Service { livery: :red, direction: :back })
  south = Service { livery: :green, direction: :outward }
  expect petals[petal_number(:brightling, east)].heading.x > 0.9
  expect petals[petal_number(:brightling, west)].heading.x < -0.9
  expect petals[petal_number(:brightling, south)].heading.y > 0.9
}

test "four times the crowd makes a petal twice as long" {
  petal = Petal { center: Vec2.zero(), heading: direction(0) }
  expect (petal.standing_room(400, 0.5).x / petal.standing_room(100, 0.5).x - 2).abs() < 0.001
}
