import ../rules/opening

test "a station's petals are evenly spaced, and lean the way that their trains go" {
  lines = opening.lines()
  petals = arrange(lines, Tracks(lines))
  (east, west) = (Way { livery: :red, direction: :outward }, Way { livery: :red, direction: :back })
  south = Way { livery: :green, direction: :outward }
  headings = [east, south, west].map(way => petals[petal_number(:brightling, way)].heading)
  expect headings[0].x > 0.7 and headings[0].y < 0
  expect (headings[1] - headings[0].perpendicular()).length() < 0.001
  expect (headings[2] + headings[0]).length() < 0.001
}

test "four times the crowd takes four times the area" {
  petal = Petal { center: Vec2.zero(), heading: direction(0) }
  (small, large) = (petal.standing_room(100, 0.3), petal.standing_room(400, 0.3))
  expect (large.x * large.y / (small.x * small.y) - 4).abs() < 0.001
}
