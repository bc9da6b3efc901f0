import ../rules/samples { Scale }

test "a circuit has no gaps, and its trains stand on their own ring" (seed: u32) {
  scale = each(Scale.all)
  lines = samples.random_network(scale, seed)
  for line in lines.lines {
    Circuit { points, berths } = Circuit(lines, line)
    for i, point in points {
      expect (points[(i + 1) % points.size] - point).length() < 0.4
    }

    for stop, town in line.stops {
      radius = (points[berths[stop]] - center_of(town)).length()
      expect (radius - ring_radius(lines.ring(line.livery, town))).abs() < 0.6
    }
  }
}
