// Where the trains are between the timetable's whole minutes, and how they look.
import gpu { Buffer }
import graphics { RenderPass }
import shading { Quad, Rgb, Rgba, Vec2, mix, smoothstep, srgb, vec2 }
import ../rules/network { Line, Livery, Network }
import ../rules/timetable { Hop, Service, Train }
import ./lens { Lens }
import ./tracks { Pose, Tracks, pose_at }

pub const car_count = 4

// Half of a car's length and width, in kilometers.
pub const car_reach = vec2(0.56, 0.36)

// The cars are this many of the track's points apart.
const car_pitch: F32 = 4

// A service's hops, and the places on the tracks where they start and end. `headway` is its
// line's.
data Route { service: Service, headway: Int, hops: List<Hop>, berths: List<F32> }

// The trains that the map can draw, which leaves out all but one of those standing at each end.
pub type DrawnTrains { routes: List<Route> }

pub fn DrawnTrains.new(lines: Network, laid: Tracks) -> DrawnTrains {
  DrawnTrains {
    routes: lines.lines.flat_map(
      line => timetable.services(line).map(service => Route(lines, line, service, laid))
    ),
  }
}

fn Route.new(lines: Network, line: Line, service: Service, laid: Tracks) -> Route {
  Route {
    service,
    headway: line.frequency.headway,
    hops: timetable.service_hops(lines, line, service),
    berths: laid.berths_of(service.way()),
  }
}

// `minutes` counts from the top of the hour in which the train starts.
fn Route.place_at(self, minutes: F64) -> F32 {
  i = @hops.find_last_where(hop => F64(hop.departs) <= minutes) else return @berths[0]
  progress = F32(min((minutes - F64(@hops[i].departs)) / F64(@hops[i].minutes), 1.0))
  mix(@berths[i], @berths[i + 1], mix(progress, smoothstep(0, 1, progress), 0.75))
}

// A train is in sight from the last arrival before it leaves, since arrivals mirror departures,
// until it reaches its last stop. So only one is drawn at each end, however many are standing
// there.
fn Route.is_in_sight(self, minutes: F64) -> Bool {
  (first, last) = (@hops[0], @hops[@hops.size - 1])
  F64(first.departs - 2 * first.departs % @headway) <= minutes < F64(last.departs + last.minutes)
}

// No line takes this many hours from end to end.
pub const hours_tracked = 24

pub data Sighting { train: Train, place: F32, is_in_sight: Bool }

// The trains of the next hour, and of the day up to it.
pub fn DrawnTrains.at(self, time: F64) -> List<Sighting> {
  next_hour = (time / 60.0).to_int_clamped() + 1
  @routes.flat_map(route => List.filled_by(hours_tracked, age => {
    hour = next_hour - age
    minutes = time - F64(hour * 60)
    Sighting {
      train: Train { service: route.service, hour },
      place: route.place_at(minutes),
      is_in_sight: route.is_in_sight(minutes),
    }
  }))
}

pub fn car_place(train_place: F32, car: F32) -> F32 {
  train_place + (car - F32(car_count - 1) / 2) * car_pitch
}

data Car { place: F32, color: Rgb }

pub fn draw(edit pass: RenderPass, lens: Lens, sightings: [Sighting], points: Buffer<Vec2>) {
  cars = sightings.filter(seen => seen.is_in_sight).flat_map(seen => {
    color = srgb(seen.train.service.livery.color)
    List.filled_by(car_count, car => Car { place: car_place(seen.place, F32(car)), color })
  })

  reach = car_reach + lens.pixel
  pass.draw_quads(
    Buffer.of(cars),
    :alpha,
    car => pose_at(points, car.place).quad(reach),
    (pixel, car) => car.color_at((pixel.uv * 2 - 1) * reach, lens),
  )
}

// A car is dark inside, and it's the passengers who light it up.
fn Car.color_at(self, from_middle: Vec2, lens: Lens) -> Rgba {
  corner: F32 = 0.2
  outside = (from_middle.abs() - car_reach + corner).max(Vec2.zero()).length() - corner
  @color.mix(@color * 0.04, lens.coverage(outside + max(0.06, lens.pixel)))
    .with_alpha(lens.coverage(outside))
}
