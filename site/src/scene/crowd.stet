// A dot for every passenger. The CPU says which spot each belongs in, and the GPU walks it there.
import gpu { Buffer }
import graphics { RenderPass }
import math { pi, tau }
import shading {
  Rgb, Vec2, black, direction, floor, ln, mix, random, round, saturate, sin, smoothstep, sqrt, srgb,
  vec2,
}
import ../rules/network { Livery, Network }
import ../rules/region { Town }
import ./circuit { station_radius }
import ./lens { Lens, center_of }
import ./petals { Petal, way_count }
import ./spots { Area, Spot }
import ./tracks { Tracks, pose_at }
import ./trains { Sighting, car_count, car_place, car_reach }

const lamplight = srgb(0xffc98a)
const livery_colors = Livery.all.map(livery => srgb(livery.color))

// The ring of streets around a station.
data Outskirts { center: Vec2, inner_radius: F32, depth: F32 }

// All that's needed to find a spot on the map, apart from where the trains are.
pub type Ground { towns: Buffer<Outskirts>, petals: Buffer<Petal>, points: Buffer<Vec2> }

pub fn Ground.new(lines: Network, laid: Tracks) -> Ground {
  towns = Town.all.map(town => Outskirts {
    center: center_of(town),
    inner_radius: station_radius(lines, town) + 0.6,
    depth: sqrt(F32(town.population)) / 135,
  })

  Ground {
    towns: Buffer.of(towns),
    petals: Buffer.of(petals.arrange(lines, laid)),
    points: laid.points,
  }
}

// `progress` goes from 0.0 to 1.0 as the dot walks from `from` to its spot.
data Dot { spot: u32, at: Vec2, from: Vec2, progress: F32, light: Rgb, size: F32 = 1 }

pub type Crowd { dots: Buffer<Dot>, wanted: Buffer<u32> }

pub fn Crowd.new(words: [u32]) -> Crowd {
  wanted = Buffer.of(words)
  dots = Buffer.filled_by(words.size, k => Dot {
    spot: wanted.items()[k],
    at: Vec2.zero(),
    from: Vec2.zero(),
    progress: 1,
    light: black,
  })

  Crowd { dots, wanted }
}

pub fn Crowd.send_to(edit self, words: [u32]) { @wanted = Buffer.of(words) }

pub fn Crowd.walk(edit self, minutes: F32, ground: Ground, sightings: [Sighting]) {
  var places = List.filled(spots.train_count, F32(0))
  for seen in sightings { places[spots.train_number(seen.train)] = seen.place }
  train_places = Buffer.of(places)

  @dots.each((k, edit dot) => {
    if dot.spot != @wanted.items()[k] {
      dot = Dot { ..dot, spot: @wanted.items()[k], from: dot.at, progress: 0 }
    }

    (spot, habits) = (spots.unpack(dot.spot), Habits(k))
    dot.progress = saturate(dot.progress + minutes * (1 + habits.haste) / longest_walk(spot.area))
    eased = mix(dot.progress, smoothstep(0, 1, dot.progress), 0.6)
    dot.at = ground.on_the_way(dot.from, spot, eased, habits, train_places)
    dot.light = dot.light.mix(light_at(spot), dot.progress * dot.progress)
    dot.size = mix(dot.size, if spot.area == :petal { 1.9 } else { 1 }, dot.progress)
  })
}

table longest_walk(area: Area) -> F32 {
  :town      => 6
  :petal     => 2.6
  :trackside => 2
  :seat      => 1.1
}

// Numbers from 0.0 to 1.0 that are always the same for one passenger.
data Habits { along: F32, across: F32, group: F32, haste: F32 }

fn Habits.new(passenger: Int) -> Habits {
  seed = passenger *% 4
  Habits {
    along: random(seed),
    across: random(seed +% 1),
    group: random(seed +% 2),
    haste: random(seed +% 3),
  }
}

fn Ground.on_the_way(
  self,
  from: Vec2,
  spot: Spot,
  progress: F32,
  habits: Habits,
  train_places: Buffer<F32>,
) -> Vec2 {
  match spot.area {
    :town => from.mix(@towns.items()[spot.number].doorstep(habits), progress)
    :seat => from.mix(@seat(train_places.items()[spot.number], habits), progress)
    :petal | :trackside => {
      petal = @petals.items()[spot.number]
      to = if spot.area == :petal {
        petal.standing_room(F32(spot.rank), (habits.along + habits.across) / 2)
      } else {
        @trackside(petal, habits)
      }

      petal.center + around_the_clock(from - petal.center, to - petal.center, progress, habits)
    }
  }
}

fn Ground.seat(self, train_place: F32, habits: Habits) -> Vec2 {
  car = pose_at(@points, car_place(train_place, floor(habits.group * car_count)))
  car.beside((vec2(habits.along, habits.across) * 2 - 1) * (car_reach - 0.11))
}

fn Ground.trackside(self, petal: Petal, habits: Habits) -> Vec2 {
  edge = pose_at(@points, car_place(petal.berth, habits.group * car_count - 0.5))
  edge.beside(vec2(0, car_reach.y + habits.across * habits.along * 0.8))
}

// Houses thin out away from the station, and line a grid of streets.
fn Outskirts.doorstep(self, habits: Habits) -> Vec2 {
  angle = habits.along * tau
  sprawl = 1 + 0.3 * sin(angle * 3 + @center.x) + 0.25 * sin(angle * 5 + @center.y)
  plot = direction(angle)
    * (@inner_radius + @depth * sprawl * sqrt(-ln(1 - habits.across * 0.98)) * habits.across.sqrt())
  street = (plot / 0.55).map(round) * 0.55
  @center
    + (if habits.group < 0.5 { vec2(street.x, plot.y) } else { vec2(plot.x, street.y) }).rotate(
      direction(@center.x)
    )
}

// People cross a station by the shorter way around its clock, some closer in than others.
fn around_the_clock(from: Vec2, to: Vec2, progress: F32, habits: Habits) -> Vec2 {
  turn = from.cross(to).atan2(from.dot(to))
  shortcut = sin(progress * pi) * turn.abs() / pi * habits.along * 0.5
  from.normalize_or_zero().rotate(direction(turn * progress))
    * (mix(from.length(), to.length(), progress) * (1 - shortcut))
}

// Travelers wear the color of the line that they're on or are waiting for.
fn light_at(spot: Spot) -> Rgb {
  livery = livery_colors[spot.number % way_count / 2]
  match spot.area {
    :town => lamplight * 0.06
    :petal => livery * 1.5
    :trackside => livery * 0.9 + 0.05
    :seat => livery * 0.3 + 0.02
  }
}

// Each dot is one triangle around a circle. It's never smaller than a pixel, so it's dimmed to give
// the same light at any zoom.
pub fn Crowd.draw(self, edit pass: RenderPass, lens: Lens) {
  radius = max(0.05, lens.pixel * 0.95)
  brightness = min(0.014 / (radius * radius), 3)
  pass.draw(
    :triangles,
    @dots.size * 3,
    1,
    :add,
    (vertex, _) => {
      (dot, corner) = (@dots.items()[vertex / 3], direction(F32(vertex % 3) * tau / 3) * 2)
      (lens.camera.project(dot.at + corner * (radius * dot.size)), (corner, dot.light * brightness))
    },
    (_, (corner, light), _) => light.with_alpha(smoothstep(1, 0.2, corner.length())),
  )
}
