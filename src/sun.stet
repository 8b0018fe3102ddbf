// The librarian's table of the sun's direction, and where that puts a shadow at each minute.
import ./clock { Minute, minutes_per_day }
import ./geometry { Point }

// Degrees clockwise from north, so the sun is at 90 when it's due east.
pub type Azimuth = F64 where 0.0 <= it <= 360.0

// Degrees above the horizon.
pub type Elevation = F64 where -90.0 <= it <= 90.0

pub data Reading { minute: Minute, azimuth: Azimuth, elevation: Elevation }

// One date's part of the table, earliest first.
pub data SunDay { readings: List<Reading> = [] }
  where every i in 1..readings.size { readings[i - 1].minute < readings[i].minute }

// Returns none if two readings are for the same minute.
pub fn SunDay.from_unsorted(take readings: List<Reading>) -> SunDay? {
  readings.sort_by(reading => reading.minute)
  for i in 1..readings.size {
    if readings[i - 1].minute >= readings[i].minute { return none }
  }

  SunDay { readings }
}

// Readings that are more minutes apart than this say too little about the time between them.
const longest_gap = 60

// A sun that's lower than about one degree casts shadows longer than this many times their height.
const longest_shadow = 60.0

const ray_height = 10_000

type Drift = Int where -1_000_000 <= it <= 1_000_000

// How far sunlight travels east and north while it falls by `ray_height`.
pub data Ray { east: Drift, north: Drift }

pub type Drop = Int where 1 <= it <= 2_000

// How far a shadow lands from the canopy that casts it, when the canopy is `drop` higher.
pub fn Ray.offset(self, drop: Drop) -> Point {
  // It's right to the nearest centimetre.
  claim 2 * (result.x * ray_height - @east * drop).abs() <= ray_height
  claim 2 * (result.y * ray_height - @north * drop).abs() <= ray_height

  Point {
    x: (@east * drop + ray_height / 2).floor_div(ray_height),
    y: (@north * drop + ray_height / 2).floor_div(ray_height),
  }
}

// The sunlight at each minute of a day. It's none if the table doesn't say, or the sun is too low.
pub data Sky { rays: List<Ray?> } where rays.size == minutes_per_day

pub fn SunDay.sky(self) -> Sky {
  var rays = List<Ray?>.filled(minutes_per_day, none)
  for i, reading in @readings {
    here = reading.direction()
    rays[reading.minute] = here.ray()

    next = @readings.get(i + 1) else continue
    gap = next.minute - reading.minute
    if gap > longest_gap { continue }
    there = next.direction()
    for step in 1..gap {
      rays[reading.minute + step] = here.toward(there, F64(step) / F64(gap)).ray()
    }
  }

  Sky { rays }
}

// A vector that points at the sun. Unlike its angles, these change smoothly as it passes north or
// overhead, so they're what is interpolated.
data Direction { east: F64, north: F64, up: F64 }

fn Reading.direction(self) -> Direction {
  (azimuth, elevation) = (@azimuth.to_radians(), @elevation.to_radians())
  Direction {
    east: azimuth.sin() * elevation.cos(),
    north: azimuth.cos() * elevation.cos(),
    up: elevation.sin(),
  }
}

fn Direction.toward(self, other: Direction, share: F64) -> Direction {
  Direction {
    east: @east + (other.east - @east) * share,
    north: @north + (other.north - @north) * share,
    up: @up + (other.up - @up) * share,
  }
}

fn Direction.ray(self) -> Ray? {
  if @east.hypot(@north) >= @up * longest_shadow { return none }
  Ray { east: drift(-@east / @up), north: drift(-@north / @up) }
}

fn drift(slope: F64) -> Drift {
  (slope * F64(ray_height)).round().to_int(-1_000_000, 1_000_000) else panic("a low sun has no ray")
}
