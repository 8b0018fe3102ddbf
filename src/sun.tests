fn sky_of(readings: [(Minute, Azimuth, Elevation)]) -> Sky {
  SunDay {
    readings: readings.map(((minute, azimuth, elevation)) => Reading {
      minute,
      azimuth,
      elevation,
    }),
  }.sky()
}

// Where the shadow of a canopy 2 m up falls.
fn Sky.shadow_at(self, minute: Minute) -> Point? { @rays[minute].map(ray => ray.offset(200)) }

test "a shadow falls away from the sun, and farther when the sun is low" {
  sky = sky_of([
    (0, 90.0, 45.0),
    (1, 180.0, 45.0),
    (2, 270.0, 30.0),
    (3, 0.0, 60.0),
    (4, 7.0, 90.0),
  ])
  expect sky.shadow_at(0) == Point { x: -200, y: 0 }
  expect sky.shadow_at(1) == Point { x: 0, y: 200 }
  expect sky.shadow_at(2) == Point { x: 346, y: 0 }
  expect sky.shadow_at(3) == Point { x: 0, y: -115 }
  expect sky.shadow_at(4) == Point { x: 0, y: 0 }
}

test "the minutes between readings are filled in, up to an hour apart" {
  sky = sky_of([(600, 180.0, 40.0), (660, 180.0, 50.0), (721, 180.0, 50.0)])
  expect sky.shadow_at(630) == Point { x: 0, y: 200 }
  expect sky.rays[each(599, 661, 720, 722)] is none
  expect sky.rays.count(ray => ray is not none) == 62
}

test "the sun takes the short way past north" {
  expect sky_of([(0, 355.0, 45.0), (10, 5.0, 45.0)]).shadow_at(5) == Point { x: 0, y: -199 }
}

test "a sun at or below the horizon casts no shadow" {
  expect sky_of([(0, 90.0, each(-90.0, -5.0, 0.0, 0.9))]).rays[0] is none
  expect sky_of([(0, 90.0, 1.0)]).rays[0] is not none
}

test "any table gives a sky" (readings: List<Reading>) {
  day = SunDay.from_unsorted(readings) else return
  sky = day.sky()
  for reading in readings {
    if reading.elevation >= 1.0 { expect sky.rays[reading.minute] is not none }
  }
}
