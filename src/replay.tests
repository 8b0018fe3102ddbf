// A plain model of a day at the beach, which uses none of the server's code. It follows the
// volunteers' list, and traces sunlight in floating point from where the sun really is.
import json { Json }
import random

data Thing is Json {
  name: Text,
  x: Int,
  y: Int,
  height: Int,
  kind: Text? = none,
  width: Int? = none,
  depth: Int? = none,
  radius: Int? = none,
  seats: Int? = none,
}

pub data Layout is Json {
  width: Int,
  depth: Int,
  places: List<Thing>,
  awnings: List<Thing>,
  umbrellas: List<Thing>,
}

// Rows of mats and tables with gaps, under two awnings that touch and a third that's higher.
pub fn random_layout(edit rng: random.Rng) -> Layout {
  var places = List<Thing>()
  for i in 0..24 {
    if rng.below(4) == 0 { continue }
    is_table = rng.below(3) == 0
    places.push(Thing {
      name: "P{i}",
      kind: if is_table { "table" } else { "mat" },
      x: 500 + i % 6 * 220,
      y: 500 + i / 6 * 130,
      width: 150 + rng.below(50),
      depth: 70 + rng.below(30),
      height: if is_table { 75 } else { 0 },
      seats: 2 + rng.below(4),
    })
  }

  (x, y) = (300 + rng.below(300), 300 + rng.below(200))
  awnings: List<Thing> = [
    Thing { name: "West", x, y, width: 300, depth: 350, height: 240 },
    Thing { name: "East", x: x + 300, y, width: 300, depth: 350, height: 240 },
    Thing { name: "High", x: 1_200 + rng.below(500), y: 700, width: 300, depth: 300, height: 320 },
  ]
  umbrellas = List.filled_by(6, i => Thing {
    name: "U{i}",
    x: 300 + i * 350,
    y: 300 + rng.below(200),
    radius: 110 + rng.below(80),
    height: 190 + rng.below(60),
  })

  Layout { width: 2_500, depth: 1_500, places, awnings, umbrellas }
}

// A unit vector toward the sun at Varna on July 1, as (east, north, up). Noon is at 13:12.
fn sun_at(minute: Int) -> (F64, F64, F64) {
  (latitude, tilt) = (F64(43.2).to_radians(), F64(23.1).to_radians())
  hour_angle = (F64(minute - 792) / 4.0).to_radians()
  (
    -tilt.cos() * hour_angle.sin(),
    tilt.sin() * latitude.cos() - tilt.cos() * hour_angle.cos() * latitude.sin(),
    tilt.sin() * latitude.sin() + tilt.cos() * hour_angle.cos() * latitude.cos(),
  )
}

pub fn clock_text(minute: Int) -> Text { "{(minute / 60).zero_pad(2)}:{(minute % 60).zero_pad(2)}" }

data SunRow is Json { date: Text, time: Text, azimuth: F64, elevation: F64 }

// A reading every ten minutes from 06:00 to 21:00.
pub fn real_sun_table() -> Text {
  rows = List.filled_by(91, i => {
    (east, north, up) = sun_at(360 + i * 10)
    azimuth = (-east).atan2(-north).to_degrees() + 180.0
    SunRow {
      date: "2028-07-01",
      time: clock_text(360 + i * 10),
      azimuth,
      elevation: up.asin().to_degrees(),
    }
  })

  json.object().put("readings", rows).finish()
}

data Position is Json { x: Int, y: Int }
data Move is Json { time: Text, umbrella: Text, action: Text, to: Position }
data Moves is Json { moves: List<Move> }
data Gathering is Json { start: Text, end: Text, people: Int, places: List<Text> }
data Gatherings is Json { bookings: List<Gathering> }

// The server rounds each shadow to a centimetre, and interpolates the sun.
const slack = 1.5

fn is_beneath(canopy: Thing, x: F64, y: F64, level: Int, minute: Int) -> Bool {
  (east, north, up) = sun_at(minute)
  rise = F64(canopy.height - level) / up
  (across, along) = (x + east * rise - F64(canopy.x), y + north * rise - F64(canopy.y))
  match (canopy.radius, canopy.width, canopy.depth) {
    (some(radius), _, _) => across.hypot(along) <= F64(radius) + slack
    (_, some(width), some(depth)) =>
      -slack <= across <= F64(width) + slack and -slack <= along <= F64(depth) + slack
    else => panic("a canopy is round or square")
  }
}

fn expect_shaded(place: Thing, canopies: [Thing], minute: Int) {
  (some(width), some(depth)) = (place.width, place.depth) else panic("a place has a size")
  for i in 0..=4 {
    for j in 0..=4 {
      (x, y) = (F64(place.x) + F64(width * i) / 4.0, F64(place.y) + F64(depth * j) / 4.0)
      expect canopies.any(canopy => is_beneath(canopy, x, y, place.height, minute))
    }
  }
}

// Takes the replies that list the day's bookings and moves.
pub fn expect_good_day(layout: Layout, bookings_reply: Str, moves_reply: Str) {
  gatherings = json.decode<Gatherings>(bookings_reply).bookings
  moves = json.decode<Moves>(moves_reply).moves
  expect moves.map(move => move.time).is_sorted()

  var open = List<Thing>()
  for minute in 360..1_260 {
    now = clock_text(minute)
    for move in moves.filter(it => it.time == now) {
      umbrella =
        layout.umbrellas.first_where(it => it.name == move.umbrella) else panic("no umbrella")
      open.retain(it => it.name != move.umbrella)
      if move.action == "put_up" { open.push(Thing { ..umbrella, x: move.to.x, y: move.to.y }) }
    }

    for i, one in open {
      expect open[..i].all(other => F64(one.x - other.x).hypot(F64(one.y - other.y)) >= 100.0)
    }

    var in_use = Set<Text>()
    canopies = layout.awnings + open
    for gathering in gatherings.filter(it => it.start <= now < it.end) {
      places = layout.places.filter(it => gathering.places.has(it.name))
      expect places.filter_map(it => it.seats).sum() >= gathering.people
      for place in places {
        expect not in_use.has(place.name)
        in_use.add(place.name)
        expect_shaded(place, canopies, minute)
        expect_shaded(place, canopies, minute + 1)
      }
    }
  }

  expect open.is_empty()
}
