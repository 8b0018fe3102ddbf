// Things that several modules' tests build on.
import time
import ./beach { Awning, Beach, Coordinate, Name, Place, Umbrella }
import ./clock { Minute, Period, minutes_per_day }
import ./closure { Closure }
import ./plan { Plan }
import ./schedule { Booking }
import ./state { State }
import ./sun { Ray, Sky }

pub const july_1 = time.Date { year: 2028, month: 7, day: 1 }
pub const june_30 = time.Date { ..july_1, month: 6, day: 30 }
pub const july_2 = time.Date { ..july_1, day: 2 }

// It's 180 by 90 cm, and seats three.
pub fn mat(name: Str, x: Coordinate, y: Coordinate) -> Place {
  Place { name, kind: :mat, x, y, width: 180, depth: 90, seats: 3 }
}

// It's 6 by 4 m, and 2 m up.
pub fn awning(name: Str, x: Coordinate, y: Coordinate) -> Awning {
  Awning { name, x, y, width: 600, depth: 400, height: 200 }
}

// It's 2.8 m across, and 2 m up.
pub fn umbrella(name: Str, x: Coordinate, y: Coordinate) -> Umbrella {
  Umbrella { name, x, y, radius: 140, height: 200 }
}

// While the sun is near due south at 45 degrees, the awning shades A1 and A2. B1 is in the open.
pub fn small_beach() -> Beach {
  Beach {
    width: 3_000,
    depth: 2_000,
    places: [mat("A1", 220, 450), mat("A2", 420, 450), mat("B1", 1_500, 450)],
    awnings: [awning("Big", 100, 100)],
    umbrellas: [umbrella("Red", 2_900, 100)],
  }
}

// It's 100 m square, and has a block of mats that are `gap` apart, ten to a row from (5000, 5000).
pub fn large_beach(mats: Size, gap: Size) -> Beach {
  places = List.filled_by(mats, i => {
    mat("P{i}", 5_000 + i % 10 * (180 + gap), 5_000 + i / 10 * (90 + gap))
  })

  Beach { width: 10_000, depth: 10_000, places, awnings: [], umbrellas: [] }
}

pub fn thirty_umbrellas(radius: Int) -> List<Umbrella> {
  List.filled_by(30, i => Umbrella { name: "U{i}", x: i * 110, y: 0, radius, height: 220 })
}

// The sun stays due south at 45 degrees, so a canopy 2 m up shades the sand 2 m north of it.
pub fn steady_sky() -> Sky {
  Sky { rays: List.filled(minutes_per_day, some(Ray { east: 0, north: 10_000 })) }
}

pub fn between(start: Minute, end: Minute) -> Period { Period { start, end } }

// It's for 1 July alone.
pub fn closing(take things: List<Name>, hours: Period? = none) -> Closure {
  Closure { things, first_date: july_1, last_date: july_1, hours }
}

// Puts a booking straight into the state, with no search and none of `State.rules`. It mustn't
// clash with another.
pub fn add_booking(
  edit state: State,
  id: Str,
  organizer: Str,
  plan: Plan,
  date: time.Date = july_1,
) {
  var schedule = state.schedule(date)
  expect schedule.add(Booking { id, organizer, title: "for {id}", plan })
  state.schedules.put(date, schedule)
}
