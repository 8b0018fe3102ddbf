// The beaches and the sun's tables that the scenes begin with.
import json
import server/scenarios { Reply, TestClient }
import ../beach { Awning, Beach, Place, Umbrella }
import ../main { with_server }
import ../replay { clock_text }
import ../samples { small_beach }
import ./steps { book, july_1, july_2, july_3, log_in, sign_up, skip_to }

pub fn enter_beach(librarian: TestClient, layout: Beach) {
  expect librarian.put("/beach", json.encode(layout)).status() == 204
}

// The sun is due south at 60 degrees from 09:00 to 17:00.
pub const steady_sun = List.filled_by(9, i => (9 + i, 180.0, 60.0))

// Each date gets these readings, which are an hour, an azimuth and an elevation.
pub fn enter_sun(librarian: TestClient, dates: [Text], readings: [(Int, F64, F64)]) {
  rows = dates.flat_map(date => readings.map(((hour, azimuth, elevation)) => {
    at = json.object().put("date", date).put("time", clock_text(hour * 60))
    at.put("azimuth", azimuth).put("elevation", elevation).finish()
  }))

  expect librarian.put("/sun", `{"readings":[` + rows.join(",") + "]}").status() == 204
}

// The sun stays at 45 degrees, so a shadow falls as far away as its canopy is high. It's due south
// at 13:00, and moves 15 degrees an hour.
pub const sun_table = `
  {"readings":[
  {"date":"2028-07-01","time":"13:00","azimuth":180,"elevation":45},
  {"date":"2028-07-01","time":"12:00","azimuth":165,"elevation":45},
  {"date":"2028-07-01","time":"14:00","azimuth":195,"elevation":45},
  {"date":"2028-07-01","time":"15:00","azimuth":210,"elevation":45}]}
  `

// Enters the small beach and the sun's table, and returns the librarian.
pub fn open_small_beach() -> TestClient {
  librarian = log_in("librarian")
  enter_beach(librarian, small_beach())
  expect librarian.put("/sun", sun_table).status() == 204
  librarian
}

// It's noon on a day that has a beach and a sun, so that gatherings can be booked and can begin.
// The awning shades 26 mats, for the tests that book many at once.
pub fn with_long_awning(scene: fn()) {
  with_server(() => {
    skip_to("12:00")
    librarian = open_small_beach()
    var larger = small_beach()
    larger.awnings[0].depth = 1_800
    for i in 0..24 {
      larger.places.push(samples.mat("M{i}", 220 + i % 2 * 200, 550 + i / 2 * 100))
    }

    enter_beach(librarian, larger)
    scene()
  })
}

// Enters a beach whose only mat is shaded from 09:00 to 17:00 on the first six days of July 2028,
// and returns the librarian.
pub fn open_one_mat() -> TestClient {
  librarian = log_in("librarian")
  one_mat = Beach {
    width: 3_000,
    depth: 2_000,
    places: [samples.mat("Mat", 1_400, 950)],
    awnings: [Awning { name: "Big", x: 500, y: 200, width: 2_000, depth: 1_600, height: 240 }],
    umbrellas: [],
  }

  enter_beach(librarian, one_mat)
  enter_sun(librarian, List.filled_by(6, i => "2028-07-0{1 + i}"), steady_sun)
  librarian
}

// A and B are in the awning's shade, and C needs an umbrella. None adjoins another.
pub fn three_mats() -> Beach {
  Beach {
    width: 3_000,
    depth: 2_000,
    places: [
      samples.mat("A", 700, 950),
      Place { ..samples.mat("B", 1_100, 950), seats: 4 },
      Place { ..samples.mat("C", 2_200, 950), seats: 5 },
    ],
    awnings: [Awning { name: "Big", x: 500, y: 200, width: 1_000, depth: 1_600, height: 240 }],
    umbrellas: [
      Umbrella { name: "Red", x: 100, y: 100, radius: 150, height: 220 },
      Umbrella { name: "Blue", x: 300, y: 100, radius: 140, height: 220 },
    ],
  }
}

// Enters `three_mats` and the sun for 1 to 3 July 2028, and returns the librarian.
pub fn open_three_mats() -> TestClient {
  librarian = log_in("librarian")
  enter_beach(librarian, three_mats())
  enter_sun(librarian, [july_1, july_2, july_3], steady_sun)
  librarian
}

// Ann has C and Red from 10:00 to 12:00, and the clock shows `now`. Returns the librarian, and her
// booking.
pub fn open_with_red_booked(now: Str) -> (TestClient, Reply) {
  skip_to("09:00")
  librarian = open_three_mats()
  booked = book(sign_up("Ann"), "10:00", "12:00", 5)
  expect booked.json_at("places") == `["C"]` and booked.text_at("umbrellas.0.umbrella") == "Red"
  skip_to(now)
  (librarian, booked)
}
