// Searches on the fullest beaches, which have to finish within their requests' limits.
import time
import server/scenarios { Reply, TestClient }
import ../beach { Awning, Beach }
import ../main { with_server }
import ../samples
import ./set_ups { enter_beach, enter_sun, steady_sun, three_mats }
import ./steps { ask, book, close, july_1, log_in, outcome }

with scenarios

// The 115 dates from 1 June 2028.
fn season() -> List<Text> {
  first = time.Date { year: 2028, month: 6, day: 1 }
  first.through(time.Date { ..first, month: 9, day: 23 }).map(date => "{date}")
}

// Closes a mat for the season, and expects each of its bookings to move to the other and no more.
fn expect_season_moves(librarian: TestClient, booked: [Reply], from: Str, to: Str) {
  expect booked.all(
    it => it.json_at("places") == "[\"{from}\"]" and it.json_at("umbrellas") == "[]"
  )
  closed = close(librarian, [from], "2028-06-01", "2028-09-23")
  expect closed.status() == 201
  expect closed.json_at("reseated")
    == "[{booked.map(it => it.body.replace("[\"{from}\"]", "[\"{to}\"]")).join(",")}]"
}

test "under a large awning, umbrellas don't hold up a closure that needs none" {
  with_server(() => {
    librarian = log_in("librarian")
    var layout = samples.large_beach(100, 40)
    layout.awnings.push(Awning {
      name: "Big",
      x: 4_700,
      y: 4_700,
      width: 2_800,
      depth: 1_900,
      height: 400,
    })

    enter_beach(librarian, layout)
    enter_sun(librarian, season(), [(18, 275.9, 28.4), (19, 285.4, 17.6)])
    booked = season().map(date => book(librarian, "18:00", "19:00", 3, date))

    layout.umbrellas = samples.thirty_umbrellas(300)
    enter_beach(librarian, layout)
    expect ask(librarian, "18:00", "19:00", 3).json_at("places") == `["P6"]`
    expect_season_moves(librarian, booked, "P5", "P6")
  })
}

test "far-off mats that touch don't hold up a closure that needs no umbrella" {
  with_server(() => {
    librarian = log_in("librarian")
    var layout = samples.large_beach(98, 0)
    layout.places = three_mats().places[..2] + layout.places
    layout.awnings = three_mats().awnings
    layout.umbrellas = samples.thirty_umbrellas(200)
    enter_beach(librarian, layout)
    enter_sun(librarian, season(), steady_sun)
    booked = season().flat_map(date => {
      [10, 12, 14].map(hour => book(librarian, "{hour}:00", "{hour + 1}:00", 3, date))
    })

    expect_season_moves(librarian, booked, "A", "B")
  })
}

test "where mats touch, a large group is seated or refused in time" {
  with_server(() => {
    librarian = log_in("librarian")
    layout = Beach { ..samples.large_beach(100, 0), umbrellas: samples.thirty_umbrellas(500) }
    enter_beach(librarian, layout)
    enter_sun(librarian, [july_1], [(10, 101.6, 45.8), (11, 115.9, 56.2)])

    offered = ask(librarian, "10:00", "11:00", 100)
    expect offered.int_at("places.size") == 34 and offered.int_at("umbrellas.size") == 3
    expect outcome(ask(librarian, "10:00", "11:00", 300)) == "409 no_shade"
    expect outcome(book(librarian, "10:00", "11:00", 300)) == "409 no_shade"
  })
}
