// Runs the built server at its largest sizes: a year of readings, the fullest beach, and one group
// that needs umbrellas over all of it for ten hours. Another group books and cancels during that
// search, and again as a mat is closed for a year of bookings. After each, it kills the server and
// looks again.
import exec
import json { Json }
import tasks
import time
import unix
import web
import ./built {
  Awning, Beach, Booking, Bookings, Closed, Reading, Umbrella, Wanted, book, clock_text,
  enter_beach, enter_sun, hundred_mats, librarian, log_in, start,
}

data Move is Json { time: Text, umbrella: Text }
data Moves is Json { moves: List<Move> }

data Closure is Json {
  things: List<Text>,
  first_date: time.Date,
  last_date: time.Date,
  force: Bool,
}

data Closures is Json { closures: List<Closed> }

fn year_of_sun(first: time.Date) -> List<Reading> {
  var readings = List<Reading>()
  for date in first.through(first.plus_days(365) else panic("the calendar has ended")) {
    for minute in 0..1_440 by 5 {
      readings.push(Reading {
        date,
        time: clock_text(minute),
        azimuth: F64(minute) / 4.0,
        elevation: 70.0 - F64((minute - 720).abs()) / 8.0,
      })
    }
  }

  readings
}

fn fullest_beach() -> Beach {
  awnings = List.filled_by(30, i => Awning {
    name: "A{i}",
    x: i * 300,
    y: 9_000,
    width: 300,
    depth: 300,
    height: 240,
  })

  umbrellas =
    List.filled_by(30, i => Umbrella { name: "U{i}", x: i * 110, y: 0, radius: 500, height: 220 })
  Beach { ..hundred_mats(i => "P{i}"), awnings, umbrellas }
}

// A large search takes seconds, so a small group that comes just after it should be done first.
fn post_large<T: Json + Owned>(api: web.Client, date: time.Date, route: Str, body: Str) -> T {
  small = Wanted { date, start: "17:30", end: "17:40", people: 1 }
  ((reply, large_done), small_done) = tasks.all(
    () => (api.post_json<T>("/{route}", body), Clock.monotonic()),
    () => {
      _ = tasks.sleep(200ms)
      id = book(api, small).id
      _ = api.request("/bookings/{id}", web.Request { method: "DELETE" })
      Clock.monotonic()
    },
  )

  if large_done < small_done { panic("a small group had to wait for a large search") }
  reply
}

// Books a small group every other week, and closes their mat for all 366 dates. The large group on
// the first date needs every mat. Returns what the closure did.
fn close_for_year(api: web.Client, first_date: time.Date, large: Booking) -> Closed {
  last_date = first_date.plus_days(365) else panic("the calendar has ended")
  dates = first_date.through(last_date)
  booked = List.filled_by(27, i => dates[1 + i * 14]).map(date => {
    book(api, Wanted { date, start: "12:00", end: "12:10", people: 1 })
  })

  mat = booked[0].places[0]
  closure = Closure { things: [mat], first_date, last_date, force: true }
  closed = post_large<Closed>(api, first_date, "closures", json.encode(closure))
  if closed.cancelled != [large] {
    panic("the large group wasn't the only one that was stranded")
  }

  if closed.reseated.map(it => it.id) != booked.map(it => it.id) {
    panic("a group wasn't reseated")
  }

  if closed.reseated.any(it => it.places.has(mat)) { panic("a group has the closed mat") }
  closed
}

fn main() {
  var server = start()
  api = log_in(librarian)
  date = time.date(Clock.now() + 48h)
  enter_sun(api, year_of_sun(date))
  enter_beach(api, fullest_beach())
  large = Wanted { date, start: "07:00", end: "17:00", people: 300 }
  booking = post_large<Booking>(api, date, "bookings", json.encode(large))
  if booking.places.size != 100 { panic("the group didn't get every place") }
  moves = api.get_json<Moves>("/days/{date}/moves")
  if moves.moves.is_empty() { panic("no umbrella was reserved") }

  _ = exec.stop(server, :kill, 0s)
  server = start()
  if api.get_json<Booking>("/bookings/{booking.id}") != booking { panic("the booking is lost") }
  if api.get_json<Moves>("/days/{date}/moves") != moves { panic("the moves have changed") }

  closed = close_for_year(api, date, booking)
  _ = exec.stop(server, :kill, 0s)
  server = start()
  if api.get_json<Bookings>("/bookings").bookings != closed.reseated {
    panic("the reseating is lost")
  }

  if api.get_json<Closures>("/closures").closures != [closed] { panic("the report is lost") }

  // On Windows, :term is a kill.
  stopped = exec.stop(server, :term, 10s)
  if stopped is not :exited(0) and Process.system() is not :windows {
    panic("the server didn't stop cleanly")
  }
}
