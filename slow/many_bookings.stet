// Gives the librarian 13,500 and then 27,000 bookings of 100 mats each, which are more than a
// request's memory could hold. It takes a few minutes, so run it by hand:
//
//     stet build
//     DATA=$(mktemp -d) PROGRAM=tmp/main URL=http://127.0.0.1:8080 stet run slow/many_bookings.stet
import exec
import json { Json }
import tasks
import time
import web
import ../test/built {
  Awning, Beach, Booking, Bookings, Closed, Login, Reading, Wanted, book, clock_text, enter_beach,
  enter_sun, hundred_mats, librarian, log_in, start,
}

fn mat_name(i: Int) -> Text { "Постелка под голямата тента, номер {i.zero_pad(3)}" }

fn shaded_beach() -> Beach {
  big = Awning { name: "Big", x: 4_000, y: 4_000, width: 4_000, depth: 4_000, height: 240 }
  Beach { ..hundred_mats(mat_name), awnings: [big] }
}

fn sun(dates: [time.Date], elevation: F64) -> List<Reading> {
  dates.flat_map(date => {
    List.filled_by(9, i => Reading {
      date,
      time: clock_text(540 + i * 60),
      azimuth: 180.0,
      elevation,
    })
  })
}

// Books 45 minutes back to back on each date, and returns each date's bookings.
fn book_minutes(api: web.Client, dates: [time.Date], first: Int) -> List<List<Booking>> {
  tasks.map(dates, max_tasks: 4, date => List.filled_by(45, i => {
    (from, to) = (clock_text(first + i), clock_text(first + i + 1))
    book(api, Wanted { date, start: from, end: to, people: 300, title: "Час на приказките" })
  }))
}

fn expect_list(api: web.Client, by_date: [List<Booking>]) {
  reply = api.request("/bookings", web.Request { max_body: 1 << 30 })
  if json.decode<Bookings>(reply.body).bookings != by_date.flat_map(day => day) {
    panic("the list isn't whole, or isn't in order")
  }
}

// Each other route that reads the bookings has to succeed too.
fn try_other_routes(api: web.Client, organizer: web.Client, dates: [time.Date]) {
  (first, last) = (dates[0], dates[dates.size - 1])
  wanted = Wanted { date: first, start: "16:00", end: "17:00", people: 1 }
  for client in [api, organizer] {
    _ = client.get("/offer?date={first}&start=16:00&end=17:00&people=1")
    id = book(client, wanted).id
    _ = client.get("/bookings/{id}")
    _ = client.request("/bookings/{id}", web.Request { method: "DELETE" })
  }

  own = book(organizer, wanted)
  closure = json.object().put("things", [mat_name(0)]).put("start", "16:00").put("end", "17:00")
  body = closure.put("first_date", first).put("last_date", last).finish()
  closed = api.post_json<Closed>("/closures", body)
  if closed.reseated.map(it => it.id) != [own.id] { panic("the organizer wasn't reseated") }
  _ = api.get("/closures")
  _ = api.request("/closures/{closed.id}", web.Request { method: "DELETE" })
  expect_list(organizer, [closed.reseated])

  _ = api.get("/days/{first}/bookings")
  _ = api.get("/days/{first}/moves")
  enter_beach(api, Beach { ..shaded_beach(), width: 10_001 })
  enter_sun(api, sun(dates, 61.0))
}

fn main() {
  server = start()
  api = log_in(librarian)
  ann = Login { name: "ann", password: "another password" }
  _ = api.post("/join", :json(json.encode(ann)))
  organizer = log_in(ann)

  first = time.date(Clock.now() + 48h)
  dates = first.through(first.plus_days(299) else panic("the calendar has ended"))
  enter_beach(api, shaded_beach())
  enter_sun(api, sun(dates, 60.0))

  early = book_minutes(api, dates, 600)
  expect_list(api, early)
  expect_list(organizer, [])

  late = book_minutes(api, dates, 645)
  small = Wanted { date: first, start: "15:00", end: "16:00", people: 1 }
  var all = List.filled_by(dates.size, i => early[i] + late[i])
  all[0].push(book(api, small))
  expect_list(api, all)
  try_other_routes(api, organizer, dates)

  _ = exec.stop(server, :term, 10s)
}
