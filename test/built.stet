// What the scripts share: starting the built server, signing in to it, and the shapes of its API.
import exec
import json { Json }
import settings
import time
import web

pub data Login is Json { name: Text, password: Text }
data Session is Json { token: Text }
pub data Reading is Json { date: time.Date, time: Text, azimuth: F64, elevation: F64 }

pub data Place is Json {
  name: Text,
  kind: Text,
  x: Int,
  y: Int,
  width: Int,
  depth: Int,
  seats: Int,
}

pub data Awning is Json { name: Text, x: Int, y: Int, width: Int, depth: Int, height: Int }
pub data Umbrella is Json { name: Text, x: Int, y: Int, radius: Int, height: Int }

pub data Beach is Json {
  width: Int,
  depth: Int,
  places: List<Place>,
  awnings: List<Awning>,
  umbrellas: List<Umbrella>,
}

pub data Wanted is Json { date: time.Date, start: Text, end: Text, people: Int, title: Text = "" }
pub data Booking is Json { id: Text, places: List<Text> }
pub data Bookings is Json { bookings: List<Booking> }
pub data Closed is Json { id: Text, reseated: List<Booking>, cancelled: List<Booking> }

pub fn clock_text(minute: Int) -> Text { "{(minute / 60).zero_pad(2)}:{(minute % 60).zero_pad(2)}" }

// It's 100 m square, and has no shade yet. Its mats are 40 cm apart, ten to a row from
// (5000, 5000).
pub fn hundred_mats(name_of: fn(Int) -> Text) -> Beach {
  places = List.filled_by(100, i => {
    (x, y) = (5_000 + i % 10 * 220, 5_000 + i / 10 * 130)
    Place { name: name_of(i), kind: "mat", x, y, width: 180, depth: 90, seats: 3 }
  })

  Beach { width: 10_000, depth: 10_000, places, awnings: [], umbrellas: [] }
}

pub const librarian = Login { name: "librarian", password: "a long password" }

pub fn start() -> exec.Child {
  program = settings.program("PROGRAM") else panic("PROGRAM isn't set")
  options = exec.Start {
    output: :pipe,
    error: :inherit,
    overrides: exec.any_environment(),
    env: [
      exec.Variable { name: "LIBRARIAN_NAME", value: librarian.name },
      exec.Variable { name: "LIBRARIAN_PASSWORD", value: librarian.password },
    ],
  }

  :started(server) = exec.start(program, options) else panic("the server didn't start")
  if Exec.stream(server, :output)?.next() is none { panic("the server didn't start") }
  server
}

pub fn log_in(who: Login) -> web.Client {
  url = settings.url("URL") else panic("URL isn't set")
  var api = web.Client { site: web.site(url), timeout: 60s }
  token = api.post_json<Session>("/login", json.encode(who)).token
  api.auth = web.bearer_from_secret(copy token, url)
  api
}

pub fn enter_beach(api: web.Client, beach: Beach) {
  _ = api.request("/beach", web.Request { method: "PUT", body: :json(json.encode(beach)) })
}

pub fn enter_sun(api: web.Client, readings: List<Reading>) {
  body = json.object().put("readings", readings).finish()
  _ = api.request("/sun", web.Request { method: "PUT", body: :json(body) })
}

pub fn book(api: web.Client, wanted: Wanted) -> Booking {
  api.post_json<Booking>("/bookings", json.encode(wanted))
}
