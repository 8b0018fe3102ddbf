// Starts the built server for a script, and signs in to it.
import exec
import json { Json }
import settings
import time
import web

pub data Login is Json { name: Text, password: Text }
data Session is Json { token: Text }
pub data Reading is Json { date: time.Date, time: Text, azimuth: F64, elevation: F64 }

pub data Place is Json {
  name: Text,
  kind: Text,
  x: Int,
  y: Int,
  width: Int,
  depth: Int,
  seats: Int,
}

pub data Awning is Json { name: Text, x: Int, y: Int, width: Int, depth: Int, height: Int }

pub const librarian = Login { name: "librarian", password: "a long password" }

pub fn start() -> exec.Child {
  program = settings.program("PROGRAM") else panic("PROGRAM isn't set")
  options = exec.Start {
    output: :pipe,
    error: :inherit,
    overrides: exec.any_environment(),
    env: [
      exec.Variable { name: "LIBRARIAN_NAME", value: librarian.name },
      exec.Variable { name: "LIBRARIAN_PASSWORD", value: librarian.password },
    ],
  }

  :started(server) = exec.start(program, options) else panic("the server didn't start")
  if Exec.stream(server, :output)?.next() is none { panic("the server didn't start") }
  server
}

pub fn log_in(who: Login) -> web.Client {
  url = settings.url("URL") else panic("URL isn't set")
  var api = web.Client { site: web.site(url), timeout: 60s }
  token = api.post_json<Session>("/login", json.encode(who)).token
  api.auth = web.bearer_from_secret(copy token, url)
  api
}
