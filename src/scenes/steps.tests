// What the scenes do: sign in, move the clock, send requests and read the replies. Every date is
// 1 July 2028 unless it's given.
import json
import time
import server/scenarios { Reply, TestClient, anonymous, as_user, move_clock }
import ../replay { clock_text }

pub const july_1 = "2028-07-01"
pub const july_2 = "2028-07-02"
pub const july_3 = "2028-07-03"

// Moves the clock to that time on a summer's day in Bulgaria. Sessions from March have ended by
// then. It aims a second into the minute, since `move_clock` can fall a fraction of a millisecond
// short.
pub fn skip_to(local_time: Str, date: Str = july_1) {
  moment = time.parse("{date}T{local_time}:01+03:00") else panic("that's a time")
  move_clock(moment - Clock.now())
}

pub fn sign_up(name: Str) -> TestClient {
  as_user(name).with_login(anonymous().post("/join", "name={name}&password={name}+password", :form))
}

pub fn log_in(name: Str) -> TestClient {
  as_user(name)
    .with_login(anonymous().post("/login", "name={name}&password={name}+password", :form))
}

pub fn ask(client: TestClient, start: Str, end: Str, people: Int = 1, date: Str = july_1) -> Reply {
  client.get("/offer?date={date}&start={start}&end={end}&people={people}")
}

pub fn book(
  client: TestClient,
  start: Str,
  end: Str,
  people: Int = 1,
  date: Str = july_1,
  title: Str? = none,
) -> Reply {
  var body =
    json.object().put("date", date).put("start", start).put("end", end).put("people", people)
  if title is some(text) { body = body.put("title", text) }
  client.post("/bookings", body.finish())
}

// Asks for `count` gatherings of one minute, back to back from `first`.
pub fn book_minutes(client: TestClient, date: Str, first: Int, count: Int) -> List<Reply> {
  List.filled_by(count, i => {
    book(client, clock_text(first + i), clock_text(first + i + 1), date: date)
  })
}

pub fn fill_minutes(client: TestClient, date: Str, first: Int, count: Int) {
  for reply in book_minutes(client, date, first, count) { expect reply.status() == 201 }
}

pub fn closure_body(
  things: List<Text>,
  first: Str = july_1,
  last: Str? = none,
  hours: (Str, Str)? = none,
) -> json.Writer {
  body =
    json.object().put("things", things).put("first_date", first).put("last_date", last else first)
  if hours is some((start, end)) { body.put("start", start).put("end", end) } else { body }
}

pub fn close(
  client: TestClient,
  things: List<Text>,
  first: Str = july_1,
  last: Str? = none,
  hours: (Str, Str)? = none,
  force: Bool = false,
  reason: Str? = none,
) -> Reply {
  var body = closure_body(things, first, last, hours)
  if force { body = body.put("force", true) }
  if reason is some(text) { body = body.put("reason", text) }
  client.post("/closures", body.finish())
}

// A reply's status, and its error if it has one, as "409 day_full".
pub fn outcome(reply: Reply) -> Text {
  if reply.status() < 400 {
    "{reply.status()}"
  } else {
    "{reply.status()} {reply.text_at("error")}"
  }
}

// One field of each item in one of a reply's lists.
pub fn each_at(reply: Reply, list: Str, field: Str) -> List<Text> {
  List.filled_by(reply.int_at("{list}.size"), i => reply.text_at("{list}.{i}.{field}"))
}

// Each booking in one of a reply's lists, as "Ann C Red".
pub fn seating(reply: Reply, list: Str) -> List<Text> {
  List.filled_by(reply.int_at("{list}.size"), i => {
    at = "{list}.{i}"
    umbrellas = each_at(reply, "{at}.umbrellas", "umbrella")
    ([reply.text_at("{at}.organizer"), reply.text_at("{at}.places.0")] + umbrellas).join(" ")
  })
}

// Each of the day's moves, as "11:55 put_up Red".
pub fn moves_for(client: TestClient, date: Str = july_1) -> List<Text> {
  list = client.get("/days/{date}/moves")
  List.filled_by(list.int_at("moves.size"), i => {
    ["time", "action", "umbrella"].map(field => list.text_at("moves.{i}.{field}")).join(" ")
  })
}

// Each closure that's listed for this client, as it's written.
pub fn closures_for(client: TestClient) -> List<Text> {
  list = client.get("/closures")
  List.filled_by(list.int_at("closures.size"), i => list.json_at("closures.{i}"))
}

pub const no_bookings = `"reseated":[],"ended":[],"cancelled":[]`
