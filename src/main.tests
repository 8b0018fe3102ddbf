// These tests run the real server on a simulated network, disk and clock, which starts on
// 2027-03-01 just after 11:00 in Bulgaria.
import tasks
import time
import server/scenarios { Reply, TestClient, anonymous, kill, move_clock, power_loss, start }
import ./beach { Awning, Beach }
import ./replay { clock_text }
import ./samples
import ./scenes/set_ups {
  enter_beach, enter_sun, open_three_mats, open_with_red_booked, steady_sun, three_mats,
}
import ./scenes/steps {
  ask, book, book_minutes, close, closure_body, closures_for, each_at, fill_minutes, july_1, july_2,
  july_3, log_in, moves_for, no_bookings, outcome, seating, sign_up, skip_to,
}

pub fn with_server(scene: fn()) { with_server_on([], "librarian", scene) }

// The disk starts with these files, and `librarian` is the name of an account that the server adds.
pub fn with_server_on(files: [(Str, [u8])], librarian: Str, scene: fn()) {
  (name, password) = ("LIBRARIAN_NAME={librarian}", "LIBRARIAN_PASSWORD={librarian} password")
  scenarios.run(main, settings: [name, password], files: files, scene)
}

// A scene can't check a password that was hashed outside it, so this adds a second librarian, who's
// named deputy.
fn with_older_data(files: [(Str, [u8])], scene: fn()) { with_server_on(files, "deputy", scene) }

// The store's files from before organizers had limits on a date. On the beach of `open_one_mat`,
// Ann, Bo, Cy and Di each have 50 one-minute bookings on July 1, in turn from 10:00 to 13:20.
const before_limits = embed "../test/before_limits/"

test "bookings that were saved beyond the limits stay, with their names, and count" with scenarios {
  with_older_data(before_limits, () => {
    skip_to("09:00")
    (librarian, newcomer) = (log_in("deputy"), sign_up("Nia"))
    day = librarian.get("/days/{july_1}/bookings")
    expect day.int_at("bookings.size") == 200
    for i in 0..200 {
      expect day.text_at("bookings.{i}.organizer") == ["Ann", "Bo", "Cy", "Di"][i / 50]
    }

    expect outcome(book(librarian, "15:00", "16:00")) == "409 day_full"
    expect librarian.delete("/bookings/{day.text_at("bookings.199.id")}").status() == 204
    expect outcome(book(newcomer, "15:00", "16:00")) == "409 day_full"
    expect book(librarian, "15:00", "16:00").status() == 201

    skip_to("09:58")
    expect librarian.post("/bookings/{day.text_at("bookings.0.id")}/end", "").text_at("organizer")
      == "Ann"
  })
}

test "nothing is offered while it's closed, and an umbrella's set-up counts" with scenarios {
  with_server(() => {
    (librarian, ann) = (open_three_mats(), sign_up("Ann"))
    expect close(librarian, ["Red", "Blue"], july_1, july_2, ("12:00", "14:00")).status() == 201
    for date in [july_1, july_2] {
      expect outcome(ask(ann, "11:00", "12:00", 5, date)) == "200"
      expect outcome(ask(ann, "14:05", "15:00", 5, date)) == "200"
      expect outcome(ask(ann, "11:00", "12:01", 5, date)) == "409 no_shade"
      expect outcome(ask(ann, "14:04", "15:00", 5, date)) == "409 no_shade"
      expect outcome(book(ann, "14:04", "15:00", 5, date)) == "409 no_shade"
      expect ask(ann, "12:30", "13:30", 3, date).json_at("places") == `["A"]`
    }

    expect outcome(ask(ann, "12:30", "13:30", 5, july_3)) == "200"
  })
}

test "only the librarian closes things or lifts a closure, and it has to make sense"
    with scenarios {
  with_server(() => {
    (librarian, ann) = (open_three_mats(), sign_up("Ann"))
    expect close(ann, ["A"]).status() == 403
    expect outcome(close(librarian, [])) == "400 bad_things"
    expect outcome(close(librarian, ["Big"])) == "400 bad_things"
    expect close(librarian, ["A", "Z"]).body
      == `{"error":"bad_things","message":"the beach has no mat, table or umbrella named Z"}`
    expect outcome(close(librarian, ["A"], july_2, july_1)) == "400 bad_dates"
    expect outcome(close(librarian, ["A"], july_1, "2029-07-02")) == "400 bad_dates"
    expect outcome(close(librarian, ["A"], hours: ("12:00", "12:00"))) == "400 bad_times"
    expect close(librarian, ["A"], reason: "я".repeat(201)).status() == 400
    for only_time in ["start", "end"] {
      body = closure_body(["A"]).put(only_time, "12:00")
      expect librarian.post("/closures", body.finish()).status() == 400
    }

    expect outcome(close(librarian, ["A"], "2020-07-01")) == "409 too_late"
    expect ann.get("/closures").body == `{"closures":[]}`

    year = close(librarian, ["A"], july_1, "2029-07-01")
    expect year.status() == 201
    expect ann.delete("/closures/{year.text_at("id")}").status() == 403
  })
}

test "members see each closure through its last date, oldest first" with scenarios {
  with_server(() => {
    skip_to("09:00")
    (librarian, ann) = (open_three_mats(), sign_up("Ann"))
    fields = `"things":["B","A"],"first_date":"2028-07-02","last_date":"2028-07-03","reason":"wet"`
    wet = close(librarian, ["B", "A", "B"], july_2, july_3, reason: "wet").text_at("id")
    noon = close(librarian, ["Red"], hours: ("11:00", "12:00")).text_at("id")
    today = close(librarian, ["Red"]).text_at("id")
    expect anonymous().get("/closures").status() == 401

    skip_to("11:59")
    list = ann.get("/closures")
    expect each_at(list, "closures", "id") == [wet, noon, today]
    expect list.json_at("closures.0") == "\{\"id\":\"{wet}\",{fields},{no_bookings}}"
    expect list.text_at("closures.1.start") == "11:00" and list.text_at("closures.1.end") == "12:00"

    skip_to("12:00")
    expect outcome(close(librarian, ["Red"], hours: ("11:00", "12:00"))) == "409 too_late"
    skip_to("23:59")
    expect each_at(ann.get("/closures"), "closures", "id") == [wet, noon, today]
    skip_to("00:00", july_2)
    expect librarian.delete("/closures/{noon}").status() == 404
    expect each_at(ann.get("/closures"), "closures", "id") == [wet]

    expect librarian.delete("/closures/{wet}").status() == 204
    expect ann.get("/closures").body == `{"closures":[]}`
  })
}

test "there can be 200 closures that aren't over, even if more arrive at once" with scenarios {
  with_server(() => {
    skip_to("09:00")
    librarian = open_three_mats()
    expect close(librarian, ["A"], hours: ("09:00", "10:00")).status() == 201
    for _ in 1..199 { expect close(librarian, ["A"]).status() == 201 }

    expect tasks.map_index(3, _ => outcome(close(librarian, ["B"]))).sorted()
      == ["201", "409 too_many_closures", "409 too_many_closures"]
    skip_to("10:00")
    expect outcome(close(librarian, ["B"])) == "201"
    expect outcome(close(librarian, ["B"])) == "409 too_many_closures"
  })
}

test "a closure that would strand a booking is refused, unless it's forced" with scenarios {
  with_server(() => {
    (librarian, ann) = (open_three_mats(), sign_up("Ann"))
    booked = book(ann, "10:00", "11:00", 5)
    refused = close(librarian, ["C"])
    expect outcome(refused) == "409 cannot_reseat"
    expect refused.json_at("bookings") == "[{booked.body}]"
    expect ann.get("/closures").body == `{"closures":[]}`
    expect close(librarian, ["C"], hours: ("09:00", "10:00")).status() == 201

    forced = close(librarian, ["C"], force: true)
    id = forced.text_at("id")
    expect forced.status() == 201
    expect forced.body
      == `{"id":"`
        + id
        + `","things":["C"],"first_date":"2028-07-01","last_date":"2028-07-01",`
        + `"reseated":[],"ended":[],"cancelled":[`
        + booked.body
        + "]}"
    expect ann.get("/bookings/{booked.text_at("id")}").status() == 404
    expect moves_for(ann).is_empty()
  })
}

test "a gathering that has begun is never reseated, and a forced closure ends it early"
    with scenarios {
  (now, hours, end) = each(
    ("10:20", some(("11:00", "17:00")), "11:00"),
    ("10:20", none, "10:21"),
    ("09:57", none, "10:01"),
    ("09:55", some(("09:00", "09:57")), "10:01"),
  )
  with_server(() => {
    (librarian, booked) = open_with_red_booked(now)
    refused = close(librarian, ["Red"], hours: hours)
    expect outcome(refused) == "409 cannot_reseat"
    expect refused.json_at("bookings") == "[{booked.body}]"

    forced = close(librarian, ["Red"], hours: hours, force: true)
    shorter = booked.body.replace("12:00", end)
    expect forced.json_at("ended") == "[{shorter}]"
    expect forced.json_at("reseated") == "[]" and forced.json_at("cancelled") == "[]"
    expect librarian.get("/bookings/{booked.text_at("id")}").body == shorter
    expect moves_for(librarian) == ["09:55 put_up Red", "{end} put_away Red"]

    // What she's left with doesn't stand in the way of closing something else.
    expect close(librarian, ["Blue"]).json_at("ended") == "[]"
  })
}

test "a closure that ends at the next minute hits nobody" with scenarios {
  with_server(() => {
    (librarian, booked) = open_with_red_booked("10:20")
    closed = close(librarian, ["Red"], hours: ("09:00", "10:21"), force: each(false, true))
    expect closed.status() == 201 and closed.json_at("ended") == "[]"
    expect librarian.get("/bookings/{booked.text_at("id")}").body == booked.body
  })
}

// Ann has A from 10:00 to 11:00 on 1 July and on 2 July, by these ids, and `viewer` may see both.
fn expect_a_closes_and_reopens(librarian: TestClient, viewer: TestClient, first: Str, second: Str) {
  (was, other) = (viewer.get("/bookings/{first}"), viewer.get("/bookings/{second}"))
  expect was.json_at("places") == `["A"]` and other.json_at("places") == `["A"]`
  moved = was.body.replace(`["A"]`, `["B"]`)

  closed = close(librarian, ["A"])
  expect closed.status() == 201 and closed.json_at("reseated") == "[{moved}]"
  expect closed.json_at("ended") == "[]" and closed.json_at("cancelled") == "[]"
  expect viewer.get("/bookings/{second}").body == other.body

  kill()
  start([])
  expect ask(viewer, "14:00", "15:00", 3).json_at("places") == `["B"]`
  path = "/closures/{closed.text_at("id")}"
  expect librarian.delete(path).status() == 204
  expect ask(viewer, "14:00", "15:00", 3).json_at("places") == `["A"]`
  expect viewer.get("/bookings/{first}").body == moved
  expect librarian.delete(path).status() == 404
}

test "a closure reseats the booking that it hits, which stays there once it's lifted"
    with scenarios {
  with_server(() => {
    (librarian, ann) = (open_three_mats(), sign_up("Ann"))
    ids = [july_1, july_2].map(date => book(ann, "10:00", "11:00", 3, date).text_at("id"))
    expect_a_closes_and_reopens(librarian, ann, ids[0], ids[1])
  })
}

test "a group whose umbrella is closed gets another, and the closed one can then be removed"
    with scenarios {
  with_server(() => {
    (librarian, ann) = (open_three_mats(), sign_up("Ann"))
    expect book(ann, "10:00", "11:00", 5).text_at("umbrellas.0.umbrella") == "Red"
    closed = close(librarian, ["Red"], july_1, july_3)
    expect seating(closed, "reseated") == ["Ann C Blue"]
    expect moves_for(ann) == ["09:55 put_up Blue", "11:00 put_away Blue"]

    var without_red = three_mats()
    without_red.umbrellas.retain(umbrella => umbrella.name != "Red")
    enter_beach(librarian, without_red)
    expect each_at(ann.get("/closures"), "closures", "id") == [closed.text_at("id")]
  })
}

test "whoever booked first is reseated first, and the list of closures names nobody else"
    with scenarios {
  with_server(() => {
    (librarian, ann, bob) = (open_three_mats(), sign_up("Ann"), sign_up("Bob"))
    anns = book(ann, "10:30", "11:30", 3)
    bobs = book(bob, "10:00", "11:00", 3, title: "Pippi")
    expect anns.json_at("places") == `["A"]` and bobs.json_at("places") == `["B"]`

    refused = close(librarian, ["A", "B"])
    expect outcome(refused) == "409 cannot_reseat"
      and refused.json_at("bookings") == "[{bobs.body}]"
    expect ann.get("/bookings/{anns.text_at("id")}").body == anns.body
    expect ann.get("/closures").body == `{"closures":[]}`

    forced = close(librarian, ["A", "B"], force: true)
    expect forced.status() == 201 and seating(forced, "reseated") == ["Ann C Red"]
    expect forced.json_at("cancelled") == "[{bobs.body}]"
    expect bob.get("/bookings/{bobs.text_at("id")}").status() == 404

    expect closures_for(librarian) == [forced.body]
    expect closures_for(ann) == [forced.body.replace(bobs.body, "")]
    expect closures_for(bob) == [forced.body.replace(forced.json_at("reseated.0"), "")]

    seen = sign_up("Cy").get("/closures")
    expect seen.int_at("closures.size") == 1 and seen.body.contains(no_bookings)
    for secret in [anns.text_at("id"), bobs.text_at("id"), "Ann", "Bob", "Pippi"] {
      expect not seen.body.contains(secret)
    }
  })
}

test "a reseated booking keeps its turn for a later closure" with scenarios {
  with_server(() => {
    (librarian, ann, bob) = (open_three_mats(), sign_up("Ann"), sign_up("Bob"))
    expect book(ann, "10:00", "11:00", 3).status() == 201
    expect book(bob, "10:00", "11:00", 3).status() == 201
    first = close(librarian, ["A"])
    expect seating(first, "reseated") == ["Ann C Red"]
    expect librarian.delete("/closures/{first.text_at("id")}").status() == 204

    second = close(librarian, ["B", "C"], force: true)
    expect seating(second, "reseated") == ["Ann A"] and seating(second, "cancelled") == ["Bob B"]
  })
}

test "a group that's waiting holds what it had, and a stranded one frees it" with scenarios {
  is_bob_first = each(true, false)
  with_server(() => {
    (librarian, ann, bob) = (open_three_mats(), sign_up("Ann"), sign_up("Bob"))
    expect close(librarian, ["B"]).status() == 201
    requests = [(ann, "11:00", 3), (bob, "12:00", 5)]
    for (client, end, people) in if is_bob_first { requests.reversed() } else { requests.list() } {
      expect book(client, "10:00", end, people).status() == 201
    }

    // Bob can't do without an umbrella after 11:30, and Ann can only move to his mat.
    expect close(librarian, ["Blue"], hours: ("11:30", "12:00")).status() == 201
    forced = close(librarian, ["A", "Red"], force: true)
    expect seating(forced, "reseated") == if is_bob_first { ["Ann C Blue"] } else { [] }
    expect seating(forced, "cancelled")
      == if is_bob_first { ["Bob C Red"] } else { ["Ann A", "Bob C Red"] }
  })
}

test "the limits on bookings don't stop a full date from being reseated" with scenarios {
  with_server(() => {
    librarian = open_three_mats()
    booked = book_minutes(librarian, july_1, 600, 200)
    expect booked.all(reply => reply.json_at("places") == `["A"]`)
    closed = close(librarian, ["A"])
    moved = booked.map(reply => reply.body.replace(`["A"]`, `["B"]`))
    expect closed.status() == 201 and closed.json_at("reseated") == "[{moved.join(",")}]"
    expect closures_for(librarian) == [closed.body]
  })
}

test "eight organizers who book as the librarian closes A all end up on B" with scenarios {
  with_server(() => {
    (librarian, organizers) = (open_three_mats(), List.filled_by(8, i => sign_up("o{i}")))
    turn = each(0, 4, 8)
    replies = simulate(only: [], () => tasks.map_index(9, i => {
      if i == turn { return close(librarian, ["A"]) }
      n = if i < turn { i } else { i - 1 }
      (start, end) = (clock_text(540 + n * 60), clock_text(600 + n * 60))
      book(organizers[n], start, end, 3)
    }))

    expect replies.all(reply => reply.status() == 201)
    expect seating(librarian.get("/days/{july_1}/bookings"), "bookings")
      == List.filled_by(8, i => "o{i} B")

    // Each is shown their own booking if it came in time to be hit, and no other.
    reseated = seating(replies[turn], "reseated")
    for i, organizer in organizers {
      expect seating(organizer.get("/closures"), "closures.0.reseated")
        == reseated.filter(it => it == "o{i} B")
    }
  })
}

test "a booking and a closure that want the last mat at once don't both get it" with scenarios {
  with_server(() => {
    (librarian, ann, bob) = (open_three_mats(), sign_up("Ann"), sign_up("Bob"))
    expect close(librarian, ["C"]).status() == 201
    expect book(ann, "10:00", "11:00", 3).status() == 201
    outcomes = simulate(only: [], () => tasks.map_index(2, i => {
      outcome(if i == 0 { close(librarian, ["A"]) } else { book(bob, "10:00", "11:00") })
    }))

    seated = seating(librarian.get("/days/{july_1}/bookings"), "bookings")
    expect (outcomes == ["201", "409 no_shade"] and seated == ["Ann B"])
      or (outcomes == ["409 cannot_reseat", "201"] and seated == ["Ann A", "Bob B"])
  })
}

test "two closures at once don't reseat a group on each other's things" with scenarios {
  with_server(() => {
    librarian = open_three_mats()
    expect book(sign_up("Ann"), "10:00", "11:00", 3).status() == 201
    replies = simulate(only: [], () => tasks.map_index(2, i => close(librarian, [["A", "B"][i]])))
    expect replies.all(reply => reply.status() == 201)
    expect seating(librarian.get("/days/{july_1}/bookings"), "bookings") == ["Ann C Red"]
  })
}

test "whatever fails, a closure happens whole or not at all, and a retry doesn't repeat it"
    with scenarios {
  with_server(() => {
    (librarian, ann) = (open_three_mats(), sign_up("Ann"))
    for (date, people) in [(july_1, 3), (july_2, 5), (july_3, 3)] {
      expect book(ann, "10:00", "11:00", people, date).status() == 201
    }

    keyed = librarian.with_header("idempotency-key", "a")
    first = simulate(() => close(keyed, ["A", "C"], july_1, july_3, force: true))
    (count, seated) =
      (ann.get("/closures").int_at("closures.size"), seating(ann.get("/bookings"), "bookings"))
    expect (count == 1 and seated == ["Ann B", "Ann B"])
      or (count == 0
        and seated == ["Ann A", "Ann C Red", "Ann A"]
        and first.end is not :status(201))

    retry = close(keyed, ["A", "C"], july_1, july_3, force: true)
    if first.end is :status(201) { expect retry.body == first.body }
    expect seating(retry, "reseated") == ["Ann B", "Ann B"]
    expect seating(retry, "cancelled") == ["Ann C Red"]
    expect closures_for(ann) == [retry.body]
  })
}

// The store's files from before there were closures. They have the beach and the sun of
// `open_three_mats`, and these bookings, as that program showed them.
const before_closures = embed "../test/before_closures/"

const booked_before_closures: List<Text> = [
  `{"id":"0664a32eb28838d8c56b035efbb617f7","organizer":"Ann","title":"Story hour","date":"2028-07-01","start":"10:00","end":"11:00","people":3,"places":["A"],"umbrellas":[]}`,
  `{"id":"0664a32eb290082ab096b8bdd5ab5dbe","organizer":"Ann","title":"Story hour","date":"2028-07-02","start":"10:00","end":"11:00","people":3,"places":["A"],"umbrellas":[]}`,
  `{"id":"0664a32eb293f0f77fd90814078cd117","organizer":"Ann","title":"Story hour","date":"2028-07-03","start":"10:00","end":"11:00","people":5,"places":["C"],"umbrellas":[{"umbrella":"Red","x":2290,"y":870,"from":"09:55","until":"11:00"}]}`,
]

test "data from before closures opens as it was, and its bookings can be reseated" with scenarios {
  with_older_data(before_closures, () => {
    librarian = log_in("deputy")
    days = [july_1, july_2, july_3].map(date => librarian.get("/days/{date}/bookings"))
    expect days.map(day => day.json_at("bookings")) == booked_before_closures.map(it => "[{it}]")
    expect librarian.get("/closures").body == `{"closures":[]}`

    ids = days.map(day => day.text_at("bookings.0.id"))
    expect_a_closes_and_reopens(librarian, librarian, ids[0], ids[1])
  })
}

test "an organizer can look up that a closure reseated them and why, even after a crash"
    with scenarios {
  with_server(() => {
    (librarian, ann) = (open_three_mats(), sign_up("Ann"))
    booked = book(ann, "10:00", "11:00", 3, title: "Story hour")
    closed = close(librarian, ["A"], reason: "soaked")
    list = ann.get("/closures")
    expect list.body == `{"closures":[` + closed.body + "]}"
    expect list.text_at("closures.0.reason") == "soaked"
    expect list.json_at("closures.0.reseated") == "[{booked.body.replace(`["A"]`, `["B"]`)}]"
    expect list.json_at("closures.0.ended") == "[]" and list.json_at("closures.0.cancelled") == "[]"

    power_loss()
    start([])
    expect ann.get("/closures").body == list.body
  })
}

test "a booking that a closure cancelled is gone, but is listed as it was" with scenarios {
  with_server(() => {
    (librarian, ann) = (open_three_mats(), sign_up("Ann"))
    booked = book(ann, "10:00", "11:00", 5)
    expect close(librarian, ["C"], force: true).status() == 201
    expect ann.get("/bookings/{booked.text_at("id")}").status() == 404
    expect ann.get("/bookings").body == `{"bookings":[]}` and moves_for(ann).is_empty()

    list = ann.get("/closures")
    expect list.json_at("closures.0.cancelled") == "[{booked.body}]"
    expect seating(list, "closures.0.cancelled") == ["Ann C Red"]
    expect ["from", "until"].map(
      field => list.text_at("closures.0.cancelled.0.umbrellas.0.{field}")
    ) == ["09:55", "11:00"]

    var smaller = three_mats()
    smaller.places.retain(place => place.name != "C")
    smaller.umbrellas.retain(umbrella => umbrella.name != "Red")
    enter_beach(librarian, smaller)
    expect ann.get("/closures").body == list.body

    // It doesn't count toward her 10.
    fill_minutes(ann, july_1, 600, 10)
  })
}

test "a booking that two closures hit stays under both, until each is lifted" with scenarios {
  with_server(() => {
    (librarian, ann) = (open_three_mats(), sign_up("Ann"))
    id = book(ann, "10:00", "11:00", 3).text_at("id")
    (first, second) = (close(librarian, ["A"]), close(librarian, ["B"]))
    expect seating(first, "reseated") == ["Ann B"] and seating(second, "reseated") == ["Ann C Red"]
    expect closures_for(ann) == [first.body, second.body]

    expect ann.delete("/bookings/{id}").status() == 204
    expect closures_for(ann) == [first.body, second.body]
    expect librarian.delete("/closures/{first.text_at("id")}").status() == 204
    expect closures_for(ann) == [second.body]
  })
}

test "a closure shows the end that it gave a gathering, until midnight" with scenarios {
  with_server(() => {
    (librarian, booked) = open_with_red_booked("10:20")
    ann = log_in("Ann")
    closed = close(librarian, ["Red"], hours: ("11:00", "17:00"), force: true)
    expect closed.text_at("ended.0.end") == "11:00" and closures_for(ann) == [closed.body]

    skip_to("10:30")
    expect ann.post("/bookings/{booked.text_at("id")}/end", "").text_at("end") == "10:31"
    skip_to("23:59")
    expect closures_for(ann) == [closed.body]
    skip_to("00:00", july_2)
    expect closures_for(ann).is_empty()
  })
}

// The store's files from before closures had reports. On the beach of `open_three_mats`, Ann booked
// A, and a closure reseated her on B.
const before_reports = embed "../test/before_reports/"

test "a closure from before there were reports has three empty lists" with scenarios {
  with_older_data(before_reports, () => {
    (librarian, id) = (log_in("deputy"), "0664a3d65a9379b21fd494db5ff9b4bc")
    fields = `"things":["A"],"first_date":"2028-07-01","last_date":"2028-07-01","reason":"soaked"`
    saved = "\{\"id\":\"{id}\",{fields},{no_bookings}}"
    expect closures_for(librarian) == [saved] and closures_for(sign_up("Nia")) == [saved]
    expect seating(librarian.get("/days/{july_1}/bookings"), "bookings") == ["Ann B"]

    closed = close(librarian, ["B"])
    expect seating(closed, "reseated") == ["Ann C Red"]
    expect closures_for(librarian) == [saved, closed.body]
    expect librarian.delete("/closures/{id}").status() == 204
    expect closures_for(librarian) == [closed.body]
  })
}

test "a list of closures that's too long to send at once arrives whole" with scenarios {
  with_server(() => {
    librarian = open_three_mats()
    for minute in 600..800 {
      (start, end) = (clock_text(minute), clock_text(minute + 1))
      expect book(librarian, start, end, 3, title: "я".repeat(200)).status() == 201
    }

    closed = [close(librarian, ["A"]).body, close(librarian, ["B"], force: true).body]
    expect closed.all(body => body.size > 100_000)
    expect librarian.get("/closures").body == `{"closures":[` + closed.join(",") + "]}"
  })
}

test "the reason for a cancellation can be looked up until its closure's last date has ended"
    with scenarios {
  with_server(() => {
    skip_to("08:30")
    (librarian, ann, bob) = (open_three_mats(), sign_up("Ann"), sign_up("Bob"))
    booked = book(ann, "10:00", "12:00", 5)
    expect booked.json_at("places") == `["C"]` and booked.text_at("umbrellas.0.umbrella") == "Red"
    hours = ("09:00", "09:58")
    wind = close(librarian, ["Red", "Blue"], hours: hours, force: true, reason: "wind")
    expect wind.json_at("cancelled") == "[{booked.body}]" and wind.text_at("reason") == "wind"

    skip_to("09:59")
    expect closures_for(ann) == [wind.body]
    expect closures_for(bob) == [wind.body.replace(booked.body, "")]
    offered = ask(ann, "10:05", "12:00", 5)
    expect offered.json_at("places") == `["C"]` and offered.text_at("umbrellas.0.umbrella") == "Red"
    again = close(librarian, ["Red", "Blue"], hours: hours, force: true, reason: "wind")
    expect outcome(again) == "409 too_late"

    skip_to("13:00")
    later = close(librarian, ["A"], july_2)
    kill()
    start([])
    skip_to("23:59")
    expect closures_for(ann) == [wind.body, later.body]
    skip_to("00:00", july_2)
    expect closures_for(ann) == [later.body]
    expect librarian.delete("/closures/{wind.text_at("id")}").status() == 404
  })
}

test "a closure that's over is still listed and can be lifted, but isn't among the 200"
    with scenarios {
  with_server(() => {
    skip_to("08:30")
    librarian = open_three_mats()
    ids = List.filled_by(200, _ => close(librarian, ["A"], hours: ("09:00", "10:00")).text_at("id"))
    skip_to("09:59")
    expect outcome(close(librarian, ["A"], hours: ("14:00", "15:00"))) == "409 too_many_closures"
    skip_to("10:00")
    expect outcome(close(librarian, ["A"], hours: ("14:00", "15:00"))) == "201"

    expect librarian.get("/closures").int_at("closures.size") == 201
    expect librarian.delete("/closures/{ids[0]}").status() == 204
    expect librarian.get("/closures").int_at("closures.size") == 200
    expect librarian.delete("/closures/{ids[0]}").status() == 404
  })
}

// The 115 dates from 1 June 2028.
fn season() -> List<Text> {
  first = time.Date { year: 2028, month: 6, day: 1 }
  first.through(time.Date { ..first, month: 9, day: 23 }).map(date => "{date}")
}

// Closes a mat for the season, and expects each of its bookings to move to the other and no more.
fn expect_season_moves(librarian: TestClient, booked: [Reply], from: Str, to: Str) {
  expect booked.all(
    it => it.json_at("places") == "[\"{from}\"]" and it.json_at("umbrellas") == "[]"
  )
  closed = close(librarian, [from], "2028-06-01", "2028-09-23")
  expect closed.status() == 201
  expect closed.json_at("reseated")
    == "[{booked.map(it => it.body.replace("[\"{from}\"]", "[\"{to}\"]")).join(",")}]"
}

test "under a large awning, umbrellas don't hold up a closure that needs none" with scenarios {
  with_server(() => {
    librarian = log_in("librarian")
    var layout = samples.large_beach(100, 40)
    layout.awnings.push(Awning {
      name: "Big",
      x: 4_700,
      y: 4_700,
      width: 2_800,
      depth: 1_900,
      height: 400,
    })

    enter_beach(librarian, layout)
    enter_sun(librarian, season(), [(18, 275.9, 28.4), (19, 285.4, 17.6)])
    booked = season().map(date => book(librarian, "18:00", "19:00", 3, date))

    layout.umbrellas = samples.thirty_umbrellas(300)
    enter_beach(librarian, layout)
    expect ask(librarian, "18:00", "19:00", 3).json_at("places") == `["P6"]`
    expect_season_moves(librarian, booked, "P5", "P6")
  })
}

test "far-off mats that touch don't hold up a closure that needs no umbrella" with scenarios {
  with_server(() => {
    librarian = log_in("librarian")
    var layout = samples.large_beach(98, 0)
    layout.places = three_mats().places[..2] + layout.places
    layout.awnings = three_mats().awnings
    layout.umbrellas = samples.thirty_umbrellas(200)
    enter_beach(librarian, layout)
    enter_sun(librarian, season(), steady_sun)
    booked = season().flat_map(date => {
      [10, 12, 14].map(hour => book(librarian, "{hour}:00", "{hour + 1}:00", 3, date))
    })

    expect_season_moves(librarian, booked, "A", "B")
  })
}

test "where mats touch, a large group is seated or refused in time" with scenarios {
  with_server(() => {
    librarian = log_in("librarian")
    layout = Beach { ..samples.large_beach(100, 0), umbrellas: samples.thirty_umbrellas(500) }
    enter_beach(librarian, layout)
    enter_sun(librarian, [july_1], [(10, 101.6, 45.8), (11, 115.9, 56.2)])

    offered = ask(librarian, "10:00", "11:00", 100)
    expect offered.int_at("places.size") == 34 and offered.int_at("umbrellas.size") == 3
    expect outcome(ask(librarian, "10:00", "11:00", 300)) == "409 no_shade"
    expect outcome(book(librarian, "10:00", "11:00", 300)) == "409 no_shade"
  })
}

test "just after the clock is set back, a booking at the edge of the notice is answered"
    with scenarios {
  with_server(() => {
    skip_to("10:20")
    _ = open_three_mats()
    ann = sign_up("Ann")
    expect outcome(book(ann, "12:30", "12:50")) == "201"
    move_clock(-50s)
    expect outcome(book(ann, "10:25", "10:50")) == "409 too_late"
    expect outcome(book(ann, "10:26", "10:50")) == "201"
  })
}

type Searcher = booking | closure

// It's 10:20:01 at the last write. Ann has A from 10:25, and Bob has B from 10:30, so whether her
// set-up has begun decides what a search for him is given.
test "however far the clock is set back, a request that searches is answered by one time"
    with scenarios {
  searcher = each(Searcher.all)
  (seconds, has_begun) =
    each((0, true), (2, true), (30, true), (59, true), (61, false), (3_600, false))
  is_restarted = each(false, true)
  with_server(() => {
    skip_to("09:00")
    (librarian, ann, bob) = (open_three_mats(), sign_up("Ann"), sign_up("Bob"))
    expect book(ann, "10:25", "11:00", 3).status() == 201
    skip_to("10:20")
    expect book(bob, "10:30", "11:00", 3).status() == 201
    move_clock(-1s * seconds)
    if is_restarted {
      kill()
      start([])
    }

    is_late = if is_restarted { seconds == 0 } else { has_begun }
    match searcher {
      :booking => expect outcome(book(bob, "10:25", "10:30"))
        == if is_late { "409 too_late" } else { "201" }
      :closure => {
        closed = close(librarian, ["A", "B"], force: true)
        expect seating(closed, "ended") == if is_late { ["Ann A"] } else { [] }
        expect seating(closed, "reseated") == if is_late { ["Bob C Red"] } else { ["Ann C Red"] }
      }
    }
  })
}
