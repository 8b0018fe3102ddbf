// What a closure does to the bookings that it hits, even when requests arrive at once.
import tasks
import server/scenarios { TestClient, kill, start }
import ../main { with_server }
import ../replay { clock_text }
import ./set_ups { enter_beach, open_three_mats, open_with_red_booked, three_mats }
import ./steps {
  ask, book, book_minutes, close, closures_for, each_at, july_1, july_2, july_3, moves_for,
  no_bookings, outcome, seating, sign_up, skip_to,
}

with scenarios

// Ann has A from 10:00 to 11:00 on 1 July and on 2 July, by these ids, and `viewer` may see both.
pub fn expect_a_closes_and_reopens(
  librarian: TestClient,
  viewer: TestClient,
  first: Str,
  second: Str,
) {
  (was, other) = (viewer.get("/bookings/{first}"), viewer.get("/bookings/{second}"))
  expect was.json_at("places") == `["A"]` and other.json_at("places") == `["A"]`
  moved = was.body.replace(`["A"]`, `["B"]`)

  closed = close(librarian, ["A"])
  expect closed.status() == 201 and closed.json_at("reseated") == "[{moved}]"
  expect closed.json_at("ended") == "[]" and closed.json_at("cancelled") == "[]"
  expect viewer.get("/bookings/{second}").body == other.body

  kill()
  start([])
  expect ask(viewer, "14:00", "15:00", 3).json_at("places") == `["B"]`
  path = "/closures/{closed.text_at("id")}"
  expect librarian.delete(path).status() == 204
  expect ask(viewer, "14:00", "15:00", 3).json_at("places") == `["A"]`
  expect viewer.get("/bookings/{first}").body == moved
  expect librarian.delete(path).status() == 404
}

test "a closure reseats the booking that it hits, which stays there once it's lifted" {
  with_server(() => {
    (librarian, ann) = (open_three_mats(), sign_up("Ann"))
    ids = [july_1, july_2].map(date => book(ann, "10:00", "11:00", 3, date).text_at("id"))
    expect_a_closes_and_reopens(librarian, ann, ids[0], ids[1])
  })
}

test "a group whose umbrella is closed gets another, and the closed one can then be removed" {
  with_server(() => {
    (librarian, ann) = (open_three_mats(), sign_up("Ann"))
    expect book(ann, "10:00", "11:00", 5).text_at("umbrellas.0.umbrella") == "Red"
    closed = close(librarian, ["Red"], july_1, july_3)
    expect seating(closed, "reseated") == ["Ann C Blue"]
    expect moves_for(ann) == ["09:55 put_up Blue", "11:00 put_away Blue"]

    var without_red = three_mats()
    without_red.umbrellas.retain(umbrella => umbrella.name != "Red")
    enter_beach(librarian, without_red)
    expect each_at(ann.get("/closures"), "closures", "id") == [closed.text_at("id")]
  })
}

test "whoever booked first is reseated first, and the list of closures names nobody else" {
  with_server(() => {
    (librarian, ann, bob) = (open_three_mats(), sign_up("Ann"), sign_up("Bob"))
    anns = book(ann, "10:30", "11:30", 3)
    bobs = book(bob, "10:00", "11:00", 3, title: "Pippi")
    expect anns.json_at("places") == `["A"]` and bobs.json_at("places") == `["B"]`

    refused = close(librarian, ["A", "B"])
    expect outcome(refused) == "409 cannot_reseat"
      and refused.json_at("bookings") == "[{bobs.body}]"
    expect ann.get("/bookings/{anns.text_at("id")}").body == anns.body
    expect ann.get("/closures").body == `{"closures":[]}`

    forced = close(librarian, ["A", "B"], force: true)
    expect forced.status() == 201 and seating(forced, "reseated") == ["Ann C Red"]
    expect forced.json_at("cancelled") == "[{bobs.body}]"
    expect bob.get("/bookings/{bobs.text_at("id")}").status() == 404

    expect closures_for(librarian) == [forced.body]
    expect closures_for(ann) == [forced.body.replace(bobs.body, "")]
    expect closures_for(bob) == [forced.body.replace(forced.json_at("reseated.0"), "")]

    seen = sign_up("Cy").get("/closures")
    expect seen.int_at("closures.size") == 1 and seen.body.contains(no_bookings)
    for secret in [anns.text_at("id"), bobs.text_at("id"), "Ann", "Bob", "Pippi"] {
      expect not seen.body.contains(secret)
    }
  })
}

test "a reseated booking keeps its turn for a later closure" {
  with_server(() => {
    (librarian, ann, bob) = (open_three_mats(), sign_up("Ann"), sign_up("Bob"))
    expect book(ann, "10:00", "11:00", 3).status() == 201
    expect book(bob, "10:00", "11:00", 3).status() == 201
    first = close(librarian, ["A"])
    expect seating(first, "reseated") == ["Ann C Red"]
    expect librarian.delete("/closures/{first.text_at("id")}").status() == 204

    second = close(librarian, ["B", "C"], force: true)
    expect seating(second, "reseated") == ["Ann A"] and seating(second, "cancelled") == ["Bob B"]
  })
}

test "a group that's waiting holds what it had, and a stranded one frees it" {
  is_bob_first = each(true, false)
  with_server(() => {
    (librarian, ann, bob) = (open_three_mats(), sign_up("Ann"), sign_up("Bob"))
    expect close(librarian, ["B"]).status() == 201
    requests = [(ann, "11:00", 3), (bob, "12:00", 5)]
    for (client, end, people) in if is_bob_first { requests.reversed() } else { requests.list() } {
      expect book(client, "10:00", end, people).status() == 201
    }

    // Bob can't do without an umbrella after 11:30, and Ann can only move to his mat.
    expect close(librarian, ["Blue"], hours: ("11:30", "12:00")).status() == 201
    forced = close(librarian, ["A", "Red"], force: true)
    expect seating(forced, "reseated") == if is_bob_first { ["Ann C Blue"] } else { [] }
    expect seating(forced, "cancelled")
      == if is_bob_first { ["Bob C Red"] } else { ["Ann A", "Bob C Red"] }
  })
}

test "the limits on bookings don't stop a full date from being reseated" {
  with_server(() => {
    librarian = open_three_mats()
    booked = book_minutes(librarian, july_1, 600, 200)
    expect booked.all(reply => reply.json_at("places") == `["A"]`)
    closed = close(librarian, ["A"])
    moved = booked.map(reply => reply.body.replace(`["A"]`, `["B"]`))
    expect closed.status() == 201 and closed.json_at("reseated") == "[{moved.join(",")}]"
    expect closures_for(librarian) == [closed.body]
  })
}

test "a closure that would strand a booking is refused, unless it's forced" {
  with_server(() => {
    (librarian, ann) = (open_three_mats(), sign_up("Ann"))
    booked = book(ann, "10:00", "11:00", 5)
    refused = close(librarian, ["C"])
    expect outcome(refused) == "409 cannot_reseat"
    expect refused.json_at("bookings") == "[{booked.body}]"
    expect ann.get("/closures").body == `{"closures":[]}`
    expect close(librarian, ["C"], hours: ("09:00", "10:00")).status() == 201

    forced = close(librarian, ["C"], force: true)
    id = forced.text_at("id")
    expect forced.status() == 201
    expect forced.body
      == `{"id":"`
        + id
        + `","things":["C"],"first_date":"2028-07-01","last_date":"2028-07-01",`
        + `"reseated":[],"ended":[],"cancelled":[`
        + booked.body
        + "]}"
    expect ann.get("/bookings/{booked.text_at("id")}").status() == 404
    expect moves_for(ann).is_empty()
  })
}

test "a gathering that has begun is never reseated, and a forced closure ends it early" {
  (now, hours, end) = each(
    ("10:20", some(("11:00", "17:00")), "11:00"),
    ("10:20", none, "10:21"),
    ("09:57", none, "10:01"),
    ("09:55", some(("09:00", "09:57")), "10:01"),
  )
  with_server(() => {
    (librarian, booked) = open_with_red_booked(now)
    refused = close(librarian, ["Red"], hours: hours)
    expect outcome(refused) == "409 cannot_reseat"
    expect refused.json_at("bookings") == "[{booked.body}]"

    forced = close(librarian, ["Red"], hours: hours, force: true)
    shorter = booked.body.replace("12:00", end)
    expect forced.json_at("ended") == "[{shorter}]"
    expect forced.json_at("reseated") == "[]" and forced.json_at("cancelled") == "[]"
    expect librarian.get("/bookings/{booked.text_at("id")}").body == shorter
    expect moves_for(librarian) == ["09:55 put_up Red", "{end} put_away Red"]

    // What she's left with doesn't stand in the way of closing something else.
    expect close(librarian, ["Blue"]).json_at("ended") == "[]"
  })
}

test "a closure that ends at the next minute hits nobody" {
  with_server(() => {
    (librarian, booked) = open_with_red_booked("10:20")
    closed = close(librarian, ["Red"], hours: ("09:00", "10:21"), force: each(false, true))
    expect closed.status() == 201 and closed.json_at("ended") == "[]"
    expect librarian.get("/bookings/{booked.text_at("id")}").body == booked.body
  })
}

test "eight organizers who book as the librarian closes A all end up on B" {
  with_server(() => {
    (librarian, organizers) = (open_three_mats(), List.filled_by(8, i => sign_up("o{i}")))
    turn = each(0, 4, 8)
    replies = simulate(only: [], () => tasks.map_index(9, i => {
      if i == turn { return close(librarian, ["A"]) }
      n = if i < turn { i } else { i - 1 }
      (start, end) = (clock_text(540 + n * 60), clock_text(600 + n * 60))
      book(organizers[n], start, end, 3)
    }))

    expect replies.all(reply => reply.status() == 201)
    expect seating(librarian.get("/days/{july_1}/bookings"), "bookings")
      == List.filled_by(8, i => "o{i} B")

    // Each is shown their own booking if it came in time to be hit, and no other.
    reseated = seating(replies[turn], "reseated")
    for i, organizer in organizers {
      expect seating(organizer.get("/closures"), "closures.0.reseated")
        == reseated.filter(it => it == "o{i} B")
    }
  })
}

test "a booking and a closure that want the last mat at once don't both get it" {
  with_server(() => {
    (librarian, ann, bob) = (open_three_mats(), sign_up("Ann"), sign_up("Bob"))
    expect close(librarian, ["C"]).status() == 201
    expect book(ann, "10:00", "11:00", 3).status() == 201
    outcomes = simulate(only: [], () => tasks.map_index(2, i => {
      outcome(if i == 0 { close(librarian, ["A"]) } else { book(bob, "10:00", "11:00") })
    }))

    seated = seating(librarian.get("/days/{july_1}/bookings"), "bookings")
    expect (outcomes == ["201", "409 no_shade"] and seated == ["Ann B"])
      or (outcomes == ["409 cannot_reseat", "201"] and seated == ["Ann A", "Bob B"])
  })
}

test "two closures at once don't reseat a group on each other's things" {
  with_server(() => {
    librarian = open_three_mats()
    expect book(sign_up("Ann"), "10:00", "11:00", 3).status() == 201
    replies = simulate(only: [], () => tasks.map_index(2, i => close(librarian, [["A", "B"][i]])))
    expect replies.all(reply => reply.status() == 201)
    expect seating(librarian.get("/days/{july_1}/bookings"), "bookings") == ["Ann C Red"]
  })
}

test "whatever fails, a closure happens whole or not at all, and a retry doesn't repeat it" {
  with_server(() => {
    (librarian, ann) = (open_three_mats(), sign_up("Ann"))
    for (date, people) in [(july_1, 3), (july_2, 5), (july_3, 3)] {
      expect book(ann, "10:00", "11:00", people, date).status() == 201
    }

    keyed = librarian.with_header("idempotency-key", "a")
    first = simulate(() => close(keyed, ["A", "C"], july_1, july_3, force: true))
    (count, seated) =
      (ann.get("/closures").int_at("closures.size"), seating(ann.get("/bookings"), "bookings"))
    expect (count == 1 and seated == ["Ann B", "Ann B"])
      or (count == 0
        and seated == ["Ann A", "Ann C Red", "Ann A"]
        and first.end is not :status(201))

    retry = close(keyed, ["A", "C"], july_1, july_3, force: true)
    if first.end is :status(201) { expect retry.body == first.body }
    expect seating(retry, "reseated") == ["Ann B", "Ann B"]
    expect seating(retry, "cancelled") == ["Ann C Red"]
    expect closures_for(ann) == [retry.body]
  })
}

test "a stranded gathering of one minute is kept as it was, and listed as ended" {
  with_server(() => {
    skip_to("09:00")
    (librarian, ann) = (open_three_mats(), sign_up("Ann"))
    booked = book(ann, "10:00", "10:01", 3)
    expect booked.json_at("places") == `["A"]`

    skip_to("09:57")
    expect outcome(close(librarian, ["A"])) == "409 cannot_reseat"
    forced = close(librarian, ["A"], force: true)
    expect forced.status() == 201 and forced.json_at("ended") == "[{booked.body}]"
    expect ann.get("/bookings/{booked.text_at("id")}").body == booked.body

    // It still has A, so only a closure of that strands it again.
    expect outcome(close(librarian, ["A"])) == "409 cannot_reseat"
    other = close(librarian, ["B"])
    expect other.status() == 201 and other.body.contains(no_bookings)
  })
}
