// Making, listing and lifting closures, and keeping closed things out of offers.
import tasks
import server/scenarios { anonymous }
import ../main { with_server }
import ./set_ups { enter_beach, open_three_mats, three_mats }
import ./steps {
  ask, book, close, closure_body, closures_for, each_at, july_1, july_2, july_3, no_bookings,
  outcome, seating, sign_up, skip_to,
}

with scenarios

test "nothing is offered while it's closed, and an umbrella's set-up counts" {
  with_server(() => {
    (librarian, ann) = (open_three_mats(), sign_up("Ann"))
    expect close(librarian, ["Red", "Blue"], july_1, july_2, ("12:00", "14:00")).status() == 201
    for date in [july_1, july_2] {
      expect outcome(ask(ann, "11:00", "12:00", 5, date)) == "200"
      expect outcome(ask(ann, "14:05", "15:00", 5, date)) == "200"
      expect outcome(ask(ann, "11:00", "12:01", 5, date)) == "409 no_shade"
      expect outcome(ask(ann, "14:04", "15:00", 5, date)) == "409 no_shade"
      expect outcome(book(ann, "14:04", "15:00", 5, date)) == "409 no_shade"
      expect ask(ann, "12:30", "13:30", 3, date).json_at("places") == `["A"]`
    }

    expect outcome(ask(ann, "12:30", "13:30", 5, july_3)) == "200"
  })
}

test "only the librarian closes things or lifts a closure, and it has to make sense" {
  with_server(() => {
    (librarian, ann) = (open_three_mats(), sign_up("Ann"))
    expect close(ann, ["A"]).status() == 403
    expect outcome(close(librarian, [])) == "400 bad_things"
    expect outcome(close(librarian, ["Big"])) == "400 bad_things"
    expect close(librarian, ["A", "Z"]).body
      == `{"error":"bad_things","message":"the beach has no mat, table or umbrella named Z"}`
    expect outcome(close(librarian, ["A"], july_2, july_1)) == "400 bad_dates"
    expect outcome(close(librarian, ["A"], july_1, "2029-07-02")) == "400 bad_dates"
    expect outcome(close(librarian, ["A"], hours: ("12:00", "12:00"))) == "400 bad_times"
    expect close(librarian, ["A"], reason: "я".repeat(201)).status() == 400
    for only_time in ["start", "end"] {
      body = closure_body(["A"]).put(only_time, "12:00")
      expect librarian.post("/closures", body.finish()).status() == 400
    }

    expect outcome(close(librarian, ["A"], "2020-07-01")) == "409 too_late"
    expect ann.get("/closures").body == `{"closures":[]}`

    year = close(librarian, ["A"], july_1, "2029-07-01")
    expect year.status() == 201
    expect ann.delete("/closures/{year.text_at("id")}").status() == 403
  })
}

test "members see each closure through its last date, oldest first" {
  with_server(() => {
    skip_to("09:00")
    (librarian, ann) = (open_three_mats(), sign_up("Ann"))
    fields = `"things":["B","A"],"first_date":"2028-07-02","last_date":"2028-07-03","reason":"wet"`
    wet = close(librarian, ["B", "A", "B"], july_2, july_3, reason: "wet").text_at("id")
    noon = close(librarian, ["Red"], hours: ("11:00", "12:00")).text_at("id")
    today = close(librarian, ["Red"]).text_at("id")
    expect anonymous().get("/closures").status() == 401

    skip_to("11:59")
    list = ann.get("/closures")
    expect each_at(list, "closures", "id") == [wet, noon, today]
    expect list.json_at("closures.0") == "\{\"id\":\"{wet}\",{fields},{no_bookings}}"
    expect list.text_at("closures.1.start") == "11:00" and list.text_at("closures.1.end") == "12:00"

    skip_to("12:00")
    expect outcome(close(librarian, ["Red"], hours: ("11:00", "12:00"))) == "409 too_late"
    skip_to("23:59")
    expect each_at(ann.get("/closures"), "closures", "id") == [wet, noon, today]
    skip_to("00:00", july_2)
    expect librarian.delete("/closures/{noon}").status() == 404
    expect each_at(ann.get("/closures"), "closures", "id") == [wet]

    expect librarian.delete("/closures/{wet}").status() == 204
    expect ann.get("/closures").body == `{"closures":[]}`
  })
}

test "there can be 200 closures that aren't over, even if more arrive at once" {
  with_server(() => {
    skip_to("09:00")
    librarian = open_three_mats()
    expect close(librarian, ["A"], hours: ("09:00", "10:00")).status() == 201
    for _ in 1..199 { expect close(librarian, ["A"]).status() == 201 }

    expect tasks.map_index(3, _ => outcome(close(librarian, ["B"]))).sorted()
      == ["201", "409 too_many_closures", "409 too_many_closures"]
    skip_to("10:00")
    expect outcome(close(librarian, ["B"])) == "201"
    expect outcome(close(librarian, ["B"])) == "409 too_many_closures"
  })
}

test "a closure that's over is still listed and can be lifted, but isn't among the 200" {
  with_server(() => {
    skip_to("08:30")
    librarian = open_three_mats()
    ids = List.filled_by(200, _ => close(librarian, ["A"], hours: ("09:00", "10:00")).text_at("id"))
    skip_to("09:59")
    expect outcome(close(librarian, ["A"], hours: ("14:00", "15:00"))) == "409 too_many_closures"
    skip_to("10:00")
    expect outcome(close(librarian, ["A"], hours: ("14:00", "15:00"))) == "201"

    expect librarian.get("/closures").int_at("closures.size") == 201
    expect librarian.delete("/closures/{ids[0]}").status() == 204
    expect librarian.get("/closures").int_at("closures.size") == 200
    expect librarian.delete("/closures/{ids[0]}").status() == 404
  })
}

test "renaming a closed thing opens it, and renaming it back closes it again" {
  with_server(() => {
    librarian = open_three_mats()
    closed = close(librarian, ["A"])
    expect ask(librarian, "10:00", "11:00", 3).json_at("places") == `["B"]`

    var renamed = three_mats()
    renamed.places[0].name = "A1"
    enter_beach(librarian, renamed)
    expect ask(librarian, "10:00", "11:00", 3).json_at("places") == `["A1"]`
    expect closures_for(librarian) == [closed.body] and closed.json_at("things") == `["A"]`

    enter_beach(librarian, three_mats())
    expect ask(librarian, "10:00", "11:00", 3).json_at("places") == `["B"]`
  })
}

test "a closure gets the first refusal that applies" {
  with_server(() => {
    librarian = open_three_mats()
    expect book(sign_up("Ann"), "10:00", "11:00", 5).status() == 201
    expect seating(librarian.get("/days/{july_1}/bookings"), "bookings") == ["Ann C Red"]
    ids = List.filled_by(200, _ => close(librarian, ["A"]).text_at("id"))

    expect outcome(close(librarian, ["Z"], "2020-07-01")) == "400 bad_things"
    expect outcome(close(librarian, ["C"], "2020-07-01")) == "409 too_late"
    expect outcome(close(librarian, ["C"])) == "409 too_many_closures"
    expect librarian.delete("/closures/{ids[0]}").status() == 204
    expect outcome(close(librarian, ["C"])) == "409 cannot_reseat"
  })
}
