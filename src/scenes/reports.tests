// Looking up later what a closure did.
import server/scenarios { kill, power_loss, start }
import ../main { with_server }
import ../replay { clock_text }
import ./set_ups { enter_beach, open_three_mats, open_with_red_booked, three_mats }
import ./steps {
  ask, book, close, closures_for, fill_minutes, july_1, july_2, log_in, moves_for, outcome, seating,
  sign_up, skip_to,
}

with scenarios

test "an organizer can look up that a closure reseated them and why, even after a crash" {
  with_server(() => {
    (librarian, ann) = (open_three_mats(), sign_up("Ann"))
    booked = book(ann, "10:00", "11:00", 3, title: "Story hour")
    closed = close(librarian, ["A"], reason: "soaked")
    list = ann.get("/closures")
    expect list.body == `{"closures":[` + closed.body + "]}"
    expect list.text_at("closures.0.reason") == "soaked"
    expect list.json_at("closures.0.reseated") == "[{booked.body.replace(`["A"]`, `["B"]`)}]"
    expect list.json_at("closures.0.ended") == "[]" and list.json_at("closures.0.cancelled") == "[]"

    power_loss()
    start([])
    expect ann.get("/closures").body == list.body
  })
}

test "a booking that a closure cancelled is gone, but is listed as it was" {
  with_server(() => {
    (librarian, ann) = (open_three_mats(), sign_up("Ann"))
    booked = book(ann, "10:00", "11:00", 5)
    expect close(librarian, ["C"], force: true).status() == 201
    expect ann.get("/bookings/{booked.text_at("id")}").status() == 404
    expect ann.get("/bookings").body == `{"bookings":[]}` and moves_for(ann).is_empty()

    list = ann.get("/closures")
    expect list.json_at("closures.0.cancelled") == "[{booked.body}]"
    expect seating(list, "closures.0.cancelled") == ["Ann C Red"]
    expect ["from", "until"].map(
      field => list.text_at("closures.0.cancelled.0.umbrellas.0.{field}")
    ) == ["09:55", "11:00"]

    var smaller = three_mats()
    smaller.places.retain(place => place.name != "C")
    smaller.umbrellas.retain(umbrella => umbrella.name != "Red")
    enter_beach(librarian, smaller)
    expect ann.get("/closures").body == list.body

    // It doesn't count toward her 10.
    fill_minutes(ann, july_1, 600, 10)
  })
}

test "a booking that two closures hit stays under both, until each is lifted" {
  with_server(() => {
    (librarian, ann) = (open_three_mats(), sign_up("Ann"))
    id = book(ann, "10:00", "11:00", 3).text_at("id")
    (first, second) = (close(librarian, ["A"]), close(librarian, ["B"]))
    expect seating(first, "reseated") == ["Ann B"] and seating(second, "reseated") == ["Ann C Red"]
    expect closures_for(ann) == [first.body, second.body]

    expect ann.delete("/bookings/{id}").status() == 204
    expect closures_for(ann) == [first.body, second.body]
    expect librarian.delete("/closures/{first.text_at("id")}").status() == 204
    expect closures_for(ann) == [second.body]
  })
}

test "a closure shows the end that it gave a gathering, until midnight" {
  with_server(() => {
    (librarian, booked) = open_with_red_booked("10:20")
    ann = log_in("Ann")
    closed = close(librarian, ["Red"], hours: ("11:00", "17:00"), force: true)
    expect closed.text_at("ended.0.end") == "11:00" and closures_for(ann) == [closed.body]

    skip_to("10:30")
    expect ann.post("/bookings/{booked.text_at("id")}/end", "").text_at("end") == "10:31"
    skip_to("23:59")
    expect closures_for(ann) == [closed.body]
    skip_to("00:00", july_2)
    expect closures_for(ann).is_empty()
  })
}

test "the reason for a cancellation can be looked up until its closure's last date has ended" {
  with_server(() => {
    skip_to("08:30")
    (librarian, ann, bob) = (open_three_mats(), sign_up("Ann"), sign_up("Bob"))
    booked = book(ann, "10:00", "12:00", 5)
    expect booked.json_at("places") == `["C"]` and booked.text_at("umbrellas.0.umbrella") == "Red"
    hours = ("09:00", "09:58")
    wind = close(librarian, ["Red", "Blue"], hours: hours, force: true, reason: "wind")
    expect wind.json_at("cancelled") == "[{booked.body}]" and wind.text_at("reason") == "wind"

    skip_to("09:59")
    expect closures_for(ann) == [wind.body]
    expect closures_for(bob) == [wind.body.replace(booked.body, "")]
    offered = ask(ann, "10:05", "12:00", 5)
    expect offered.json_at("places") == `["C"]` and offered.text_at("umbrellas.0.umbrella") == "Red"
    again = close(librarian, ["Red", "Blue"], hours: hours, force: true, reason: "wind")
    expect outcome(again) == "409 too_late"

    skip_to("13:00")
    later = close(librarian, ["A"], july_2)
    kill()
    start([])
    skip_to("23:59")
    expect closures_for(ann) == [wind.body, later.body]
    skip_to("00:00", july_2)
    expect closures_for(ann) == [later.body]
    expect librarian.delete("/closures/{wind.text_at("id")}").status() == 404
  })
}

test "a list of closures that's too long to send at once arrives whole" {
  with_server(() => {
    librarian = open_three_mats()
    for minute in 600..800 {
      (start, end) = (clock_text(minute), clock_text(minute + 1))
      expect book(librarian, start, end, 3, title: "я".repeat(200)).status() == 201
    }

    closed = [close(librarian, ["A"]).body, close(librarian, ["B"], force: true).body]
    expect closed.all(body => body.size > 100_000)
    expect librarian.get("/closures").body == `{"closures":[` + closed.join(",") + "]}"
  })
}
