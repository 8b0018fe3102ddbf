// The limits on a date's bookings, and on an organizer's.
import tasks
import server/scenarios { TestClient, kill, start }
import ../main { with_server }
import ../replay { clock_text }
import ./set_ups { open_one_mat, open_three_mats }
import ./steps { ask, book, book_minutes, fill_minutes, july_1, july_2, outcome, sign_up, skip_to }

with scenarios

// Sends one request for each client at once, each for another minute from 15:00 on, and returns
// their outcomes, sorted.
fn race(clients: [TestClient]) -> List<Text> {
  replies = simulate(only: [], () => {
    tasks.map_index(clients.size, i => book_minutes(clients[i], july_1, 900 + i, 1)[0])
  })

  replies.map(outcome).sorted()
}

test "a date is full for organizers at 180 bookings, and for the librarian at 200" {
  with_server(() => {
    (librarian, ann, newcomer) = (open_one_mat(), sign_up("Ann"), sign_up("Nia"))
    fill_minutes(ann, july_1, 600, 10)
    for i in 1..18 { fill_minutes(sign_up("o{i}"), july_1, 600 + i * 10, 10) }

    for client in [newcomer, ann] {
      refused = book(client, "14:00", "15:00")
      expect outcome(refused) == "409 day_full"
      expect refused.text_at("message")
        == "organizers can't book a day that has 180 bookings or more"
      expect ask(client, "14:00", "15:00").body == refused.body
    }

    expect ask(librarian, "14:00", "15:00").status() == 200
    fill_minutes(librarian, july_1, 780, 20)
    refused = book(librarian, "14:00", "15:00")
    expect outcome(refused) == "409 day_full"
    expect refused.text_at("message") == "a day can have 200 bookings"
    expect ask(librarian, "14:00", "15:00").body == refused.body

    kill()
    start([])
    day = librarian.get("/days/{july_1}/bookings")
    expect day.int_at("bookings.size") == 200
    expect day.text_at("bookings.0.organizer") == "Ann"
    expect day.text_at("bookings.199.organizer") == "librarian"
    expect newcomer.get("/bookings/{day.text_at("bookings.0.id")}").status() == 404
  })
}

test "organizers who book all they can still leave the librarian a story hour" {
  (organizers, tries) = each((4, 50), (20, 10))
  with_server(() => {
    librarian = open_one_mat()
    for i in 0..organizers {
      _ = book_minutes(sign_up("o{i}"), july_1, 600 + i * tries, tries)
    }

    expect book(librarian, "15:00", "16:00").status() == 201
  })
}

test "of eight organizers who ask at once for a date's 180th booking, one gets it" {
  with_server(() => {
    fill_minutes(open_one_mat(), july_1, 600, 179)
    expect race(List.filled_by(8, i => sign_up("o{i}")))
      == ["201"] + List<Text>.filled(7, "409 day_full")
  })
}

test "an organizer can have 10 bookings on a date, not counting cancelled ones" {
  with_server(() => {
    _ = open_one_mat()
    ann = sign_up("Ann")
    booked = book_minutes(ann, july_1, 600, 10)
    expect booked.all(reply => reply.status() == 201 and reply.text_at("organizer") == "Ann")

    expect ask(ann, "10:10", "10:11").status() == 200
    refused = book(ann, "10:10", "10:11")
    expect outcome(refused) == "409 too_many_bookings"
    expect refused.text_at("message")
      == "you can have 10 bookings on one date, counting those that have ended"
    expect book(ann, "10:10", "10:11", date: july_2).status() == 201

    expect ann.delete("/bookings/{booked[9].text_at("id")}").status() == 204
    expect book(ann, "10:09", "10:10").status() == 201
    expect outcome(book(ann, "10:10", "10:11")) == "409 too_many_bookings"
  })
}

test "bookings that have ended count toward the 10, even if they ended early" {
  with_server(() => {
    _ = open_one_mat()
    skip_to("09:00")
    (ann, bo) = (sign_up("Ann"), sign_up("Bo"))
    fill_minutes(ann, july_1, 600, 9)
    id = book(ann, "10:10", "11:00").text_at("id")
    skip_to("10:20")
    expect ann.post("/bookings/{id}/end", "").status() == 200

    skip_to("10:30")
    expect ann.get("/bookings").int_at("bookings.size") == 0
    expect outcome(book(ann, "14:00", "15:00")) == "409 too_many_bookings"
    expect book(bo, "14:00", "15:00").status() == 201
  })
}

test "one organizer who books more as the first ones end can't fill today" {
  with_server(() => {
    _ = open_one_mat()
    skip_to("09:00")
    (ann, bo) = (sign_up("ann"), sign_up("bo"))
    for now in 540..780 by 60 {
      skip_to(clock_text(now))
      _ = book_minutes(ann, july_1, now + 10, 50)
    }

    expect book(bo, "15:00", "16:00").status() == 201
  })
}

test "of an organizer's eight requests at once for a tenth booking, one gets it" {
  with_server(() => {
    _ = open_one_mat()
    ann = sign_up("Ann")
    fill_minutes(ann, july_1, 600, 9)
    expect race(List.filled(8, ann)) == ["201"] + List<Text>.filled(7, "409 too_many_bookings")
  })
}

test "a race that reaches both limits at once is refused with day_full" {
  with_server(() => {
    (librarian, ann) = (open_one_mat(), sign_up("Ann"))
    fill_minutes(ann, july_1, 600, 9)
    fill_minutes(librarian, july_1, 609, 170)
    expect race([ann, ann, ann]) == ["201", "409 day_full", "409 day_full"]
  })
}

test "an organizer holds at most 50 bookings that haven't ended, and the librarian any number" {
  with_server(() => {
    (librarian, ann) = (open_one_mat(), sign_up("Ann"))
    for day in 1..=5 { fill_minutes(ann, "2028-07-0{day}", 600, 10) }

    expect ask(ann, "10:00", "10:01", date: "2028-07-06").status() == 200
    refused = book(ann, "10:00", "10:01", date: "2028-07-06")
    expect outcome(refused) == "409 too_many_bookings"
    expect refused.text_at("message") == "you can hold 50 bookings at once"
    fill_minutes(librarian, "2028-07-06", 600, 150)
  })
}

test "a booking gets the first refusal that applies, and the organizer's limit comes last" {
  with_server(() => {
    _ = open_three_mats()
    ann = sign_up("Ann")
    fill_minutes(ann, july_1, 600, 10)
    expect outcome(book(ann, "11:00", "10:00", 1, "2020-07-01")) == "400 bad_times"
    expect outcome(book(ann, "10:00", "11:00", 1, "2020-07-01")) == "409 too_late"
    expect outcome(book(ann, "18:00", "19:00", 6)) == "409 no_sun"
    expect outcome(book(ann, "14:00", "15:00", 6)) == "409 no_shade"
    expect outcome(book(ann, "14:00", "15:00", 1)) == "409 too_many_bookings"
  })
}
