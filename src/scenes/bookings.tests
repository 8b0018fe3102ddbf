// Making, showing, cancelling and listing bookings.
import json
import tasks
import server/scenarios { Reply, anonymous, as_user }
import ../beach { Beach }
import ../main { with_server }
import ../replay { clock_text }
import ../samples { small_beach }
import ./set_ups { enter_beach, open_small_beach, open_three_mats, with_long_awning }
import ./steps { ask, book, close, july_1, july_2, july_3, log_in, sign_up, skip_to }

with scenarios

test "a booking takes what was offered, and is shown only to its organizer and the librarian" {
  with_server(() => {
    librarian = open_small_beach()
    (ann, bo) = (sign_up("ann"), sign_up("bo"))
    offered = ask(ann, "12:00", "13:00", 5)
    booked = book(ann, "12:00", "13:00", 5, title: "ann reads")
    expect booked.status() == 201 and booked.json_at("places") == offered.json_at("places")
    expect booked.text_at("title") == "ann reads"

    id = booked.text_at("id")
    expect ann.get("/bookings/{id}").body == booked.body
    expect librarian.get("/bookings/{id}").body == booked.body
    expect bo.get("/bookings/{id}").body == bo.get("/bookings/unknown").body
    expect bo.get("/bookings/{id}").status() == 404

    expect book(bo, "12:59", "14:00", 5).text_at("error") == "no_shade"
    expect book(bo, "13:00", "14:00", 5).status() == 201
  })
}

test "every reply that shows a booking names its organizer, as they signed up" {
  name = each("Ann", "Мария Иванова", "Ann@Example.COM")
  with_server(() => {
    skip_to("11:54")
    librarian = open_small_beach()
    login = json.object().put("name", name).put("password", "sun and sand").finish()
    organizer = as_user("organizer").with_login(anonymous().post("/join", login))
    expect book(librarian, "12:00", "13:00", 6).text_at("organizer") == "librarian"
    booked = book(organizer, "12:00", "13:00", 3, title: "organizer reads")
    expect booked.text_at("organizer") == name

    path = "/bookings/{booked.text_at("id")}"
    expect organizer.get(path).text_at("organizer") == name
    expect librarian.get(path).text_at("organizer") == name
    expect organizer.get("/bookings").text_at("bookings.0.organizer") == name
    expect librarian.get("/days/{july_1}/bookings").text_at("bookings.1.organizer") == name
    for shared_path in [
      "/offer?date={july_1}&start=13:00&end=14:00&people=1",
      "/days/{july_1}/moves",
    ] {
      reply = librarian.get(shared_path)
      expect reply.status() == 200 and not reply.contains("organizer") and not reply.contains(name)
    }

    skip_to("12:20")
    expect [organizer, librarian][each(0, 1)].post("{path}/end", "").text_at("organizer") == name
  })
}

test "organizers who ask at once never get the same place" {
  with_server(() => {
    librarian = open_small_beach()
    enter_beach(librarian, Beach { ..small_beach(), umbrellas: [] })
    organizers = [sign_up("ann"), sign_up("bo"), sign_up("cy")]
    replies =
      simulate(only: [], () => tasks.map_index(3, i => book(organizers[i], "12:00", "13:00", 3)))
    outcomes =
      replies.map(reply => reply.text_at(if reply.status() == 201 { "places.0" } else { "error" }))
    expect outcomes.sorted() == ["A1", "A2", "no_shade"]
  })
}

test "in a rush, everyone gets a place while there is one" {
  with_long_awning(() => {
    ann = sign_up("ann")
    replies = simulate(only: [], () => tasks.map_index(8, _ => book(ann, "13:00", "14:00", 3)))
    expect Set.of(replies.map(reply => reply.text_at("places.0"))).size == 8
  })
}

test "whatever fails, a confirmed booking is kept and a retry doesn't book twice" {
  with_server(() => {
    _ = open_small_beach()
    ann = sign_up("ann")
    clients = [ann.with_header("idempotency-key", "a"), ann.with_header("idempotency-key", "b")]
    replies = simulate(() => tasks.map_index(2, i => book(clients[i], "12:00", "13:00", 3)))
    for reply in replies {
      if reply.end is :status(201) {
        expect ann.get("/bookings/{reply.text_at("id")}").body == reply.body
      }
    }

    retries = tasks.map_index(2, i => book(clients[i], "12:00", "13:00", 3))
    expect retries.map(reply => reply.text_at("places.0")).sorted() == ["A1", "A2"]
  })
}

test "a repeat of the booking that took the last places gets its first reply" {
  with_server(() => {
    _ = open_small_beach()
    ann = sign_up("ann").with_header("idempotency-key", "a")
    booked = book(ann, "12:00", "13:00", 6)
    expect booked.status() == 201 and book(ann, "12:00", "13:00", 6).body == booked.body
  })
}

test "an organizer or the librarian can cancel a booking, which frees its places" {
  with_server(() => {
    librarian = open_small_beach()
    (ann, bo) = (sign_up("ann"), sign_up("bo"))
    id = book(ann, "12:00", "13:00", 6).text_at("id")
    expect bo.delete("/bookings/{id}").status() == 404
    expect ask(bo, "12:00", "13:00", 6).status() == 409

    expect [ann, librarian][each(0, 1)].delete("/bookings/{id}").status() == 204
    expect ann.get("/bookings/{id}").status() == 404
    expect book(bo, "12:00", "13:00", 6).status() == 201
  })
}

test "a booking can't be cancelled once its set-up has begun" {
  with_server(() => {
    _ = open_small_beach()
    skip_to("12:00")
    ann = sign_up("ann")
    (early, late) = (book(ann, "12:35", "13:00", 3), book(ann, "12:36", "13:00", 3))
    skip_to("12:30")
    expect ann.delete("/bookings/{early.text_at("id")}").text_at("error") == "begun"
    expect ann.delete("/bookings/{late.text_at("id")}").status() == 204
  })
}

fn starts(list: Reply) -> List<Text> {
  List.filled_by(list.int_at("bookings.size"), i => list.text_at("bookings.{i}.start"))
}

test "an organizer lists what they have coming, and the librarian lists a whole day" {
  with_server(() => {
    _ = open_small_beach()
    skip_to("09:00")
    (librarian, ann, bo) = (log_in("librarian"), sign_up("ann"), sign_up("bo"))
    for (client, start, end) in [
      (ann, "13:00", "14:00"),
      (bo, "12:30", "13:00"),
      (ann, "12:00", "12:30"),
    ] {
      expect book(client, start, end, 1).status() == 201
    }

    expect starts(ann.get("/bookings")) == ["12:00", "13:00"]
    skip_to("12:30")
    expect starts(ann.get("/bookings")) == ["13:00"]
    expect starts(librarian.get("/days/{july_1}/bookings")) == ["12:00", "12:30", "13:00"]
    expect ann.get("/days/{july_1}/bookings").status() == 403
  })
}

test "a list of bookings that's too long to send at once is whole, in order, and of one moment" {
  with_server(() => {
    (librarian, ann) = (open_three_mats(), sign_up("Ann"))
    expect book(ann, "15:00", "16:00", 5, july_2).status() == 201
    latest_first = [july_3, july_1].flat_map(date => List.filled_by(100, i => {
      (start, end) = (clock_text(799 - i), clock_text(800 - i))
      book(librarian, start, end, 3, date, "📚".repeat(200)).body
    }))

    whole = `{"bookings":[` + latest_first.reversed().join(",") + "]}"
    expect whole.size > 150_000 and librarian.get("/bookings").body == whole

    (list, closed) = simulate(
      only: [],
      () => tasks.all(
        () => librarian.get("/bookings"),
        () => close(librarian, ["A"], july_1, july_3),
      ),
    )
    expect closed.int_at("reseated.size") == 200
    expect list.body == whole or list.body == whole.replace(`["A"]`, `["B"]`)
  })
}
