// Who may call each route, and what one organizer can learn of another's bookings.
import server/access_test { Customer }
import server/request_search
import server/scenarios { anonymous, move_clock }
import server/two_worlds
import ../clock
import ../main { with_server }
import ../replay { clock_text }
import ./set_ups { open_one_mat, open_small_beach, open_three_mats, sun_table, with_long_awning }
import ./steps {
  ask, book, close, each_at, fill_minutes, july_1, log_in, moves_for, outcome, sign_up, skip_to,
}

with scenarios

fn set_up_organizer(name: Str) -> Customer {
  (organizer, spare, librarian) = (sign_up(name), log_in(name), log_in("librarian"))
  expect librarian.put("/sun", sun_table).status() == 204
  expect ask(organizer, "13:30", "13:40", 1).status() == 200
  title = "{name} reads"
  expect book(organizer, "13:00", "13:30", title: title).status() == 201

  // One gathering is under way, so that it can be ended early.
  soon = clock.Now.at(Clock.now()).minute + 7
  id = book(organizer, clock_text(soon), clock_text(soon + 20), title: title).text_at("id")
  move_clock(2m)
  expect organizer.post("/bookings/{id}/end", "").status() == 200
  closed = close(librarian, ["A1"], hours: ("13:20", "15:00"))
  expect closed.status() == 201
  Customer {
    people: [organizer],
    staff: [librarian],
    staff_only: [
      "PUT /beach",
      "PUT /sun",
      "GET /days/:date/bookings",
      "POST /closures",
      "DELETE /closures/:id",
    ],
    leavers: [(spare, spare.new_request("POST", "/logout", ""))],
  }
}

test "each route keeps organizers apart" {
  set_time_limit(5m)

  // Everyone shares one beach, and so its closures, its offers and its list of moves.
  access_test.run(with_long_awning, set_up_organizer, [
    :shared_reply("GET /beach"),
    :shared_reply("GET /closures"),
    :shared_reply("GET /offer"),
    :shared_reply("GET /days/:date/moves"),
  ])
}

test "no sequence of requests breaks a rule or panics" (seed: request_search.Seed) {
  request_search.run(with_long_awning, seed, set_up_organizer)
}

type Secret = organizer | title | id

// The secret booking has the beach's last place and its only umbrella, so it shows in the moves,
// and it's the reason that Bo is refused.
test "Bo can't tell a booking's organizer, title or id" {
  set_time_limit(120s)
  secret = each(Secret.all)
  two_worlds.run(with_server, worlds => {
    _ = open_small_beach()
    (ann, bo, cy) = (sign_up("ann"), sign_up("bo"), sign_up("cy"))
    expect book(bo, "12:00", "14:00", 6, title: "bo reads").status() == 201
    booked = worlds.secretly_either(
      owner: ann,
      outsiders: [bo, anonymous()],
      () => book(ann, "12:00", "13:00", 3, title: "Pippi"),
      () => match secret {
        :organizer => book(cy, "12:00", "13:00", 3, title: "Pippi")
        :title => book(ann, "12:00", "13:00", 3, title: "Moomins")
        :id => {
          first = book(ann, "12:00", "13:00", 3, title: "Pippi")
          expect ann.delete("/bookings/{first.text_at("id")}").status() == 204
          book(ann, "12:00", "13:00", 3, title: "Pippi")
        }
      },
    )

    expect moves_for(bo) == ["11:55 put_up Red", "13:00 put_away Red"]
    expect ask(bo, "12:30", "13:30", 3).text_at("error") == "no_shade"
    expect book(bo, "12:30", "13:30", 3).text_at("error") == "no_shade"
    expect ask(bo, "13:05", "13:30", 3).status() == 200
    expect book(bo, "13:05", "13:30", 3).status() == 201

    path = "/bookings/{booked.text_at("id")}"
    for reply in [bo.get(path), bo.delete(path), bo.post("{path}/end", "")] {
      expect reply.status() == 404
    }
  })
}

// A full date is too much for `two_worlds`, so this compares the two refusals itself.
test "Bo can't tell whose booking filled a date" {
  with_server(() => {
    fill_minutes(open_one_mat(), july_1, 600, 179)
    (ann, bo, cy) = (sign_up("ann"), sign_up("bo"), sign_up("cy"))
    refusals_seen = [ann, cy].map(holder => {
      id = book(holder, "14:00", "15:00").text_at("id")
      replies = [ask(bo, "15:00", "16:00"), book(bo, "15:00", "16:00")]
      expect replies.all(reply => outcome(reply) == "409 day_full")
      expect holder.delete("/bookings/{id}").status() == 204
      replies.map(reply => reply.body)
    })

    expect refusals_seen[0] == refusals_seen[1]
  })
}

type Fate = reseated | ended | cancelled

// Bo has A later in the day, so the closure hits him too.
test "Bo can't tell the organizer or title of another booking that a closure hit" {
  set_time_limit(120s)
  fate = each(Fate.all)
  two_worlds.run(with_server, worlds => {
    skip_to("09:00")
    librarian = open_three_mats()
    (ann, bo, cy) = (sign_up("ann"), sign_up("bo"), sign_up("cy"))
    expect book(bo, "14:00", "15:00").status() == 201
    booked = worlds.secretly_either(
      owner: ann,
      outsiders: [bo, anonymous()],
      () => book(ann, "10:00", "11:00", 3, title: "Pippi"),
      () => book(cy, "10:00", "11:00", 3, title: "Moomins"),
    )

    if fate == :ended { skip_to("10:20") }
    things: List<Text> = if fate == :cancelled { ["A", "B", "C"] } else { ["A"] }
    closed = close(librarian, things, force: true)
    expect each_at(closed, fate.name, "start").last() == "10:00"

    list = bo.get("/closures")
    expect Fate.all.flat_map(it => each_at(list, "closures.0.{it.name}", "organizer")) == ["bo"]
    expect bo.post("/bookings/{booked.text_at("id")}/end", "").status() == 404
  })
}
