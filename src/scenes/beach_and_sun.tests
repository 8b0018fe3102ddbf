// Entering the beach and the sun's table, and changes to them that would spoil a booking.
import json
import tasks
import server/scenarios { anonymous }
import ../beach { Beach, Place }
import ../main { with_server }
import ../samples { small_beach }
import ./set_ups { enter_beach, open_small_beach, open_three_mats, sun_table, three_mats }
import ./steps { ask, book, july_1, july_2, log_in, outcome, sign_up, skip_to }

with scenarios

test "only the librarian enters the beach, and it has to make sense" {
  with_server(() => {
    (librarian, ann) = (log_in("librarian"), sign_up("ann"))
    beach = json.encode(small_beach())
    expect ann.put("/beach", beach).status() == 403
    expect librarian.put("/beach", beach).status() == 204

    expect librarian.put("/beach", beach.replace("A2", "A1")).text_at("message")
      == "two things are named A1"
    expect librarian.put("/beach", beach.replace(`"radius":140`, `"radius":0`)).text_at("field")
      == "umbrellas[0].radius"
    expect ann.get("/beach").body == beach
  })
}

test "only the librarian enters the sun's table, and it has to make sense" {
  with_server(() => {
    librarian = log_in("librarian")
    expect anonymous().put("/sun", sun_table).status() == 401
    expect sign_up("ann").put("/sun", sun_table).status() == 403
    expect librarian.put("/sun", sun_table).status() == 204

    expect librarian.put("/sun", sun_table.replace("210", "361")).text_at("field")
      == "readings[3].azimuth"
    expect librarian.put("/sun", sun_table.replace("15:00", "12:00")).body
      == `{"error":"repeated_time","message":"2028-07-01 has two readings for one time"}`
  })
}

test "a table replaces only the dates that it mentions" {
  with_server(() => {
    (librarian, ann) = (log_in("librarian"), sign_up("ann"))
    expect ann.get("/days/{july_1}/sun").status() == 404
    expect librarian.put("/sun", sun_table).status() == 204
    expect librarian.put("/sun", sun_table.replace("07-01", "07-02")).status() == 204

    one_row = `{"readings":[{"date":"2028-07-02","time":"09:00","azimuth":85.5,"elevation":34.25}]}`
    expect librarian.put("/sun", one_row).status() == 204
    expect ann.get("/days/{july_2}/sun").body == one_row
    expect ann.get("/days/{july_1}/sun").int_at("readings.size") == 4
    expect ann.get("/days/{july_1}/sun").text_at("readings.0.time") == "12:00"
  })
}

test "the librarian can't take a booking's shade away until it has ended" {
  with_server(() => {
    librarian = open_small_beach()
    id = book(sign_up("ann"), "12:00", "13:00", 6).text_at("id")
    (path, body) = each(
      ("/beach", json.encode(Beach { ..small_beach(), awnings: [] })),
      ("/sun", sun_table.replace("165", "100")),
    )
    refused = librarian.put(path, body)
    expect refused.status() == 409
      and refused.text_at("message")
        == "this would spoil booking {id} on 2028-07-01 at 12:00: it isn't shaded throughout"
    expect ask(librarian, "12:00", "13:00", 6).text_at("error") == "no_shade"
    expect librarian.get("/beach").int_at("awnings.size") == 1
    expect librarian.get("/days/{july_1}/sun").json_at("readings.0.azimuth") == "165"
    expect librarian.put("/sun", sun_table.replace("165", "166")).status() == 204

    skip_to("12:59")
    expect log_in("librarian").put(path, body).status() == 409
    skip_to("13:00")
    expect log_in("librarian").put(path, body).status() == 204
  })
}

test "a booking and a change to the beach that would spoil it never both succeed" {
  with_server(() => {
    (librarian, ann) = (open_small_beach(), sign_up("ann"))
    bare = json.encode(Beach { ..small_beach(), awnings: [], umbrellas: [] })
    statuses = simulate(only: [], () => tasks.map_index(2, i => {
      if i == 0 {
        book(ann, "12:00", "13:00", 6).status()
      } else {
        librarian.put("/beach", bare).status()
      }
    }))

    expect statuses == [201, 409] or statuses == [409, 204]
  })
}

test "the librarian may move a booked place, so long as the booking stays good" {
  with_server(() => {
    (librarian, ann) = (open_three_mats(), sign_up("Ann"))
    booked = book(ann, "10:00", "11:00", 3)
    expect booked.json_at("places") == `["A"]`
    id = booked.text_at("id")

    var moved = three_mats()
    moved.places[0].y = 1_400
    enter_beach(librarian, moved)
    expect ann.get("/bookings/{id}").body == booked.body

    a = moved.places[0]
    for (place, fault) in [
      (Place { ..a, name: "A1" }, "one of its places is gone"),
      (Place { ..a, seats: 2 }, "it has too few seats"),
      (Place { ..a, x: 1_800 }, "it isn't shaded throughout"),
    ] {
      var changed = copy moved
      changed.places[0] = place
      refused = librarian.put("/beach", json.encode(changed))
      expect outcome(refused) == "409 spoils_booking"
      expect refused.text_at("message")
        == "this would spoil booking {id} on 2028-07-01 at 10:00: {fault}"
    }

    expect ann.get("/beach").body == json.encode(moved)
  })
}
