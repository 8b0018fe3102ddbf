// The volunteers' list, and ending a gathering early.
import server/scenarios
import ../beach { Beach }
import ../main { with_server }
import ../samples { small_beach }
import ./set_ups { enter_beach, open_small_beach, open_with_red_booked, three_mats }
import ./steps { book, july_1, log_in, moves_for, sign_up, skip_to }

with scenarios

test "volunteers get the day's moves in order, and a cancellation changes them" {
  with_server(() => {
    _ = open_small_beach()
    (ann, volunteer) = (sign_up("ann"), sign_up("vi"))
    expect moves_for(volunteer).is_empty()
    expect book(ann, "12:00", "14:00", 6).status() == 201
    second = book(ann, "13:05", "14:00", 3).text_at("id")
    expect book(ann, "12:00", "13:00", 3).status() == 201

    // The umbrella goes straight from one group to the next.
    expect moves_for(volunteer) == ["11:55 put_up Red", "13:00 put_up Red", "14:00 put_away Red"]

    expect ann.delete("/bookings/{second}").status() == 204
    list = volunteer.get("/days/{july_1}/moves")
    expect list.int_at("moves.size") == 2
    expect list.json_at("moves.0")
      == `{"time":"11:55","umbrella":"Red","action":"put_up","to":{"x":1620,"y":300}}`
    expect list.json_at("moves.1")
      == `{"time":"13:00","umbrella":"Red","action":"put_away","to":{"x":2900,"y":100}}`
  })
}

test "a gathering that ends early frees its place, and its umbrella is put away" {
  with_server(() => {
    _ = open_small_beach()
    skip_to("11:54")
    (ann, bo) = (sign_up("ann"), sign_up("bo"))
    expect book(ann, "12:00", "14:00", 6).status() == 201
    id = book(ann, "12:00", "14:00", 3).text_at("id")
    expect ann.post("/bookings/{id}/end", "").text_at("error") == "not_begun"

    (now, end) = each(("11:55", "12:01"), ("12:20", "12:21"))
    skip_to(now)
    expect bo.post("/bookings/{id}/end", "").status() == 404
    expect ann.post("/bookings/{id}/end", "").text_at("end") == end
    expect moves_for(bo) == ["11:55 put_up Red", "{end} put_away Red"]
    expect book(bo, "12:30", "13:00", 3).text_at("places.0") == "B1"

    skip_to(end)
    expect ann.post("/bookings/{id}/end", "").text_at("error") == "over"
  })
}

test "ending early leaves the moves that are already made in their order" {
  with_server(() => {
    skip_to("11:54")
    librarian = open_small_beach()
    var open_sand = Beach { ..small_beach(), awnings: [] }
    open_sand.umbrellas.push(samples.umbrella("Blue", 2_900, 300))
    enter_beach(librarian, open_sand)

    ann = sign_up("ann")
    first = book(ann, "12:00", "13:00", 3).text_at("id")
    expect book(ann, "12:00", "13:00", 3).status() == 201
    skip_to("12:20")
    made = moves_for(ann)[..2]
    expect made.all(move => move.starts_with("11:55 put_up"))
    expect ann.post("/bookings/{first}/end", "").status() == 200
    expect moves_for(ann)[..2] == made
  })
}

test "an umbrella is put away at its home as that is now, or with no spot once it's gone" {
  with_server(() => {
    (librarian, booked) = open_with_red_booked("12:00")
    path = "/days/{july_1}/moves"
    put_up = `{"time":"09:55","umbrella":"Red","action":"put_up","to":{"x":2290,"y":870}}`
    expect librarian.get(path).json_at("moves")
      == `[`
        + put_up
        + `,{"time":"12:00","umbrella":"Red","action":"put_away","to":{"x":100,"y":100}}]`

    var changed = three_mats()
    changed.umbrellas[0].y = 300
    enter_beach(librarian, changed)
    expect librarian.get(path).json_at("moves.1.to") == `{"x":100,"y":300}`

    changed.umbrellas.retain(umbrella => umbrella.name != "Red")
    enter_beach(librarian, changed)
    expect librarian.get(path).json_at("moves")
      == `[` + put_up + `,{"time":"12:00","umbrella":"Red","action":"put_away"}]`
    expect log_in("Ann").get("/bookings/{booked.text_at("id")}").body == booked.body
  })
}
