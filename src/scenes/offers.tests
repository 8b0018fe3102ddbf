// What a group is offered, and how much notice it has to give.
import server/scenarios { anonymous }
import ../main { with_server }
import ../samples { small_beach }
import ./set_ups { enter_beach, open_small_beach, open_three_mats, sun_table }
import ./steps { ask, book, close, july_2, outcome, seating, sign_up, skip_to }

with scenarios

test "an offer has places that stay shaded, or says why there's none" {
  with_server(() => {
    _ = open_small_beach()
    ann = sign_up("ann")
    expect ask(ann, "12:00", "14:00", 6).body
      == `{"date":"2028-07-01","start":"12:00","end":"14:00","people":6,"places":["A1","A2"],"umbrellas":[]}`

    expect ask(ann, "12:00", "14:00", 7).text_at("error") == "no_shade"
    expect ask(ann, "11:59", "14:00", 1).text_at("error") == "no_sun"
    expect ask(ann, "14:00", "15:01", 1).text_at("error") == "no_sun"
    expect ask(ann, "13:00", "13:00", 1).text_at("error") == "bad_times"
    expect ask(ann, "12:00", "13:00", 0).status() == 400
    expect ask(anonymous(), "12:00", "13:00", 1).status() == 401
  })
}

test "a group gets an umbrella once the awning is full, and nobody else gets that one" {
  with_server(() => {
    librarian = open_small_beach()
    var larger = small_beach()
    larger.places.push(samples.mat("C1", 2_200, 450))
    enter_beach(librarian, larger)

    ann = sign_up("ann")
    expect book(ann, "12:00", "14:00", 6).json_at("umbrellas") == "[]"
    sunny = book(ann, "12:00", "13:00", 3)
    expect sunny.text_at("places.0") == "B1"
    expect sunny.json_at("umbrellas")
      == `[{"umbrella":"Red","x":1620,"y":300,"from":"11:55","until":"13:00"}]`

    expect book(ann, "12:30", "13:30", 3).text_at("error") == "no_shade"
    expect book(ann, "13:04", "14:00", 3).text_at("error") == "no_shade"
    expect book(ann, "13:05", "14:00", 3).text_at("umbrellas.0.from") == "13:00"
  })
}

test "volunteers need five minutes' notice" {
  with_server(() => {
    _ = open_small_beach()
    skip_to("12:30")
    ann = sign_up("ann")
    expect ask(ann, "12:35", "13:00", 1).text_at("error") == "too_late"
    expect ask(ann, "12:36", "13:00", 1).status() == 200
  })
}

test "volunteers need their notice across midnight too" {
  with_server(() => {
    skip_to("23:58")
    night = sun_table.replace("07-01", "07-02").replace("12:00", "00:00").replace("13:00", "01:00")
    librarian = open_small_beach()
    expect librarian.put("/sun", night).status() == 204
    expect book(librarian, "00:01", "00:30", date: july_2).status() == 409
  })
}

test "a place isn't handed between umbrellas, and the next booking needs time for its set-up" {
  with_server(() => {
    (librarian, ann) = (open_three_mats(), sign_up("Ann"))
    expect close(librarian, ["Red"], hours: ("12:25", "17:00")).status() == 201
    expect close(librarian, ["Blue"], hours: ("09:00", "11:00")).status() == 201

    expect outcome(book(ann, "10:30", "13:00", 5)) == "409 no_shade"
    expect book(ann, "10:30", "12:00", 5).text_at("umbrellas.0.from") == "10:25"
    expect outcome(book(ann, "12:00", "13:00", 5)) == "409 no_shade"
    expect book(ann, "12:05", "13:00", 5).text_at("umbrellas.0.from") == "12:00"
    expect seating(ann.get("/bookings"), "bookings") == ["Ann C Red", "Ann C Blue"]
  })
}
