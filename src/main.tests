// These tests run the real server on a simulated network, disk and clock, which starts on
// 2027-03-01 just after 11:00 in Bulgaria.
import time
import server/scenarios { Reply, TestClient, kill, move_clock, power_loss, start }
import ./beach { Awning, Beach }
import ./replay { clock_text }
import ./samples
import ./scenes/reseating { expect_a_closes_and_reopens }
import ./scenes/set_ups {
  enter_beach, enter_sun, open_three_mats, open_with_red_booked, steady_sun, three_mats,
}
import ./scenes/steps {
  ask, book, close, closures_for, fill_minutes, july_1, july_2, july_3, log_in, moves_for,
  no_bookings, outcome, seating, sign_up, skip_to,
}

pub fn with_server(scene: fn()) { with_server_on([], "librarian", scene) }

// The disk starts with these files, and `librarian` is the name of an account that the server adds.
pub fn with_server_on(files: [(Str, [u8])], librarian: Str, scene: fn()) {
  (name, password) = ("LIBRARIAN_NAME={librarian}", "LIBRARIAN_PASSWORD={librarian} password")
  scenarios.run(main, settings: [name, password], files: files, scene)
}

// A scene can't check a password that was hashed outside it, so this adds a second librarian, who's
// named deputy.
fn with_older_data(files: [(Str, [u8])], scene: fn()) { with_server_on(files, "deputy", scene) }

// The store's files from before organizers had limits on a date. On the beach of `open_one_mat`,
// Ann, Bo, Cy and Di each have 50 one-minute bookings on July 1, in turn from 10:00 to 13:20.
const before_limits = embed "../test/before_limits/"

test "bookings that were saved beyond the limits stay, with their names, and count" with scenarios {
  with_older_data(before_limits, () => {
    skip_to("09:00")
    (librarian, newcomer) = (log_in("deputy"), sign_up("Nia"))
    day = librarian.get("/days/{july_1}/bookings")
    expect day.int_at("bookings.size") == 200
    for i in 0..200 {
      expect day.text_at("bookings.{i}.organizer") == ["Ann", "Bo", "Cy", "Di"][i / 50]
    }

    expect outcome(book(librarian, "15:00", "16:00")) == "409 day_full"
    expect librarian.delete("/bookings/{day.text_at("bookings.199.id")}").status() == 204
    expect outcome(book(newcomer, "15:00", "16:00")) == "409 day_full"
    expect book(librarian, "15:00", "16:00").status() == 201

    skip_to("09:58")
    expect librarian.post("/bookings/{day.text_at("bookings.0.id")}/end", "").text_at("organizer")
      == "Ann"
  })
}

// The store's files from before there were closures. They have the beach and the sun of
// `open_three_mats`, and these bookings, as that program showed them.
const before_closures = embed "../test/before_closures/"

const booked_before_closures: List<Text> = [
  `{"id":"0664a32eb28838d8c56b035efbb617f7","organizer":"Ann","title":"Story hour","date":"2028-07-01","start":"10:00","end":"11:00","people":3,"places":["A"],"umbrellas":[]}`,
  `{"id":"0664a32eb290082ab096b8bdd5ab5dbe","organizer":"Ann","title":"Story hour","date":"2028-07-02","start":"10:00","end":"11:00","people":3,"places":["A"],"umbrellas":[]}`,
  `{"id":"0664a32eb293f0f77fd90814078cd117","organizer":"Ann","title":"Story hour","date":"2028-07-03","start":"10:00","end":"11:00","people":5,"places":["C"],"umbrellas":[{"umbrella":"Red","x":2290,"y":870,"from":"09:55","until":"11:00"}]}`,
]

test "data from before closures opens as it was, and its bookings can be reseated" with scenarios {
  with_older_data(before_closures, () => {
    librarian = log_in("deputy")
    days = [july_1, july_2, july_3].map(date => librarian.get("/days/{date}/bookings"))
    expect days.map(day => day.json_at("bookings")) == booked_before_closures.map(it => "[{it}]")
    expect librarian.get("/closures").body == `{"closures":[]}`

    ids = days.map(day => day.text_at("bookings.0.id"))
    expect_a_closes_and_reopens(librarian, librarian, ids[0], ids[1])
  })
}

test "an organizer can look up that a closure reseated them and why, even after a crash"
    with scenarios {
  with_server(() => {
    (librarian, ann) = (open_three_mats(), sign_up("Ann"))
    booked = book(ann, "10:00", "11:00", 3, title: "Story hour")
    closed = close(librarian, ["A"], reason: "soaked")
    list = ann.get("/closures")
    expect list.body == `{"closures":[` + closed.body + "]}"
    expect list.text_at("closures.0.reason") == "soaked"
    expect list.json_at("closures.0.reseated") == "[{booked.body.replace(`["A"]`, `["B"]`)}]"
    expect list.json_at("closures.0.ended") == "[]" and list.json_at("closures.0.cancelled") == "[]"

    power_loss()
    start([])
    expect ann.get("/closures").body == list.body
  })
}

test "a booking that a closure cancelled is gone, but is listed as it was" with scenarios {
  with_server(() => {
    (librarian, ann) = (open_three_mats(), sign_up("Ann"))
    booked = book(ann, "10:00", "11:00", 5)
    expect close(librarian, ["C"], force: true).status() == 201
    expect ann.get("/bookings/{booked.text_at("id")}").status() == 404
    expect ann.get("/bookings").body == `{"bookings":[]}` and moves_for(ann).is_empty()

    list = ann.get("/closures")
    expect list.json_at("closures.0.cancelled") == "[{booked.body}]"
    expect seating(list, "closures.0.cancelled") == ["Ann C Red"]
    expect ["from", "until"].map(
      field => list.text_at("closures.0.cancelled.0.umbrellas.0.{field}")
    ) == ["09:55", "11:00"]

    var smaller = three_mats()
    smaller.places.retain(place => place.name != "C")
    smaller.umbrellas.retain(umbrella => umbrella.name != "Red")
    enter_beach(librarian, smaller)
    expect ann.get("/closures").body == list.body

    // It doesn't count toward her 10.
    fill_minutes(ann, july_1, 600, 10)
  })
}

test "a booking that two closures hit stays under both, until each is lifted" with scenarios {
  with_server(() => {
    (librarian, ann) = (open_three_mats(), sign_up("Ann"))
    id = book(ann, "10:00", "11:00", 3).text_at("id")
    (first, second) = (close(librarian, ["A"]), close(librarian, ["B"]))
    expect seating(first, "reseated") == ["Ann B"] and seating(second, "reseated") == ["Ann C Red"]
    expect closures_for(ann) == [first.body, second.body]

    expect ann.delete("/bookings/{id}").status() == 204
    expect closures_for(ann) == [first.body, second.body]
    expect librarian.delete("/closures/{first.text_at("id")}").status() == 204
    expect closures_for(ann) == [second.body]
  })
}

test "a closure shows the end that it gave a gathering, until midnight" with scenarios {
  with_server(() => {
    (librarian, booked) = open_with_red_booked("10:20")
    ann = log_in("Ann")
    closed = close(librarian, ["Red"], hours: ("11:00", "17:00"), force: true)
    expect closed.text_at("ended.0.end") == "11:00" and closures_for(ann) == [closed.body]

    skip_to("10:30")
    expect ann.post("/bookings/{booked.text_at("id")}/end", "").text_at("end") == "10:31"
    skip_to("23:59")
    expect closures_for(ann) == [closed.body]
    skip_to("00:00", july_2)
    expect closures_for(ann).is_empty()
  })
}

// The store's files from before closures had reports. On the beach of `open_three_mats`, Ann booked
// A, and a closure reseated her on B.
const before_reports = embed "../test/before_reports/"

test "a closure from before there were reports has three empty lists" with scenarios {
  with_older_data(before_reports, () => {
    (librarian, id) = (log_in("deputy"), "0664a3d65a9379b21fd494db5ff9b4bc")
    fields = `"things":["A"],"first_date":"2028-07-01","last_date":"2028-07-01","reason":"soaked"`
    saved = "\{\"id\":\"{id}\",{fields},{no_bookings}}"
    expect closures_for(librarian) == [saved] and closures_for(sign_up("Nia")) == [saved]
    expect seating(librarian.get("/days/{july_1}/bookings"), "bookings") == ["Ann B"]

    closed = close(librarian, ["B"])
    expect seating(closed, "reseated") == ["Ann C Red"]
    expect closures_for(librarian) == [saved, closed.body]
    expect librarian.delete("/closures/{id}").status() == 204
    expect closures_for(librarian) == [closed.body]
  })
}

test "a list of closures that's too long to send at once arrives whole" with scenarios {
  with_server(() => {
    librarian = open_three_mats()
    for minute in 600..800 {
      (start, end) = (clock_text(minute), clock_text(minute + 1))
      expect book(librarian, start, end, 3, title: "я".repeat(200)).status() == 201
    }

    closed = [close(librarian, ["A"]).body, close(librarian, ["B"], force: true).body]
    expect closed.all(body => body.size > 100_000)
    expect librarian.get("/closures").body == `{"closures":[` + closed.join(",") + "]}"
  })
}

test "the reason for a cancellation can be looked up until its closure's last date has ended"
    with scenarios {
  with_server(() => {
    skip_to("08:30")
    (librarian, ann, bob) = (open_three_mats(), sign_up("Ann"), sign_up("Bob"))
    booked = book(ann, "10:00", "12:00", 5)
    expect booked.json_at("places") == `["C"]` and booked.text_at("umbrellas.0.umbrella") == "Red"
    hours = ("09:00", "09:58")
    wind = close(librarian, ["Red", "Blue"], hours: hours, force: true, reason: "wind")
    expect wind.json_at("cancelled") == "[{booked.body}]" and wind.text_at("reason") == "wind"

    skip_to("09:59")
    expect closures_for(ann) == [wind.body]
    expect closures_for(bob) == [wind.body.replace(booked.body, "")]
    offered = ask(ann, "10:05", "12:00", 5)
    expect offered.json_at("places") == `["C"]` and offered.text_at("umbrellas.0.umbrella") == "Red"
    again = close(librarian, ["Red", "Blue"], hours: hours, force: true, reason: "wind")
    expect outcome(again) == "409 too_late"

    skip_to("13:00")
    later = close(librarian, ["A"], july_2)
    kill()
    start([])
    skip_to("23:59")
    expect closures_for(ann) == [wind.body, later.body]
    skip_to("00:00", july_2)
    expect closures_for(ann) == [later.body]
    expect librarian.delete("/closures/{wind.text_at("id")}").status() == 404
  })
}

// The 115 dates from 1 June 2028.
fn season() -> List<Text> {
  first = time.Date { year: 2028, month: 6, day: 1 }
  first.through(time.Date { ..first, month: 9, day: 23 }).map(date => "{date}")
}

// Closes a mat for the season, and expects each of its bookings to move to the other and no more.
fn expect_season_moves(librarian: TestClient, booked: [Reply], from: Str, to: Str) {
  expect booked.all(
    it => it.json_at("places") == "[\"{from}\"]" and it.json_at("umbrellas") == "[]"
  )
  closed = close(librarian, [from], "2028-06-01", "2028-09-23")
  expect closed.status() == 201
  expect closed.json_at("reseated")
    == "[{booked.map(it => it.body.replace("[\"{from}\"]", "[\"{to}\"]")).join(",")}]"
}

test "under a large awning, umbrellas don't hold up a closure that needs none" with scenarios {
  with_server(() => {
    librarian = log_in("librarian")
    var layout = samples.large_beach(100, 40)
    layout.awnings.push(Awning {
      name: "Big",
      x: 4_700,
      y: 4_700,
      width: 2_800,
      depth: 1_900,
      height: 400,
    })

    enter_beach(librarian, layout)
    enter_sun(librarian, season(), [(18, 275.9, 28.4), (19, 285.4, 17.6)])
    booked = season().map(date => book(librarian, "18:00", "19:00", 3, date))

    layout.umbrellas = samples.thirty_umbrellas(300)
    enter_beach(librarian, layout)
    expect ask(librarian, "18:00", "19:00", 3).json_at("places") == `["P6"]`
    expect_season_moves(librarian, booked, "P5", "P6")
  })
}

test "far-off mats that touch don't hold up a closure that needs no umbrella" with scenarios {
  with_server(() => {
    librarian = log_in("librarian")
    var layout = samples.large_beach(98, 0)
    layout.places = three_mats().places[..2] + layout.places
    layout.awnings = three_mats().awnings
    layout.umbrellas = samples.thirty_umbrellas(200)
    enter_beach(librarian, layout)
    enter_sun(librarian, season(), steady_sun)
    booked = season().flat_map(date => {
      [10, 12, 14].map(hour => book(librarian, "{hour}:00", "{hour + 1}:00", 3, date))
    })

    expect_season_moves(librarian, booked, "A", "B")
  })
}

test "where mats touch, a large group is seated or refused in time" with scenarios {
  with_server(() => {
    librarian = log_in("librarian")
    layout = Beach { ..samples.large_beach(100, 0), umbrellas: samples.thirty_umbrellas(500) }
    enter_beach(librarian, layout)
    enter_sun(librarian, [july_1], [(10, 101.6, 45.8), (11, 115.9, 56.2)])

    offered = ask(librarian, "10:00", "11:00", 100)
    expect offered.int_at("places.size") == 34 and offered.int_at("umbrellas.size") == 3
    expect outcome(ask(librarian, "10:00", "11:00", 300)) == "409 no_shade"
    expect outcome(book(librarian, "10:00", "11:00", 300)) == "409 no_shade"
  })
}

test "just after the clock is set back, a booking at the edge of the notice is answered"
    with scenarios {
  with_server(() => {
    skip_to("10:20")
    _ = open_three_mats()
    ann = sign_up("Ann")
    expect outcome(book(ann, "12:30", "12:50")) == "201"
    move_clock(-50s)
    expect outcome(book(ann, "10:25", "10:50")) == "409 too_late"
    expect outcome(book(ann, "10:26", "10:50")) == "201"
  })
}

type Searcher = booking | closure

// It's 10:20:01 at the last write. Ann has A from 10:25, and Bob has B from 10:30, so whether her
// set-up has begun decides what a search for him is given.
test "however far the clock is set back, a request that searches is answered by one time"
    with scenarios {
  searcher = each(Searcher.all)
  (seconds, has_begun) =
    each((0, true), (2, true), (30, true), (59, true), (61, false), (3_600, false))
  is_restarted = each(false, true)
  with_server(() => {
    skip_to("09:00")
    (librarian, ann, bob) = (open_three_mats(), sign_up("Ann"), sign_up("Bob"))
    expect book(ann, "10:25", "11:00", 3).status() == 201
    skip_to("10:20")
    expect book(bob, "10:30", "11:00", 3).status() == 201
    move_clock(-1s * seconds)
    if is_restarted {
      kill()
      start([])
    }

    is_late = if is_restarted { seconds == 0 } else { has_begun }
    match searcher {
      :booking => expect outcome(book(bob, "10:25", "10:30"))
        == if is_late { "409 too_late" } else { "201" }
      :closure => {
        closed = close(librarian, ["A", "B"], force: true)
        expect seating(closed, "ended") == if is_late { ["Ann A"] } else { [] }
        expect seating(closed, "reseated") == if is_late { ["Bob C Red"] } else { ["Ann C Red"] }
      }
    }
  })
}
