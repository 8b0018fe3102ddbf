// Opening the data that earlier versions of the program saved.
import server/scenarios
import ../main { with_server_on }
import ./reseating { expect_a_closes_and_reopens }
import ./steps {
  book, close, closures_for, july_1, july_2, july_3, log_in, no_bookings, outcome, seating, sign_up,
  skip_to,
}

with scenarios

// A scene can't check a password that was hashed outside it, so this adds a second librarian, who's
// named deputy.
fn with_older_data(files: [(Str, [u8])], scene: fn()) { with_server_on(files, "deputy", scene) }

// The store's files from before organizers had limits on a date. On the beach of `open_one_mat`,
// Ann, Bo, Cy and Di each have 50 one-minute bookings on July 1, in turn from 10:00 to 13:20.
const before_limits = embed "../../test/before_limits/"

test "bookings that were saved beyond the limits stay, with their names, and count" {
  with_older_data(before_limits, () => {
    skip_to("09:00")
    (librarian, newcomer) = (log_in("deputy"), sign_up("Nia"))
    day = librarian.get("/days/{july_1}/bookings")
    expect day.int_at("bookings.size") == 200
    for i in 0..200 {
      expect day.text_at("bookings.{i}.organizer") == ["Ann", "Bo", "Cy", "Di"][i / 50]
    }

    expect outcome(book(librarian, "15:00", "16:00")) == "409 day_full"
    expect librarian.delete("/bookings/{day.text_at("bookings.199.id")}").status() == 204
    expect outcome(book(newcomer, "15:00", "16:00")) == "409 day_full"
    expect book(librarian, "15:00", "16:00").status() == 201

    skip_to("09:58")
    expect librarian.post("/bookings/{day.text_at("bookings.0.id")}/end", "").text_at("organizer")
      == "Ann"
  })
}

// The store's files from before there were closures. They have the beach and the sun of
// `open_three_mats`, and these bookings, as that program showed them.
const before_closures = embed "../../test/before_closures/"

const booked_before_closures: List<Text> = [
  `{"id":"0664a32eb28838d8c56b035efbb617f7","organizer":"Ann","title":"Story hour","date":"2028-07-01","start":"10:00","end":"11:00","people":3,"places":["A"],"umbrellas":[]}`,
  `{"id":"0664a32eb290082ab096b8bdd5ab5dbe","organizer":"Ann","title":"Story hour","date":"2028-07-02","start":"10:00","end":"11:00","people":3,"places":["A"],"umbrellas":[]}`,
  `{"id":"0664a32eb293f0f77fd90814078cd117","organizer":"Ann","title":"Story hour","date":"2028-07-03","start":"10:00","end":"11:00","people":5,"places":["C"],"umbrellas":[{"umbrella":"Red","x":2290,"y":870,"from":"09:55","until":"11:00"}]}`,
]

test "data from before closures opens as it was, and its bookings can be reseated" {
  with_older_data(before_closures, () => {
    librarian = log_in("deputy")
    days = [july_1, july_2, july_3].map(date => librarian.get("/days/{date}/bookings"))
    expect days.map(day => day.json_at("bookings")) == booked_before_closures.map(it => "[{it}]")
    expect librarian.get("/closures").body == `{"closures":[]}`

    ids = days.map(day => day.text_at("bookings.0.id"))
    expect_a_closes_and_reopens(librarian, librarian, ids[0], ids[1])
  })
}

// The store's files from before closures had reports. On the beach of `open_three_mats`, Ann booked
// A, and a closure reseated her on B.
const before_reports = embed "../../test/before_reports/"

test "a closure from before there were reports has three empty lists" {
  with_older_data(before_reports, () => {
    (librarian, id) = (log_in("deputy"), "0664a3d65a9379b21fd494db5ff9b4bc")
    fields = `"things":["A"],"first_date":"2028-07-01","last_date":"2028-07-01","reason":"soaked"`
    saved = "\{\"id\":\"{id}\",{fields},{no_bookings}}"
    expect closures_for(librarian) == [saved] and closures_for(sign_up("Nia")) == [saved]
    expect seating(librarian.get("/days/{july_1}/bookings"), "bookings") == ["Ann B"]

    closed = close(librarian, ["B"])
    expect seating(closed, "reseated") == ["Ann C Red"]
    expect closures_for(librarian) == [saved, closed.body]
    expect librarian.delete("/closures/{id}").status() == 204
    expect closures_for(librarian) == [closed.body]
  })
}
