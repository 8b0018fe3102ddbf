// Whole days on random beaches, traced against the real sun by the model in replay.tests.
import json
import random
import server/scenarios { TestClient }
import ../main { with_server }
import ../replay { clock_text }
import ./steps { book, close, closures_for, july_1, log_in, moves_for, skip_to }

with scenarios

// The scene starts at this time on 1 July, and is given the librarian. Afterward, the model in
// replay.tests follows that day's moves and looks at every group's shade.
fn with_real_sun(layout: replay.Layout, local_time: Str, scene: fn(TestClient)) {
  with_server(() => {
    skip_to(local_time)
    librarian = log_in("librarian")
    expect librarian.put("/beach", json.encode(layout)).status() == 204
    expect librarian.put("/sun", replay.real_sun_table()).status() == 204
    scene(librarian)

    bookings = librarian.get("/days/{july_1}/bookings")
    replay.expect_good_day(layout, bookings.body, librarian.get("/days/{july_1}/moves").body)
  })
}

// The day's moves through this minute, as they're written.
fn moves_due(client: TestClient, minute: Int) -> List<Text> {
  list = client.get("/days/{july_1}/moves")
  moves = List.filled_by(list.int_at("moves.size"), i => {
    (list.text_at("moves.{i}.time"), list.json_at("moves.{i}"))
  })

  moves.filter(((at, _)) => at <= clock_text(minute)).map(((_, move)) => move)
}

test "volunteers who follow the list keep every group in real shade all day" {
  var rng = random.new(each(1..=20))
  layout = replay.random_layout(edit rng)
  requests = List.filled_by(40, _ => (450 + rng.below(540), 10 + rng.below(170), 1 + rng.below(12)))
  with_real_sun(layout, "07:00", librarian => {
    var ids = List<Text>()
    for i, (start, length, people) in requests {
      reply = book(librarian, clock_text(start), clock_text(start + length), people)
      if reply.status() == 201 {
        ids.push(reply.text_at("id"))
      } else {
        expect reply.text_at("error") == "no_shade"
      }

      if i % 10 == 9 {
        expect librarian.delete("/bookings/{ids.remove(0)}").status() == 204
      }
    }

    expect ids.size >= 5 and moves_for(librarian).size >= 10
  })
}

test "as groups come, cancel and leave early, the list's past stays and its shade is real" {
  var rng = random.new(each(1..=6))
  layout = replay.random_layout(edit rng)
  steps = List.filled_by(60, _ => (1 + rng.below(9), rng.below(3), rng.below(120)))
  with_real_sun(layout, "08:00", librarian => {
    var now = 480, ended = 0, cancelled = 0
    for (minutes, action, n) in steps {
      now += minutes
      skip_to(clock_text(now))
      (made, held) = (moves_due(librarian, now), librarian.get("/bookings"))
      count = held.int_at("bookings.size")
      if action > 0 or count == 0 {
        (start, end) = (clock_text(now + 6 + n % 30), clock_text(now + 40 + n))
        reply = book(librarian, start, end, 1 + n % 8, title: "Story hour")
        expect reply.status() == 201 or reply.text_at("error") == "no_shade"
      } else {
        booking = "bookings.{n % count}"
        path = "/bookings/{held.text_at("{booking}.id")}"
        if held.text_at("{booking}.start") > clock_text(now + 5) {
          expect librarian.delete(path).status() == 204
          cancelled += 1
        } else {
          reply = librarian.post("{path}/end", "")
          expect reply.json_at("places") == held.json_at("{booking}.places")
          ended += 1
        }
      }

      expect moves_due(librarian, now) == made
    }

    expect ended > 0 and cancelled > 0 and moves_for(librarian).size >= 10
  })
}

test "as things close through the day, the list's past stays and its shade is real" {
  var rng = random.new(each(1..=6))
  layout = replay.random_layout(edit rng)
  steps = List.filled_by(60, _ => (1 + rng.below(7), rng.below(120)))
  with_real_sun(layout, "08:00", librarian => {
    var now = 480, reseated = 0, ended = 0, listed = List<Text>()
    for i, (minutes, n) in steps {
      now += minutes
      skip_to(clock_text(now))
      (made, held) = (moves_due(librarian, now), librarian.get("/bookings"))
      count = held.int_at("bookings.size")
      if i % 4 < 3 or count == 0 {
        (start, end) = (clock_text(now + 6 + n % 60), clock_text(now + 70 + n))
        reply = book(librarian, start, end, 1 + n % 8, title: "Story hour")
        expect reply.status() == 201 or reply.text_at("error") == "no_shade"
      } else {
        things: List<Text> = [held.text_at("bookings.{n % count}.places.0"), "U{n % 6}"]
        (start, end) = (clock_text(now + n % 40), clock_text(now + 60))
        reply = close(librarian, things, hours: (start[..], end[..]), force: true)
        reseated += reply.int_at("reseated.size")
        ended += reply.int_at("ended.size")
        listed.push(reply.body)
      }

      expect closures_for(librarian) == listed
      expect moves_due(librarian, now) == made
    }

    expect reseated > 0 and ended > 0
  })
}
