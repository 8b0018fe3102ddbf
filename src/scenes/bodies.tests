// The largest bodies that the routes take, and the refusals that bad ones get.
import json
import server/scenarios { move_clock }
import ../beach { Beach }
import ../main { with_server }
import ../samples { small_beach }
import ./set_ups { open_small_beach, sun_table }
import ./steps { closure_body, july_1, log_in }

with scenarios

// As many things as a beach can have, each with a name of 40 characters that ends in `letter`s.
fn fullest_beach(letter: Str) -> Beach {
  names = List.filled_by(
    160,
    i => "{Char(u32(0x410 + i % 32))}{Char(u32(0x410 + i / 32))}{letter.repeat(38)}",
  )
  Beach {
    width: 100_000,
    depth: 100_000,
    places: List.filled_by(100, i => samples.mat(names[i], 10_000 + i * 200, 10_000)),
    awnings: List.filled_by(30, i => samples.awning(names[100 + i], 10_000, 20_000)),
    umbrellas: List.filled_by(30, i => samples.umbrella(names[130 + i], 10_000, 30_000)),
  }
}

// Many JSON writers, such as Python's, spell out all that isn't ASCII.
fn escaped(text: Str) -> Text {
  text.char_list()
    .map(c => match Int(c) {
      0..=0x7f => "{c}"
      0x80..=0xffff => `\u` + Int(c).hex(4)
      else => `\u` + (0xd7c0 + Int(c) / 0x400).hex(4) + `\u` + (0xdc00 + Int(c) % 0x400).hex(4)
    })
    .join("")
}

test "the fullest beach is accepted with Bulgarian names, indented" {
  with_server(() => {
    body = escaped(json.pretty(json.encode(fullest_beach("я")), "    "))
    expect log_in("librarian").put("/beach", body).status() == 204
  })
}

// The sun's table isn't here, since it can be sent a date at a time.
test "the largest value that a route takes fits its body, in any script" {
  (letter, indent) = (each("a", "я", "📚"), each("", " ".repeat(8)))
  with_server(() => {
    librarian = open_small_beach()
    wanted = json.object().put("date", july_1).put("start", "12:00").put("end", "13:00")
    booking = wanted.put("people", 1).put("title", letter.repeat(200)).finish()
    id = librarian.post("/bookings", escaped(json.pretty(booking, indent))).text_at("id")
    expect librarian.delete("/bookings/{id}").status() == 204

    fullest = json.encode(fullest_beach(letter))
    expect librarian.put("/beach", escaped(json.pretty(fullest, indent))).status() == 204
    expect librarian.get("/beach").body == fullest

    Beach { places, umbrellas, .. } = fullest_beach(letter)
    things = places.map(it => it.name) + umbrellas.map(it => it.name)
    closure = closure_body(things).put("reason", letter.repeat(200)).finish()
    expect librarian.post("/closures", escaped(json.pretty(closure, indent))).status() == 201
  })
}

// Spoils one field of each route's body in turn. Some refusals are ours, and some are the
// library's.
test "every refusal says why in words" {
  (method, path, good) = each(
    ("POST", "/join", `{"name":"ann","password":"sun and sand"}`),
    ("POST", "/login", `{"name":"librarian","password":"librarian password"}`),
    ("POST", "/bookings", `{"date":"2028-07-01","start":"12:00","end":"13:00","people":1}`),
    ("POST", "/closures", closure_body(["A1"], hours: ("12:00", "13:00")).finish()),
    ("PUT", "/beach", json.encode(small_beach())),
    ("PUT", "/sun", sun_table),
  )
  with_server(() => {
    librarian = open_small_beach()
    parts = good.split('"').list()
    for at in 1..parts.size by 2 {
      for bad in ["", "x", "A1", "12:00", "x".repeat(5_000)] {
        body = List.filled_by(parts.size, i => if i == at { bad } else { parts[i] }).join(`"`)
        move_clock(10m)  // so that signing in isn't refused for its rate alone
        reply = if method == "PUT" { librarian.put(path, body) } else { librarian.post(path, body) }
        if reply.status() >= 400 { expect reply.text_at("message").words().count() > 1 }
      }
    }
  })
}
