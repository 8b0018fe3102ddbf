// These tests break each rule in `State.rules` on purpose. The routes never do, so nothing else
// would notice if a rule were weakened or removed.
import ./beach { Name }
import ./plan { Plan }
import ./samples { between, small_beach }
import ./sun { Reading }

const july_1 = time.Date { year: 2027, month: 7, day: 1 }

// Returns the name of the rule that refuses this edit, if any does. The user "lib" is the
// librarian.
fn broken_rule(before: State, user_id: Str, make_edit: fn(edit State)) -> Text? {
  role = if user_id == "lib" { access.librarian_role } else { 0 }
  var after = copy before, tx = saved_state.fake_tx(user_id, Moment.epoch(), role)
  make_edit(edit after)
  saved_state.run_rules(before, after, edit tx)
  tx.broken_rule.map(broken => "{broken}")
}

test "only the librarian changes the sun's table" {
  expect broken_rule(State {}, "lib", state => state.sun.put(july_1, SunDay {})) is none
  expect broken_rule(State {}, "ann", state => state.sun.put(july_1, SunDay {}))
    == "only the librarian changes the sun's table"
}

test "only the librarian changes the beach" {
  expect broken_rule(State {}, "lib", state => state.beach = small_beach()) is none
  expect broken_rule(State {}, "ann", state => state.beach = small_beach())
    == "only the librarian changes the beach"
}

fn sun_at(azimuth: sun.Azimuth) -> SunDay {
  SunDay {
    readings: [
      Reading { minute: 600, azimuth, elevation: 45.0 },
      Reading { minute: 660, azimuth, elevation: 45.0 },
    ],
  }
}

fn book(edit state: State, organizer: Str, place: Name) {
  var schedule = state.schedule(july_1)
  plan = Plan { people: 3, period: between(600, 660), places: [place], stands: [] }
  expect schedule.add(Booking { id: place, organizer, title: "", plan })
  state.schedules.put(july_1, schedule)
}

fn with_anns_booking() -> State {
  var state = State { beach: small_beach() }
  state.sun.put(july_1, sun_at(180.0))
  book(edit state, "ann", "A1")
  state
}

test "only its organizer or the librarian changes a booking" {
  (before, rule) = (with_anns_booking(), "only its organizer or the librarian changes a booking")
  expect broken_rule(before, each("ann", "lib"), state => state.schedules.remove(july_1)) is none
  expect broken_rule(before, "bo", state => book(edit state, "bo", "A2")) is none
  expect broken_rule(before, "bo", state => book(edit state, "ann", "A2")) == rule
  expect broken_rule(before, "bo", state => state.schedules.remove(july_1)) == rule
  expect broken_rule(before, "bo", state => state.schedules.put(july_1, Schedule())) == rule
}

test "not even the librarian can save a booking in the sun" {
  expect broken_rule(with_anns_booking(), "lib", state => book(edit state, "lib", "B1"))
    == "a booking is shaded, joined and large enough when it's saved"
}

test "a change to the beach or the sun's table spoils no booking" {
  (before, rule) =
    (with_anns_booking(), "a change to the beach or the sun's table spoils no booking")
  expect broken_rule(before, "lib", state => state.beach.umbrellas.clear()) is none
  expect broken_rule(before, "lib", state => state.beach.awnings.clear()) == rule
  expect broken_rule(before, "lib", state => state.sun.put(july_1, sun_at(185.0))) is none
  expect broken_rule(before, "lib", state => state.sun.put(july_1, sun_at(90.0))) == rule
  expect broken_rule(before, "lib", state => state.sun.remove(july_1)) == rule
}
