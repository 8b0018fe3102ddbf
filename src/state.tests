// These tests break each rule in `State.rules` on purpose. The routes never do, so nothing else
// would notice if a rule were weakened or removed.
import ./samples { small_beach }

const july_1 = time.Date { year: 2027, month: 7, day: 1 }

// Returns the name of the rule that refuses this edit, if any does. The user "lib" is the
// librarian.
fn broken_rule(before: State, user_id: Str, make_edit: fn(edit State)) -> Text? {
  role = if user_id == "lib" { access.librarian_role } else { 0 }
  var after = copy before, tx = saved_state.fake_tx(user_id, Moment.epoch(), role)
  make_edit(edit after)
  saved_state.run_rules(before, after, edit tx)
  tx.broken_rule.map(broken => "{broken}")
}

test "only the librarian changes the sun's table" {
  expect broken_rule(State {}, "lib", state => state.sun.put(july_1, SunDay {})) is none
  expect broken_rule(State {}, "ann", state => state.sun.put(july_1, SunDay {}))
    == "only the librarian changes the sun's table"
}

test "only the librarian changes the beach" {
  expect broken_rule(State {}, "lib", state => state.beach = small_beach()) is none
  expect broken_rule(State {}, "ann", state => state.beach = small_beach())
    == "only the librarian changes the beach"
}
