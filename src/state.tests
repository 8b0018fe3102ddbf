// These tests break each rule in `State.rules` on purpose. The routes never do, so nothing else
// would notice if a rule were weakened or removed.
import tasks
import ./beach { Name, Spot }
import ./plan { Plan, Stand }
import ./report { Entry }
import ./samples { add_booking, between, closing, july_1, july_2, june_30, mat, small_beach }
import ./sun { Reading }

// Returns the name of the rule that refuses this edit, if any does. The user "lib" is the
// librarian.
fn broken_rule(before: State, user_id: Str, make_edit: fn(edit State)) -> Text? {
  broken_at("00:00", before, user_id, make_edit)
}

// The same, at a time on July 1.
fn broken_at(local_time: Str, before: State, user_id: Str, make_edit: fn(edit State)) -> Text? {
  moment = time.parse("{july_1}T{local_time}:00+03:00") else panic("that's a time")
  role = if user_id == "lib" { access.librarian_role } else { 0 }
  var after = copy before, tx = saved_state.fake_tx(user_id, moment, role)
  make_edit(edit after)
  saved_state.run_rules(before, after, edit tx)
  tx.broken_rule.map(broken => "{broken}")
}

test "only the librarian changes the sun's table" {
  expect broken_rule(State {}, "lib", state => state.sun.put(july_1, SunDay {})) is none
  expect broken_rule(State {}, "ann", state => state.sun.put(july_1, SunDay {}))
    == "only the librarian changes the sun's table"
}

test "only the librarian changes the beach" {
  expect broken_rule(State {}, "lib", state => state.beach = small_beach()) is none
  expect broken_rule(State {}, "ann", state => state.beach = small_beach())
    == "only the librarian changes the beach"
}

test "only the librarian changes the closures" {
  var closed = State {}
  closed.closures.put("1", closing(["A1"]))
  (user, broken) = each(("lib", none), ("ann", some("only the librarian changes the closures")))
  expect broken_rule(State {}, user, state => state.closures.put("1", closing(["A1"]))) == broken
  expect broken_rule(closed, user, state => state.closures.remove("1")) == broken
}

test "not even the librarian can save two places with one name, or on the same sand" {
  (before, place) = (State { beach: small_beach() }, each(mat("A1", 0, 0), mat("C", 221, 451)))
  expect broken_rule(before, "lib", state => state.beach.places.push(mat("C", 0, 0))) is none
  expect broken_rule(before, "lib", state => state.beach.places.push(place))
    == "the beach has no mistake, such as places that overlap"
}

fn sun_at(azimuth: sun.Azimuth) -> SunDay {
  SunDay {
    readings: [
      Reading { minute: 600, azimuth, elevation: 45.0 },
      Reading { minute: 660, azimuth, elevation: 45.0 },
    ],
  }
}

// The booking is from 10:00 to 11:00, and its id is the place's name.
fn book(edit state: State, organizer: Str, place: Name) {
  plan = Plan { people: 3, period: between(600, 660), places: [place], stands: [] }
  add_booking(edit state, place, organizer, plan)
}

fn with_anns_booking() -> State {
  var state = State { beach: small_beach() }
  state.sun.put(july_1, sun_at(180.0))
  book(edit state, "ann", "A1")
  state
}

test "only its organizer or the librarian changes a booking" {
  (before, rule) = (with_anns_booking(), "only its organizer or the librarian changes a booking")
  expect broken_rule(before, each("ann", "lib"), state => state.schedules.remove(july_1)) is none
  expect broken_rule(before, "bo", state => book(edit state, "bo", "A2")) is none
  expect broken_rule(before, "bo", state => book(edit state, "ann", "A2")) == rule
  expect broken_rule(before, "bo", state => state.schedules.remove(july_1)) == rule
  expect broken_rule(before, "bo", state => state.schedules.put(july_1, Schedule())) == rule
}

test "not even the librarian can save a booking in the sun" {
  expect broken_rule(with_anns_booking(), "lib", state => book(edit state, "lib", "B1"))
    == "a booking is shaded, joined and large enough when it's saved"
}

test "a change to the beach or the sun's table spoils no booking" {
  (before, rule) =
    (with_anns_booking(), "a change to the beach or the sun's table spoils no booking")
  expect broken_rule(before, "lib", state => state.beach.umbrellas.clear()) is none
  expect broken_rule(before, "lib", state => state.beach.awnings.clear()) == rule
  expect broken_rule(before, "lib", state => state.sun.put(july_1, sun_at(185.0))) is none
  expect broken_rule(before, "lib", state => state.sun.put(july_1, sun_at(90.0))) == rule
  expect broken_rule(before, "lib", state => state.sun.remove(july_1)) == rule
}

test "a booking is made before its set-up begins" {
  (before, user) = (with_anns_booking(), each("bo", "lib"))
  expect broken_at("09:54", before, user, state => book(edit state, user, "A2")) is none
  expect broken_at(each("09:55", "12:00"), before, user, state => book(edit state, user, "A2"))
    == "a booking is made before its set-up begins"
}

test "no set-up begins before 04:00, while the clock may still jump" {
  start = each(0, 244, 245)
  var before = State { beach: small_beach() }
  readings = List.filled_by(2, i => Reading { minute: start + i, azimuth: 180.0, elevation: 45.0 })
  before.sun.put(july_2, SunDay { readings })
  plan = Plan { people: 3, period: between(start, start + 1), places: ["A1"], stands: [] }
  expect broken_rule(before, "lib", state => add_booking(edit state, "1", "lib", plan, july_2))
    == if start < 245 { "a booking is made before its set-up begins" } else { none }
}

test "a booking stays once its set-up has begun" {
  (before, user) = (with_anns_booking(), each("ann", "lib"))
  (late, rule) = (each("09:55", "10:30", "12:00"), "a booking stays once its set-up has begun")
  expect broken_at("09:54", before, user, state => state.schedules.remove(july_1)) is none
  expect broken_at(late, before, user, state => state.schedules.remove(july_1)) == rule
  expect broken_at(late, before, user, state => state.schedules.put(july_1, Schedule())) == rule
}

// Replaces the day's only booking with an edited copy.
fn rewrite(edit state: State, make_edit: fn(edit Booking)) {
  var booking = copy state.schedule(july_1).bookings[0], schedule = Schedule()
  make_edit(edit booking)
  expect schedule.add(booking)
  state.schedules.put(july_1, schedule)
}

// Ann also has an umbrella that she could do without, so none of the edits below spoils her plan.
fn with_spare_umbrella() -> State {
  var state = with_anns_booking()
  stand = Stand { umbrella: "Red", spot: Spot { x: 1_000, y: 1_000 }, period: between(600, 660) }
  rewrite(edit state, booking => booking.plan.stands.push(stand))
  state
}

const only_ends_early = "a booking only changes by ending early, or for a closure"

type Edit = place | start | people | spot | no_umbrella | title | organizer

test "without a closure a booking is never rearranged, even as it's ended early" {
  (change, end, at) = (each(Edit.all), each(660, 640), each("09:00", "10:20"))
  broken = broken_at(at, with_spare_umbrella(), "lib", state => rewrite(edit state, booking => {
    booking.plan = booking.plan.until(end)
    match change {
      :place => booking.plan.places = ["A2"]
      :start => booking.plan.period.start = 601
      :people => booking.plan.people = 2
      :spot => booking.plan.stands[0].spot.x = 1_010
      :no_umbrella => booking.plan.stands.clear()
      :title => booking.title = "another"
      :organizer => booking.organizer = "bo"
    }
  }))

  expect broken == only_ends_early
}

fn may_end(local_time: Str, end: Int) -> Bool {
  broken = broken_at(local_time, with_spare_umbrella(), "ann", state => {
    rewrite(edit state, booking => booking.plan = booking.plan.until(end))
  })

  expect broken is none or broken == only_ends_early
  broken is none
}

test may_end {
  "09:54", 630 => false  // It hasn't begun.
  "09:55", 601 => true
  "10:20", 621 => true
  "10:20", 620 => false  // That minute has come.
  "12:00", 630 => false
}

test "a booking that was saved under an older rule for poles can still be ended early" {
  var before = with_spare_umbrella()
  before.beach.places.extend([mat("South", 900, 910), mat("North", 900, 1_000)])
  broken = broken_at("10:20", before, "ann", state => {
    rewrite(edit state, booking => booking.plan = booking.plan.until(621))
  })

  expect broken is none
}

test "a booking isn't made longer" {
  var before = with_anns_booking()
  rewrite(edit before, booking => booking.plan.period.end = 630)
  broken = broken_at("10:20", before, "ann", state => {
    rewrite(edit state, booking => booking.plan.period.end = 631)
  })

  expect broken == only_ends_early
}

test "a booking keeps its date" {
  var before = with_anns_booking()
  before.sun.put(july_2, sun_at(180.0))
  broken = broken_rule(before, each("ann", "lib"), state => {
    state.schedules.remove(july_1)
    state.schedules.put(july_2, before.schedule(july_1))
  })

  expect broken == "a booking keeps its date"
}

// Ann's booking, and then this organizer's, of one minute each, until the day has `count`.
fn with_bookings(count: Int, organizer: Str) -> State {
  var state = with_anns_booking()
  for i in 1..count {
    plan = Plan { people: 1, period: between(700 + i, 701 + i), places: ["A1"], stands: [] }
    add_booking(edit state, "{i}", organizer, plan)
  }

  state
}

test "an organizer doesn't take a date past 180 bookings, nor the librarian past 200" {
  (user, most) = each(("bo", 180), ("lib", 200))
  (count, holder) = (each(179, 180, 199, 200), each("cy", "lib"))
  expect broken_rule(with_bookings(count, holder), user, state => book(edit state, user, "A2"))
    == if count < most { none } else { "a date's last 20 of 200 bookings are the librarian's" }
}

test "an organizer doesn't take themselves past 10 bookings on a date" {
  (count, rule) = (each(9, 10, 50), "an organizer has at most 10 bookings on a date")
  before = with_bookings(count, "ann")
  expect broken_rule(before, "ann", state => book(edit state, "ann", "A2"))
    == if count < 10 { none } else { rule }
  expect broken_rule(before, "bo", state => book(edit state, "bo", "A2")) is none
  expect broken_rule(with_bookings(50, "lib"), "lib", state => book(edit state, "lib", "A2"))
    is none
}

test "a booking that's beyond the limits can be cancelled, or ended early" {
  before = with_bookings(200, "ann")
  var cancelled = before.schedule(july_1), ended = before.schedule(july_1)
  cancelled.remove("1")
  _ = ended.shorten("A1", 621)
  schedule = [cancelled, ended][each(0, 1)]
  expect broken_at("10:20", before, "ann", state => state.schedules.put(july_1, schedule)) is none
}

test "not even the librarian can book a thing while it's closed" {
  var before = with_anns_booking()
  (start, broken) = each((660, none), (659, some("no booking is given a thing while it's closed")))
  before.closures.put("1", closing(["A2"], between(start, 700)))
  expect broken_rule(before, "lib", state => book(edit state, "lib", "A2")) == broken
}

// Ann has A1 and Red from 10:00 to 11:00, unless the same write ends her gathering at `until`.
fn may_close(
  local_time: Str,
  thing: Name,
  start: clock.Minute,
  end: clock.Minute,
  until: Int,
) -> Bool {
  broken = broken_at(local_time, with_spare_umbrella(), "lib", state => {
    state.closures.put("1", closing([thing], between(start, end)))
    rewrite(edit state, booking => booking.plan = booking.plan.until(until))
  })

  expect broken is none or broken == "a closure leaves no booking with what it closes"
  broken is none
}

test may_close {
  "09:00", "A2", 500, 700, 660  => true
  "09:00", "A1", 500, 600, 660  => true
  "09:00", "A1", 500, 601, 660  => false
  "09:00", "Red", 659, 700, 660 => false
  "09:00", "Red", 660, 700, 660 => true
  "10:20", "A1", 500, 621, 660  => true  // That time has gone.
  "10:20", "A1", 500, 622, 660  => false
  "10:20", "A1", 630, 700, 630  => true
  "10:20", "A1", 630, 700, 631  => false
  "09:57", "A1", 500, 700, 601  => true  // It's left its first minute.
  "09:57", "A1", 500, 700, 602  => false
}

test "a gathering of one minute isn't left a closed place before its set-up has begun" {
  var before = with_anns_booking()
  rewrite(edit before, booking => booking.plan.period.end = 601)
  expect broken_at("09:54", before, "lib", state => state.closures.put("1", closing(["A1"])))
    == "a closure leaves no booking with what it closes"
}

// One write closes the thing all day, moves Ann from A1 to A2, and makes this edit too.
fn broken_by_reseating(local_time: Str, thing: Name, make_edit: fn(edit Booking)) -> Text? {
  broken_at(local_time, with_anns_booking(), "lib", state => {
    state.closures.put("1", closing([thing]))
    rewrite(edit state, booking => {
      booking.plan.places = ["A2"]
      make_edit(edit booking)
    })
  })
}

test "a booking is only reseated if it has something closed, and its set-up hasn't begun" {
  expect broken_by_reseating("09:54", "A1", _ => {}) is none
  expect broken_by_reseating(each("09:55", "10:30", "12:00"), "A1", _ => {}) == only_ends_early
  expect broken_by_reseating("09:54", "Red", _ => {}) == only_ends_early
}

type Fixed = start | end | people | title | organizer

test "a reseated booking keeps all but its places and umbrellas" {
  change = each(Fixed.all)
  broken = broken_by_reseating("09:00", "A1", booking => match change {
    :start => booking.plan.period.start = 601
    :end => booking.plan.period.end = 659
    :people => booking.plan.people = 2
    :title => booking.title = "another"
    :organizer => booking.organizer = "bo"
  })

  expect broken == only_ends_early
}

test "not even the librarian can reseat a group in the sun, on nothing, or on something closed" {
  rule = "a booking is shaded, joined and large enough when it's saved"
  expect broken_by_reseating("09:00", "A1", booking => booking.plan.places = ["B1"]) == rule
  expect broken_by_reseating("09:00", "A1", booking => booking.plan.places.clear()) == rule
  expect broken_by_reseating("09:00", "A1", booking => booking.plan.places.push("A1"))
    == "no booking is given a thing while it's closed"
}

// A report that Ann's booking was cancelled.
fn of_anns_booking() -> Frozen<Report> {
  booking = with_anns_booking().schedule(july_1).bookings[0]
  Frozen.of(Report { cancelled: [Entry { date: july_1, booking }] })
}

fn close_with_report(edit state: State) {
  state.closures.put("1", closing(["A1"]))
  state.reports.put("1", of_anns_booking())
}

test "not even the librarian can change a closure's report, drop it or add one later" {
  var before = State {}
  close_with_report(edit before)
  (user, rule) = (each("ann", "lib"), "a closure's report never changes")
  expect broken_rule(State {}, "lib", state => close_with_report(edit state)) is none
  expect broken_rule(before, user, state => state.reports.put("1", Frozen.of(Report {}))) == rule
  expect broken_rule(before, user, state => state.reports.remove("1")) == rule

  before.reports.remove("1")
  expect broken_rule(before, user, state => state.reports.put("1", of_anns_booking())) == rule
}

test "no report is kept without its closure" {
  var before = State {}
  close_with_report(edit before)
  rule = "a report goes with its closure"
  lifted = broken_rule(before, "lib", state => {
    state.closures.remove("1")
    state.reports.remove("1")
  })

  expect lifted is none
  expect broken_rule(before, "lib", state => state.closures.remove("1")) == rule
  expect broken_rule(before, "lib", state => state.reports.put("2", of_anns_booking())) == rule
}

// What a write does as well as removing a closure, so that it's more than a lifting.
type Besides = remove_another | add_another | cancel_booking

test "before its last date has ended, a closure only goes by being lifted" {
  (date, broken) = each<(time.Date, Text?)>(
    (july_1, some("a closure stays through its last date, unless it's lifted")),
    (june_30, none),
  )
  var before = with_anns_booking()
  over = Closure { ..closing(["A2"], between(0, 1)), first_date: date, last_date: date }
  for id in ["1", "2"] { before.closures.put(id, over) }

  expect broken_at("23:59", before, "lib", state => state.closures.remove("1")) is none
  besides = each(Besides.all)
  refused = broken_at("09:00", before, "lib", state => {
    state.closures.remove("1")
    match besides {
      :remove_another => state.closures.remove("2")
      :add_another => state.closures.put("3", closing(["A2"]))
      :cancel_booking => state.schedules.remove(july_1)
    }
  })

  expect refused == broken
}

test "counting and listing bookings takes no more memory than one date's" {
  var state = State {}
  places = List<Name>.filled_by(100, i => "{"я".repeat(37)}{i}")
  dates = july_1.through(time.Date { ..july_1, month: 10, day: 8 })
  for date in dates {
    for start in 600..610 {
      plan = Plan { people: 300, period: between(start, start + 1), places, stands: [] }
      add_booking(edit state, "{date} {start}", "lib", plan, date)
    }
  }

  // They take over 10 MB in all.
  now = Now { date: july_1, minute: 603 }
  sizes = tasks.isolated(limits: tasks.Limits { memory: 1 << 20 }, () => {
    state.upcoming_counts("lib", now)
      .map(((date, count)) => (count, state.upcoming_on("lib", date, now).size))
  })

  expect sizes == [(7, 7)] + List.filled(99, (10, 10))
}
