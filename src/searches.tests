// Compares closures with a slow model of the rules for reseating, as other writes come between a
// closure's search and its write.
import random
import ./access
import ./clearing { Fate, Hit }
import ./clock { ClockTime }
import ./offers { Wanted }
import ./report { Entry, Report }
import ./samples { add_booking, awning, between, closing, july_1, july_2, june_30, mat, umbrella }
import ./schedule { Booking }
import ./sun { Reading }

const night_before = Now { date: june_30, minute: 1_439 }

fn sun_from(azimuth: sun.Azimuth) -> SunDay {
  SunDay {
    readings: List.filled_by(5, i => {
      Reading { minute: 600 + i * 60, azimuth: azimuth + F64(i * 5), elevation: 45.0 }
    }),
  }
}

// Six mats in a row, with nothing booked. The awning shades about two, and there are three
// umbrellas for the rest.
fn row_of_mats() -> State {
  var state = State {
    beach: Beach {
      width: 3_000,
      depth: 2_000,
      places: List.filled_by(6, i => mat("M{i}", 220 + i * 200, 450)),
      awnings: [awning("Big", 100, 100)],
      umbrellas: List.filled_by(3, i => umbrella("U{i}", 2_900, 100 + i * 200)),
    },
  }

  for date in [july_1, july_2] { state.sun.put(date, sun_from(170.0)) }
  state
}

fn offer(state: State, now: Now, date: time.Date, period: Period, people: People) -> Plan? {
  (start, end) = (ClockTime { minute: period.start }, ClockTime { minute: period.end })
  offers.find(state, now, access.librarian_role, Wanted { date, start, end, people }) catch _ {
    none
  }
}

fn book(edit state: State, id: Str, date: time.Date, period: Period, people: People) {
  plan = offer(state, night_before, date, period, people) else return
  add_booking(edit state, id, "ann", plan, date)
}

fn random_period(edit rng: random.Rng) -> Period {
  start = 600 + rng.below(120)
  between(start, start + 1 + rng.below(60))
}

fn book_at_random(edit state: State, edit rng: random.Rng, id: Str) {
  book(edit state, id, [july_1, july_2][rng.below(2)], random_period(edit rng), 1 + rng.below(6))
}

fn random_closure(edit rng: random.Rng) -> Closure {
  Closure {
    things: ["M{rng.below(6)}", "U{rng.below(4)}"],
    first_date: july_1,
    last_date: [july_1, july_2][rng.below(2)],
    hours: if rng.below(2) == 0 { random_period(edit rng) } else { none },
  }
}

// Replaces a booking's plan, or with none removes the booking.
fn replan(edit state: State, date: time.Date, order: [Booking], id: Str, plan: Plan?) {
  var rebuilt = Schedule()
  for booking in order {
    kept = if booking.id == id { plan } else { state.schedule(date).find(booking.id)?.plan }
    if kept is some(it) { expect rebuilt.add(Booking { ..booking, plan: it }) }
  }

  state.schedules.put(date, rebuilt)
}

fn has_closed_thing(plan: Plan, closure: Closure, minute: Int) -> Bool {
  var things = plan.stands.filter(it => it.period.has(minute)).map(it => it.umbrella)
  if plan.period.has(minute) { things.extend(plan.places) }
  (closure.hours?.has(minute) else true) and things.any(thing => closure.things.has(thing))
}

fn close_slowly(edit state: State, closure_id: Str, closure: Closure, now: Now) -> List<Hit> {
  state.closures.put(closure_id, closure)
  var hits = List<Hit>(), lists = Report {}
  for date in closure.first_date.through(closure.last_date) {
    order = state.schedule(date).bookings
    for booking in order {
      Booking { id, plan, .. } = booking
      first = List.filled_by(1_440, minute => minute).find_where(minute => {
        (date, minute) > (now.date, now.minute) and has_closed_thing(plan, closure, minute)
      }) else continue

      replan(edit state, date, order, id, none)
      fate: Fate = if (date, plan.period.start - 5) <= (now.date, now.minute) {
        :ended(plan.until(max(first, plan.period.start + 1)))
      } else if offer(state, now, date, plan.period, plan.people) is some(found) {
        :reseated(found)
      } else {
        :cancelled
      }

      if fate is :ended(new) | :reseated(new) { replan(edit state, date, order, id, new) }
      hits.push(Hit { date, booking, fate })
      entry = Entry { date, booking: state.schedule(date).find(id) else booking }
      match fate {
        :reseated(_) => lists.reseated.push(entry)
        :ended(_) => lists.ended.push(entry)
        :cancelled => lists.cancelled.push(entry)
      }
    }
  }

  state.reports.put(closure_id, Frozen.of(lists))
  hits
}

type Meanwhile = nothing | booked | cancelled | closed | lifted | beach | sun | time

test "a closure does just what the model does at its write, whatever came after its search" {
  set_time_limit(120s)
  meanwhile = each(Meanwhile.all)
  var fates = List<Fate>(), stale = 0
  for seed in 1..=40 {
    var rng = random.new(u64(seed)), state = row_of_mats()
    state.closures.put("old", random_closure(edit rng))
    for i in 0..14 { book_at_random(edit state, edit rng, "{i}") }

    closure = random_closure(edit rng)
    var now = if seed % 2 == 0 {
      night_before
    } else {
      Now { date: july_1, minute: 590 + rng.below(90) }
    }

    var made = Searches().completed(state, closure, now)
    match meanwhile {
      :nothing => {}
      :booked => book_at_random(edit state, edit rng, "late")
      :cancelled =>
        replan(edit state, july_1, state.schedule(july_1).bookings, "{rng.below(5)}", none)
      :closed => _ = close_slowly(edit state, "other", random_closure(edit rng), now)
      :lifted => state.closures.remove("old")
      :beach => state.beach.places[rng.below(6)].seats = 6
      :sun => state.sun.put(july_1, sun_from(175.0))
      :time => now = Now { date: july_1, minute: 680 }
    }

    var expected = copy state, actual = copy state
    hits = made.apply(edit actual, "new", closure, now) catch _ {
      stale += 1
      made = made.completed(state, closure, now)
      actual = copy state
      made.apply(edit actual, "new", closure, now)
    }

    expect hits == close_slowly(edit expected, "new", closure, now)
    expect [july_1, july_2].all(date => actual.schedule(date) == expected.schedule(date))
    expect actual.report("new") == expected.report("new")
    fates.extend(hits.map(hit => hit.fate))
  }

  // These see that the seeds reach each case. Time alone seldom calls for another search.
  if meanwhile != :time { expect (stale == 0) == (meanwhile == :nothing) }
  expect fates.any(it => it is :reseated(_)) and fates.any(it => it is :ended(_))
  expect fates.has(:cancelled)
}

test "a booking at another time of day costs a closure no search" {
  var state = row_of_mats()
  book(edit state, "hit", july_1, between(600, 660), 3)
  closure = closing(["M0"], between(600, 660))
  made = Searches().completed(state, closure, night_before)
  book(edit state, "later", july_1, between(665, 700), 12)
  expect state.schedule(july_1).stands().size > 0
  expect made.apply(edit state, "new", closure, night_before).map(hit => hit.booking.id) == ["hit"]
}

test "the next closure drops the reports of those whose last date has ended" {
  var state = row_of_mats()
  for (id, last_date) in [("ended", july_1), ("listed", july_2)] {
    closure = Closure { ..closing(["M0"], between(600, 660)), last_date }
    _ = Searches().apply(edit state, id, closure, night_before)
  }

  new = Closure { ..closing(["M1"]), last_date: july_2 }
  _ = Searches().apply(edit state, "new", new, Now { date: july_2, minute: 660 })
  expect state.reports.all().keys() == ["listed", "new"]
}
