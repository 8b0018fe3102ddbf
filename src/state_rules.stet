// The rules that every change to the stored data has to pass. A change that breaks one saves
// nothing, and its request gets 500, so the routes make their own refusals first.
//
// Both `keeps_rule` and `guard_rule` test a rule on every write. With `keeps_rule` and the
// `proved require` after it, `stet prove` also shows that no route can break the rule. So that's
// the one to use, and each `guard_rule` says what its proof would need.
part of state

pub State is saved_state.Stored {
  keeps_members = true

  fn rules(before: State, after: State, edit tx: Tx) {
    // A new table won't compile until it's listed here, as a reminder to give it rules.
    State { beach: _, sun: _, schedules: _, closures, reports } = after
    now = Now.at(tx.now)

    beach_and_sun_rules(before, after, now, edit tx)
    booking_change_rules(before, after, now, edit tx)
    new_booking_rules(before, after, now, edit tx)
    booking_limit_rules(before, after, now, edit tx)
    closure_rules(before, after, now, edit tx)
    report_rules(before, after, edit tx)

    // Every route leaves each booking good, and with nothing that's closed, and a new closure
    // reports all that it did. These are proved and never run. The `if` leaves out the tests that
    // break rules.
    if not tx.skips_proof {
      proved require if before.is_good(now) { after.is_good(now) }
      proved require if before.respects_closures(now) { after.respects_closures(now) }
      proved require every id: Text {
        if before.closures.row(id) is none and closures.row(id) is not none {
          reports.row(id) is some(report) and after.is_reported(before, report)
        }
      }
    }
  }
}

fn beach_and_sun_rules(before: State, after: State, now: Now, edit tx: Tx) {
  is_librarian = access.is_librarian(tx.role)
  is_same_beach = after.beach == before.beach
  is_same_sun = after.sun.all_changes(before.sun, (_, was, new) => was == new)

  may_change_beach =
    tx.keeps_rule("only the librarian changes the beach", is_librarian or is_same_beach)
  proved require may_change_beach

  may_change_sun =
    tx.keeps_rule("only the librarian changes the sun's table", is_librarian or is_same_sun)
  proved require may_change_sun

  beach_has_no_mistake = tx.keeps_rule(
    "the beach has no mistake, such as places that overlap",
    is_same_beach or after.beach.mistake() is none,
  )
  proved require beach_has_no_mistake

  spoils_no_booking = tx.keeps_rule(
    "a change to the beach or the sun's table spoils no booking",
    (is_same_beach and is_same_sun)
      or spoiled.first(after, now, date => {
        not is_same_beach or after.sun.get(date) != before.sun.get(date)
      }) is none,
  )
  proved require spoils_no_booking
}

// Who may make or change a booking, and what may become of it once it's made.
fn booking_change_rules(before: State, after: State, now: Now, edit tx: Tx) {
  may_change_bookings = tx.keeps_rule(
    "only its organizer or the librarian changes a booking",
    after.schedules.all_changes(before.schedules, (_, was, new) => {
      touched = only_in(was, new) + only_in(new, was)
      touched.all(booking => access.may_manage(tx.user_id, tx.role, booking))
    }),
  )
  proved require may_change_bookings

  is_cancelled_in_time = tx.keeps_rule(
    "a booking stays once its set-up has begun",
    all_changed_days(before, after, now, change => change.cancels_in_time()),
  )
  proved require is_cancelled_in_time

  only_ends_or_reseats = tx.keeps_rule(
    "a booking only changes by ending early, or for a closure",
    all_changed_days(before, after, now, change => change.only_ends_or_reseats()),
  )
  proved require only_ends_or_reseats

  // A proof would need to know that no id is on two dates, and that a new id is on none.
  tx.guard_rule(
    "a booking keeps its date",
    after.schedules.all_changes(before.schedules, (date, was, new) => {
      only_in(new, was).all(booking => {
        before.booking(booking.id) is not some((booked_for, _)) or booked_for == date
      })
    }),
  )
}

// What a booking has to be like when it's made or reseated.
fn new_booking_rules(before: State, after: State, now: Now, edit tx: Tx) {
  is_booked_in_time = tx.keeps_rule(
    "a booking is made before its set-up begins",
    all_changed_days(before, after, now, change => change.books_in_time()),
  )
  proved require is_booked_in_time

  // A proof would need `Searches.apply` to claim this of each day. All that's proved of a closure
  // is that if every booking was good before, they all are afterward.
  tx.guard_rule(
    "a booking is shaded, joined and large enough when it's saved",
    all_changed_days(
      before,
      after,
      now,
      change => change.is_sound(after.beach, after.sky(change.date)),
    ),
  )

  gives_nothing_closed = tx.keeps_rule(
    "no booking is given a thing while it's closed",
    all_changed_days(before, after, now, change => change.gives_nothing_closed()),
  )
  proved require gives_nothing_closed
}

// Only a new booking is judged, since those saved before there was a limit may be beyond it. The
// numbers are written out, so that a slip in the routes' constants isn't shared.
fn booking_limit_rules(before: State, after: State, now: Now, edit tx: Tx) {
  is_librarian = access.is_librarian(tx.role)
  most_on_day = if is_librarian { 200 } else { 180 }

  is_within_day_limit = tx.keeps_rule(
    "a date's last 20 of 200 bookings are the librarian's",
    all_changed_days(before, after, now, change => {
      not change.adds_booking() or change.after.bookings.size <= most_on_day
    }),
  )
  proved require is_within_day_limit

  is_within_organizer_limit = tx.keeps_rule(
    "an organizer has at most 10 bookings on a date",
    all_changed_days(before, after, now, change => {
      is_librarian
        or not change.adds_booking()
        or change.after.bookings.count(booking => booking.organizer == tx.user_id) <= 10
    }),
  )
  proved require is_within_organizer_limit
}

fn closure_rules(before: State, after: State, now: Now, edit tx: Tx) {
  closures = after.closures

  may_change_closures = tx.keeps_rule(
    "only the librarian changes the closures",
    access.is_librarian(tx.role)
      or closures.all_changes(before.closures, (_, was, new) => was == new),
  )
  proved require may_change_closures

  leaves_nothing_closed = tx.keeps_rule(
    "a closure leaves no booking with what it closes",
    closures.all_changes(before.closures, (_, _, new) => {
      new is not some(closure) or after.is_clear_of(closure, now)
    }),
  )
  proved require leaves_nothing_closed

  // A write that lifts a closure removes that one, and changes no other closure or booking.
  is_lifting = closures.size() + 1 == before.closures.size()
    and closures.all_changes(before.closures, (_, _, new) => new is none)
    and after.schedules.all_changes(before.schedules, (_, was, new) => was == new)
  stays_while_listed = tx.keeps_rule(
    "a closure stays through its last date, unless it's lifted",
    closures.all_changes(before.closures, (_, was, new) => {
      was is not some(closure) or was == new or closure.last_date < now.date or is_lifting
    }),
  )
  proved require stays_while_listed
}

fn report_rules(before: State, after: State, edit tx: Tx) {
  State { closures, reports, .. } = after

  report_never_changes = tx.keeps_rule(
    "a closure's report never changes",
    reports.all_changes(before.reports, (id, was, new) => {
      was == new or not (before.closures.has(id) and closures.has(id))
    }),
  )
  proved require report_never_changes

  report_goes_with_closure = tx.keeps_rule(
    "a report goes with its closure",
    reports.all_changes(before.reports, (id, _, new) => new is none or closures.has(id))
      and closures.all_changes(
        before.closures,
        (id, _, new) => new is not none or not reports.has(id),
      ),
  )
  proved require report_goes_with_closure
}

// Whether the rule holds for each day whose schedule has changed.
inline fn all_changed_days(
  before: State,
  after: State,
  now: Now,
  rule: fn(Change) -> Bool,
) -> Bool {
  empty = Schedule()
  after.schedules.all_changes(before.schedules, (date, was, new) => {
    closures = after.closures_in_force(date, now)
    rule(Change { date, now, before: was else empty, after: new else empty, closures })
  })
}

// The bookings that one schedule has, and the other doesn't have in just that form.
fn only_in(one: Schedule?, other: Schedule?) -> List<Booking> {
  schedule = one else return []
  schedule.bookings.filter(booking => not (other is some(it) and it.bookings.has(booking)))
}

// Whether no booking has a thing while this closure closes it.
fn State.is_clear_of(self, closure: Closure, now: Now) -> Bool {
  claim result == every date: time.Date { @respects_on(date, closure, now) }

  for row in @schedules.all() {
    invariant every date: time.Date {
      _rest.rows_left().has(date) or @respects_on(date, closure, now)
    }

    if not closure.covers(row.key()) { continue }
    if not row.value().bookings.all(it => closure.is_kept_by(row.key(), now, it.plan)) {
      return false
    }
  }

  true
}
