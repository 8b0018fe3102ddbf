// The rules that every change to the stored data has to pass.
part of state

pub State is saved_state.Stored {
  keeps_members = true

  fn rules(before: State, after: State, edit tx: Tx) {
    // A new table won't compile until it's listed here.
    State { beach, sun, schedules, closures, reports } = after
    now = Now.at(tx.now)

    is_librarian = access.is_librarian(tx.role)
    is_same_beach = beach == before.beach
    guards_beach =
      tx.keeps_rule("only the librarian changes the beach", is_librarian or is_same_beach)
    proved require guards_beach

    makes_sense = is_same_beach or beach.mistake() is none
    kept_sense = tx.keeps_rule("the beach has no mistake, such as places that overlap", makes_sense)
    proved require kept_sense

    is_same_sun = sun.all_changes(before.sun, (_, was, new) => was == new)
    guards_sun =
      tx.keeps_rule("only the librarian changes the sun's table", is_librarian or is_same_sun)
    proved require guards_sun

    are_same_closures = closures.all_changes(before.closures, (_, was, new) => was == new)
    guards_closures =
      tx.keeps_rule("only the librarian changes the closures", is_librarian or are_same_closures)
    proved require guards_closures

    are_own = schedules.all_changes(before.schedules, (_, was, new) => {
      touched = only_in(was, new) + only_in(new, was)
      touched.all(booking => access.may_manage(tx.user_id, tx.role, booking))
    })

    kept_own = tx.keeps_rule("only its organizer or the librarian changes a booking", are_own)
    proved require kept_own

    are_sound =
      after.all_days(before, now, change => change.is_sound(beach, after.sky(change.date)))
    tx.guard_rule("a booking is shaded, joined and large enough when it's saved", are_sound)

    are_made_in_time = after.all_days(before, now, change => change.books_in_time())
    kept_notice = tx.keeps_rule("a booking is made before its set-up begins", are_made_in_time)
    proved require kept_notice

    are_cancelled_in_time = after.all_days(before, now, change => change.cancels_in_time())
    kept_begun = tx.keeps_rule("a booking stays once its set-up has begun", are_cancelled_in_time)
    proved require kept_begun

    are_as_confirmed = after.all_days(before, now, change => change.only_ends_or_reseats())
    kept_plans =
      tx.keeps_rule("a booking only changes by ending early, or for a closure", are_as_confirmed)
    proved require kept_plans

    are_open = after.all_days(before, now, change => change.gives_nothing_closed())
    kept_open = tx.keeps_rule("no booking is given a thing while it's closed", are_open)
    proved require kept_open

    are_cleared = closures.all_changes(before.closures, (_, _, new) => {
      new is not some(closure) or after.keeps(closure, now)
    })

    kept_clear = tx.keeps_rule("a closure leaves no booking with what it closes", are_cleared)
    proved require kept_clear

    are_fixed = reports.all_changes(before.reports, (id, was, new) => {
      was == new or not (before.closures.has(id) and closures.has(id))
    })

    kept_reports = tx.keeps_rule("a closure's report never changes", are_fixed)
    proved require kept_reports

    have_closures = reports.all_changes(
      before.reports,
      (id, _, new) => new is none or closures.has(id),
    )
      and closures.all_changes(
        before.closures,
        (id, _, new) => new is not none or not reports.has(id),
      )
    kept_together = tx.keeps_rule("a report goes with its closure", have_closures)
    proved require kept_together

    // A write that lifts a closure removes that one, and changes no other closure or booking.
    is_lifting = closures.size() + 1 == before.closures.size()
      and closures.all_changes(before.closures, (_, _, new) => new is none)
      and schedules.all_changes(before.schedules, (_, was, new) => was == new)
    are_listed = closures.all_changes(before.closures, (_, was, new) => {
      was is not some(closure) or was == new or closure.last_date < now.date or is_lifting
    })

    kept_listed =
      tx.keeps_rule("a closure stays through its last date, unless it's lifted", are_listed)
    proved require kept_listed

    // Only a new booking is judged, since those saved before there was a limit may be beyond it.
    // The numbers are written out, so that a slip in the routes' constants isn't shared.
    has_room = after.all_days(before, now, change => {
      not change.adds_booking()
        or change.after.bookings.size <= if is_librarian { 200 } else { 180 }
    })

    kept_room = tx.keeps_rule("a date's last 20 of 200 bookings are the librarian's", has_room)
    proved require kept_room

    is_share = after.all_days(before, now, change => {
      is_librarian
        or not change.adds_booking()
        or change.after.bookings.count(booking => booking.organizer == tx.user_id) <= 10
    })

    kept_share = tx.keeps_rule("an organizer has at most 10 bookings on a date", is_share)
    proved require kept_share

    keep_dates = schedules.all_changes(before.schedules, (date, was, new) => {
      only_in(new, was).all(booking => {
        before.booking(booking.id) is not some((booked_for, _)) or booked_for == date
      })
    })

    tx.guard_rule("a booking keeps its date", keep_dates)

    are_kept = (is_same_beach and is_same_sun)
      or spoiled.first(
        after,
        now,
        date => not is_same_beach or sun.get(date) != before.sun.get(date),
      ) is none
    tx.guard_rule("a change to the beach or the sun's table spoils no booking", are_kept)

    // Every route leaves each booking good, and with nothing that's closed, and a new closure
    // reports all that it did. The `if` leaves out the tests that break rules.
    if not tx.skips_proof {
      proved require if before.is_good(now) { after.is_good(now) }
      proved require if before.respects_closures(now) { after.respects_closures(now) }
      proved require every id: Text {
        if before.closures.row(id) is none and closures.row(id) is not none {
          reports.row(id) is some(report) and after.is_reported(before, report)
        }
      }
    }
  }
}

// Whether the rule holds for each day whose schedule has changed.
inline fn State.all_days(self, before: State, now: Now, rule: fn(Change) -> Bool) -> Bool {
  empty = Schedule()
  @schedules.all_changes(before.schedules, (date, was, new) => {
    closures = @closures_on(date, now)
    rule(Change { date, now, before: was else empty, after: new else empty, closures })
  })
}

// The bookings that one schedule has, and the other doesn't have in just that form.
fn only_in(one: Schedule?, other: Schedule?) -> List<Booking> {
  schedule = one else return []
  schedule.bookings.filter(booking => not (other is some(it) and it.bookings.has(booking)))
}

fn State.keeps(self, closure: Closure, now: Now) -> Bool {
  claim result == every date: time.Date { @respects_on(date, closure, now) }

  for row in @schedules.all() {
    invariant every date: time.Date {
      _rest.rows_left().has(date) or @respects_on(date, closure, now)
    }

    if not closure.covers(row.key()) { continue }
    if not row.value().bookings.all(it => closure.is_kept_by(row.key(), now, it.plan)) {
      return false
    }
  }

  true
}
