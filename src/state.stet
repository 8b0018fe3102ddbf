// The stored data, and the rules that every change to it has to pass.
import time
import server/rules
import server/saved_state { Tx }
import server/store
import ./access
import ./beach { Beach }
import ./clock { Now }
import ./closure { Closure }
import ./faults
import ./promises { Change }
import ./report { Report }
import ./schedule { Booking, Schedule }
import ./spoiled
import ./sun { Sky, SunDay }

pub data ScheduleIndexes { booking_id: store.Index<Text> }

pub ScheduleIndexes is store.Indexes<time.Date, Schedule> {
  fn add_keys(edit self, _date: time.Date, schedule: Schedule) {
    for booking in schedule.bookings { @booking_id.add_unique(booking.id) }
  }
}

pub type State {
  pub beach: Beach = Beach.empty(),
  pub sun: store.Table<time.Date, SunDay> = store.Table(),
  pub schedules: store.Table<time.Date, Schedule, store.InMemory, ScheduleIndexes> = store.Table(),
  pub closures: store.Table<Text, Closure> = store.Table(),  // by id, and so oldest first

  // These go by their closures' ids. They're kept apart, since every offer reads all the closures.
  pub reports: store.Table<Text, Frozen<Report>> = store.Table(),
}

pub State is store.Tables

pub const database = saved_state.Database<State>.new()

// The time that a write would go by. It stands still while the clock makes up a step back of up to
// a minute, so a search that went by the clock could be turned down again and again.
pub fn write_time() -> Now {
  database.change(rules.no_caller(), (_, tx) => Now.at(tx.now))
}

pub fn State.sky(self, date: time.Date) -> Sky { (@sun.get(date) else SunDay {}).sky() }

pub fn State.schedule(self, date: time.Date) -> Schedule { @schedules.get(date) else Schedule() }

// The closures that cover the date, and aren't over.
pub fn State.closures_on(self, date: time.Date, now: Now) -> List<Closure> {
  in_force(@closures, date, now)
}

// Any number that are over may still be listed, so this looks at each without copying it.
fn in_force(closures: store.Table<Text, Closure>, date: time.Date, now: Now) -> List<Closure> {
  claim every it in result { it.first_date <= date and date <= it.last_date }
  claim every id: Text {
    if closures.row(id) is some(it)
        and it.first_date <= date
        and date <= it.last_date
        and not it.is_over(now) {
      result.has(it)
    }
  }

  closures.all().keys().filter_map(id => {
    if try closures.read(id, it => it.is_in_force(date, now)) { closures.get(id) } else { none }
  })
}

// The closures that members are shown, with their ids, oldest first.
pub fn State.listed_closures(self, now: Now) -> List<(Text, Closure)> {
  claim every id: Text, closure: Closure {
    result.has((id, closure)) == (@closures.row(id) == closure and now.date <= closure.last_date)
  }

  @closures.all().to_list().filter(((_, it)) => it.is_listed(now))
}

// A closure from before reports were kept has an empty one.
pub fn State.report(self, id: Str) -> Frozen<Report> { @reports.get(id) else Frozen.of(Report {}) }

fn State.keeps(self, closure: Closure, now: Now) -> Bool {
  claim result == every date: time.Date { @respects_on(date, closure, now) }

  for row in @schedules.all() {
    invariant every date: time.Date {
      _rest.rows_left().has(date) or @respects_on(date, closure, now)
    }

    if not closure.covers(row.key()) { continue }
    if not row.value().bookings.all(it => closure.is_kept_by(row.key(), now, it.plan)) {
      return false
    }
  }

  true
}

fn State.booking(self, id: Str) -> (time.Date, Booking)? {
  (date, schedule) = try @schedules.find(it => it.booking_id, id)
  (date, schedule.find(id) else panic("the index has only the schedule's own ids"))
}

// Returns none alike for someone else's booking and for an id that nobody has.
pub fn State.booking_for(self, member_id: Str, role: Int, id: Str) -> (time.Date, Booking)? {
  claim if result is some((date, booking)) {
    (booking.organizer == member_id or role >= access.librarian_role)
      and booking.id == id
      and @schedules.row(date) is some(schedule)
      and schedule.bookings.has(booking)
  }

  (date, booking) = try @booking(id)
  if access.may_manage(member_id, role, booking) { (date, booking) } else { none }
}

// The dates on which the organizer has bookings that haven't ended, in order, and how many. The
// librarian's bookings can outgrow a request's memory, so nothing copies more than a date's.
pub fn State.upcoming_counts(self, organizer: Str, now: Now) -> List<(time.Date, Int)> {
  // A walk's `value` would copy the row, and `read` doesn't.
  @schedules.all().from(now.date).keys().filter_map(date => {
    count = try @schedules.read(date, schedule => {
      schedule.bookings.count(booking => is_upcoming(booking, organizer, date, now))
    })

    if count > 0 { (date, count) } else { none }
  })
}

// The organizer's bookings on the date that haven't ended, earliest first.
pub fn State.upcoming_on(self, organizer: Str, date: time.Date, now: Now) -> List<Booking> {
  claim every booking: Booking {
    result.has(booking)
      == (@schedule(date).bookings.has(booking)
        and booking.organizer == organizer
        and not now.has_reached(date, booking.plan.period.end))
  }

  own = @schedules.read(date, schedule => {
    schedule.bookings.filter(booking => is_upcoming(booking, organizer, date, now))
  }) else return []

  own.sorted_by(booking => booking.plan.period.start)
}

fn is_upcoming(booking: Booking, organizer: Str, date: time.Date, now: Now) -> Bool {
  booking.organizer == organizer and not booking.plan.has_ended(date, now)
}

// Whether each booking that hasn't ended is good, on the beach and the sun's table as they are now.
pub spec fn State.is_good(self, now: Now) -> Bool {
  every date: time.Date { @is_good_on(date, now) }
}

// That's so of a new server, and stays so as time passes. `State.rules` covers the writes.
pub proof fn starts_good(now: Now) { claim State {}.is_good(now) }

pub proof fn stays_good(state: State, now: Now, later: Now) {
  require state.is_good(now), later.has_reached(now.date, now.minute)
  claim state.is_good(later)
}

pub spec fn State.is_good_on(self, date: time.Date, now: Now) -> Bool {
  schedule = @schedules.row(date) else return true
  if (@sun.row(date) else SunDay {}).sky() returns sky {
    every booking in schedule.bookings {
      booking.plan.has_ended(date, now) or faults.is_good(@beach, sky, booking.plan)
    }
  }
}

// Whether no booking has a thing while it's closed, from the next minute on.
pub spec fn State.respects_closures(self, now: Now) -> Bool {
  every id: Text, date: time.Date {
    if @closures.row(id) is some(closure) { @respects_on(date, closure, now) }
  }
}

// That's so of any state that has no closures, and stays so as time passes.
pub proof fn starts_respecting(state: State, now: Now) {
  require every id: Text { state.closures.row(id) is none }
  claim state.respects_closures(now)
}

pub proof fn stays_respecting(state: State, now: Now, later: Now) {
  require state.respects_closures(now), later.has_reached(now.date, now.minute)
  claim state.respects_closures(later)
}

pub spec fn State.respects_on(self, date: time.Date, closure: Closure, now: Now) -> Bool {
  schedule = @schedules.row(date) else return true
  every booking in schedule.bookings { closure.is_respected(date, now, booking.plan) }
}

// Whether the report has each booking that has changed or gone since `before`.
pub spec fn State.is_reported(self, before: State, report: Report) -> Bool {
  every date: time.Date {
    if before.schedules.row(date) is some(day) {
      @schedules.row(date) is some(left)
        and every was in day.bookings { report.accounts_for(date, was, left) }
    }
  }
}

pub State is saved_state.Stored {
  keeps_members = true

  fn rules(before: State, after: State, edit tx: Tx) {
    // A new table won't compile until it's listed here.
    State { beach, sun, schedules, closures, reports } = after
    now = Now.at(tx.now)

    is_librarian = access.is_librarian(tx.role)
    is_same_beach = beach == before.beach
    guards_beach =
      tx.keeps_rule("only the librarian changes the beach", is_librarian or is_same_beach)
    proved require guards_beach

    makes_sense = is_same_beach or beach.mistake() is none
    kept_sense = tx.keeps_rule("the beach has no mistake, such as places that overlap", makes_sense)
    proved require kept_sense

    is_same_sun = sun.all_changes(before.sun, (_, was, new) => was == new)
    guards_sun =
      tx.keeps_rule("only the librarian changes the sun's table", is_librarian or is_same_sun)
    proved require guards_sun

    are_same_closures = closures.all_changes(before.closures, (_, was, new) => was == new)
    guards_closures =
      tx.keeps_rule("only the librarian changes the closures", is_librarian or are_same_closures)
    proved require guards_closures

    are_own = schedules.all_changes(before.schedules, (_, was, new) => {
      touched = only_in(was, new) + only_in(new, was)
      touched.all(booking => access.may_manage(tx.user_id, tx.role, booking))
    })

    kept_own = tx.keeps_rule("only its organizer or the librarian changes a booking", are_own)
    proved require kept_own

    are_sound =
      after.all_days(before, now, change => change.is_sound(beach, after.sky(change.date)))
    tx.guard_rule("a booking is shaded, joined and large enough when it's saved", are_sound)

    are_made_in_time = after.all_days(before, now, change => change.books_in_time())
    kept_notice = tx.keeps_rule("a booking is made before its set-up begins", are_made_in_time)
    proved require kept_notice

    are_cancelled_in_time = after.all_days(before, now, change => change.cancels_in_time())
    kept_begun = tx.keeps_rule("a booking stays once its set-up has begun", are_cancelled_in_time)
    proved require kept_begun

    are_as_confirmed = after.all_days(before, now, change => change.only_ends_or_reseats())
    kept_plans =
      tx.keeps_rule("a booking only changes by ending early, or for a closure", are_as_confirmed)
    proved require kept_plans

    are_open = after.all_days(before, now, change => change.gives_nothing_closed())
    kept_open = tx.keeps_rule("no booking is given a thing while it's closed", are_open)
    proved require kept_open

    are_cleared = closures.all_changes(before.closures, (_, _, new) => {
      new is not some(closure) or after.keeps(closure, now)
    })

    kept_clear = tx.keeps_rule("a closure leaves no booking with what it closes", are_cleared)
    proved require kept_clear

    are_fixed = reports.all_changes(before.reports, (id, was, new) => {
      was == new or not (before.closures.has(id) and closures.has(id))
    })

    kept_reports = tx.keeps_rule("a closure's report never changes", are_fixed)
    proved require kept_reports

    have_closures = reports.all_changes(
      before.reports,
      (id, _, new) => new is none or closures.has(id),
    )
      and closures.all_changes(
        before.closures,
        (id, _, new) => new is not none or not reports.has(id),
      )
    kept_together = tx.keeps_rule("a report goes with its closure", have_closures)
    proved require kept_together

    // A write that lifts a closure removes that one, and changes no other closure or booking.
    is_lifting = closures.size() + 1 == before.closures.size()
      and closures.all_changes(before.closures, (_, _, new) => new is none)
      and schedules.all_changes(before.schedules, (_, was, new) => was == new)
    are_listed = closures.all_changes(before.closures, (_, was, new) => {
      was is not some(closure) or was == new or closure.last_date < now.date or is_lifting
    })

    kept_listed =
      tx.keeps_rule("a closure stays through its last date, unless it's lifted", are_listed)
    proved require kept_listed

    // Only a new booking is judged, since those saved before there was a limit may be beyond it.
    // The numbers are written out, so that a slip in the routes' constants isn't shared.
    has_room = after.all_days(before, now, change => {
      not change.adds_booking()
        or change.after.bookings.size <= if is_librarian { 200 } else { 180 }
    })

    kept_room = tx.keeps_rule("a date's last 20 of 200 bookings are the librarian's", has_room)
    proved require kept_room

    is_share = after.all_days(before, now, change => {
      is_librarian
        or not change.adds_booking()
        or change.after.bookings.count(booking => booking.organizer == tx.user_id) <= 10
    })

    kept_share = tx.keeps_rule("an organizer has at most 10 bookings on a date", is_share)
    proved require kept_share

    keep_dates = schedules.all_changes(before.schedules, (date, was, new) => {
      only_in(new, was).all(booking => {
        before.booking(booking.id) is not some((booked_for, _)) or booked_for == date
      })
    })

    tx.guard_rule("a booking keeps its date", keep_dates)

    are_kept = (is_same_beach and is_same_sun)
      or spoiled.first(
        after,
        now,
        date => not is_same_beach or sun.get(date) != before.sun.get(date),
      ) is none
    tx.guard_rule("a change to the beach or the sun's table spoils no booking", are_kept)

    // Every route leaves each booking good, and with nothing that's closed, and a new closure
    // reports all that it did. The `if` leaves out the tests that break rules.
    if not tx.skips_proof {
      proved require if before.is_good(now) { after.is_good(now) }
      proved require if before.respects_closures(now) { after.respects_closures(now) }
      proved require every id: Text {
        if before.closures.row(id) is none and closures.row(id) is not none {
          reports.row(id) is some(report) and after.is_reported(before, report)
        }
      }
    }
  }
}

// Whether the rule holds for each day whose schedule has changed.
inline fn State.all_days(self, before: State, now: Now, rule: fn(Change) -> Bool) -> Bool {
  empty = Schedule()
  @schedules.all_changes(before.schedules, (date, was, new) => {
    closures = @closures_on(date, now)
    rule(Change { date, now, before: was else empty, after: new else empty, closures })
  })
}

// The bookings that one schedule has, and the other doesn't have in just that form.
fn only_in(one: Schedule?, other: Schedule?) -> List<Booking> {
  schedule = one else return []
  schedule.bookings.filter(booking => not (other is some(it) and it.bookings.has(booking)))
}
