// What every change is proved to keep true of the whole state, and why a new server starts out so.
part of state

// Whether each booking that hasn't ended is good, on the beach and the sun's table as they are now.
pub spec fn State.is_good(self, now: Now) -> Bool {
  every date: time.Date { @is_good_on(date, now) }
}

// That's so of a new server, and stays so as time passes. `State.rules` covers the writes.
pub proof fn starts_good(now: Now) { claim State {}.is_good(now) }

pub proof fn stays_good(state: State, now: Now, later: Now) {
  require state.is_good(now), later.has_reached(now.date, now.minute)
  claim state.is_good(later)
}

pub spec fn State.is_good_on(self, date: time.Date, now: Now) -> Bool {
  schedule = @schedules.row(date) else return true
  if (@sun.row(date) else SunDay {}).sky() returns sky {
    every booking in schedule.bookings {
      booking.plan.has_ended(date, now) or faults.is_good(@beach, sky, booking.plan)
    }
  }
}

// Whether no booking has a thing while it's closed, from the next minute on.
pub spec fn State.respects_closures(self, now: Now) -> Bool {
  every id: Text, date: time.Date {
    if @closures.row(id) is some(closure) { @respects_on(date, closure, now) }
  }
}

// That's so of any state that has no closures, and stays so as time passes.
pub proof fn starts_respecting(state: State, now: Now) {
  require every id: Text { state.closures.row(id) is none }
  claim state.respects_closures(now)
}

pub proof fn stays_respecting(state: State, now: Now, later: Now) {
  require state.respects_closures(now), later.has_reached(now.date, now.minute)
  claim state.respects_closures(later)
}

pub spec fn State.respects_on(self, date: time.Date, closure: Closure, now: Now) -> Bool {
  schedule = @schedules.row(date) else return true
  every booking in schedule.bookings { closure.is_respected(date, now, booking.plan) }
}

// Whether the report has each booking that has changed or gone since `before`.
pub spec fn State.is_reported(self, before: State, report: Report) -> Bool {
  every date: time.Date {
    if before.schedules.row(date) is some(day) {
      @schedules.row(date) is some(left)
        and every was in day.bookings { report.accounts_for(date, was, left) }
    }
  }
}
