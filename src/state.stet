// The stored data, and the lookups that the routes make in it. state_rules.stet has the rules that
// every change to it has to pass.
part state_rules, state_proofs

import time
import server/saved_state { Tx }
import server/store
import ./access
import ./beach { Beach }
import ./clock { Now }
import ./closure { Closure }
import ./faults
import ./promises { Change }
import ./report { Report }
import ./schedule { Booking, Schedule }
import ./spoiled
import ./sun { Sky, SunDay }

pub data ScheduleIndexes { booking_id: store.Index<Text> }

pub ScheduleIndexes is store.Indexes<time.Date, Schedule> {
  fn add_keys(edit self, _date: time.Date, schedule: Schedule) {
    for booking in schedule.bookings { @booking_id.add_unique(booking.id) }
  }
}

pub type State {
  pub beach: Beach = Beach.empty(),
  pub sun: store.Table<time.Date, SunDay> = store.Table(),
  pub schedules: store.Table<time.Date, Schedule, store.InMemory, ScheduleIndexes> = store.Table(),
  pub closures: store.Table<Text, Closure> = store.Table(),  // by id, and so oldest first

  // These go by their closures' ids. They're kept apart, since every offer reads all the closures.
  pub reports: store.Table<Text, Frozen<Report>> = store.Table(),
}

pub State is store.Tables

pub const database = saved_state.Database<State>.new()

pub fn State.sky(self, date: time.Date) -> Sky { (@sun.get(date) else SunDay {}).sky() }

pub fn State.schedule(self, date: time.Date) -> Schedule { @schedules.get(date) else Schedule() }

// The closures that cover the date, and aren't over. closure.stet sets out a closure's life.
pub fn State.closures_in_force(self, date: time.Date, now: Now) -> List<Closure> {
  claim every it in result { it.first_date <= date and date <= it.last_date }
  claim every id: Text {
    if @closures.row(id) is some(it)
        and it.first_date <= date
        and date <= it.last_date
        and not it.is_over(now) {
      result.has(it)
    }
  }

  // Any number that are over may still be listed, so this looks at each without copying it.
  @closures.all().keys().filter_map(id => {
    if try @closures.read(id, it => it.is_in_force(date, now)) { @closures.get(id) } else { none }
  })
}

// How many closures are in force on some date.
pub fn State.count_closures_in_force(self, now: Now) -> Int {
  @closures.all().values().count(it => not it.is_over(now))
}

// The closures that members are shown, with their ids, oldest first.
pub fn State.listed_closures(self, now: Now) -> List<(Text, Closure)> {
  claim every id: Text, closure: Closure {
    result.has((id, closure)) == (@closures.row(id) == closure and now.date <= closure.last_date)
  }

  @closures.all().to_list().filter(((_, it)) => it.is_listed(now))
}

// A closure from before reports were kept has an empty one.
pub fn State.report(self, id: Str) -> Frozen<Report> { @reports.get(id) else Frozen.of(Report {}) }

pub fn State.remove_closure(edit self, id: Str) {
  @closures.remove(id)
  @reports.remove(id)
}

fn State.booking(self, id: Str) -> (time.Date, Booking)? {
  (date, schedule) = try @schedules.find(it => it.booking_id, id)
  (date, schedule.find(id) else panic("the index has only the schedule's own ids"))
}

// Returns none alike for someone else's booking and for an id that nobody has.
pub fn State.booking_for(self, member_id: Str, role: Int, id: Str) -> (time.Date, Booking)? {
  claim if result is some((date, booking)) {
    (booking.organizer == member_id or role >= access.librarian_role)
      and booking.id == id
      and @schedules.row(date) is some(schedule)
      and schedule.bookings.has(booking)
  }

  (date, booking) = try @booking(id)
  if access.may_manage(member_id, role, booking) { (date, booking) } else { none }
}

// The dates on which the organizer has bookings that haven't ended, in order, and how many. The
// librarian's bookings can outgrow a request's memory, so nothing copies more than a date's.
pub fn State.upcoming_counts(self, organizer: Str, now: Now) -> List<(time.Date, Int)> {
  // A walk's `value` would copy the row, and `read` doesn't.
  @schedules.all().from(now.date).keys().filter_map(date => {
    count = try @schedules.read(date, schedule => {
      schedule.bookings.count(booking => is_upcoming(booking, organizer, date, now))
    })

    if count > 0 { (date, count) } else { none }
  })
}

// The organizer's bookings on the date that haven't ended, earliest first.
pub fn State.upcoming_on(self, organizer: Str, date: time.Date, now: Now) -> List<Booking> {
  claim every booking: Booking {
    result.has(booking)
      == (@schedule(date).bookings.has(booking)
        and booking.organizer == organizer
        and not now.has_reached(date, booking.plan.period.end))
  }

  own = @schedules.read(date, schedule => {
    schedule.bookings.filter(booking => is_upcoming(booking, organizer, date, now))
  }) else return []

  own.sorted_by(booking => booking.plan.period.start)
}

fn is_upcoming(booking: Booking, organizer: Str, date: time.Date, now: Now) -> Bool {
  booking.organizer == organizer and not booking.plan.has_ended(date, now)
}
