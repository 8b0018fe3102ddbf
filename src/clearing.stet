// Decides what becomes of the bookings that a new closure hits.
import time
import ./clock { Now }
import ./closure { Closure }
import ./plan { Plan }
import ./schedule { Booking, Schedule }
import ./state { State }

pub type Fate = reseated(Plan) | ended(Plan) | cancelled

// `booking` is as it was before the closure.
pub data Hit { date: time.Date, booking: Booking, fate: Fate }

pub fn Hit.is_stranded(self) -> Bool { @fate is not :reseated(_) }

// Puts the closure in force, and deals with each booking that it hits, as `force` would. Returns
// those date by date, in the order that they were booked. `find` is given a date, its other
// bookings and a group's old plan, and returns a new one if there is any.
pub fn close<E>(
  edit state: State,
  id: Str,
  closure: Closure,
  now: Now,
  find: fn(time.Date, Schedule, Plan) -> Plan? fails E,
) -> List<Hit> {
  state.closures.put(id, closure)
  var hits = List<Hit>()
  for date in state.schedules.all().from(closure.first_date).through(closure.last_date).keys() {
    var schedule = state.schedule(date)
    of_day = clear_day(edit schedule, date, closure, state.closures_on(date), now, find)
    if of_day.is_empty() { continue }
    state.schedules.put(date, schedule)
    hits.append(of_day)
  }

  hits
}

// `in_force` has all of the date's closures, including the new one.
fn clear_day<E>(
  edit schedule: Schedule,
  date: time.Date,
  new: Closure,
  in_force: [Closure],
  now: Now,
  find: fn(time.Date, Schedule, Plan) -> Plan? fails E,
) -> List<Hit> {
  var hits = List<Hit>()
  for booking in copy schedule.bookings {
    was = booking.plan
    first = new.first_hit(date, now, was) else continue
    if was.has_begun(date, now) {
      end = max(first, was.period.start + 1)
      schedule.shorten(booking.id, end)
      hits.push(Hit { date, booking, fate: :ended(was.until(end)) })
      continue
    }

    turn = schedule.bookings.find_where(it => it.id == booking.id) else panic("it's still there")
    schedule.remove(booking.id)
    if was.is_in_time(date, now) and find(date, schedule, was) is some(found) {
      plan = Plan { ..was, places: found.places, stands: found.stands }
      if not closure.allow(in_force, plan) { panic("the search proposed something that's closed") }
      if not schedule.insert(turn, Booking { ..booking, plan }) {
        panic("the search proposed a plan that clashes")
      }

      hits.push(Hit { date, booking, fate: :reseated(plan) })
    } else {
      hits.push(Hit { date, booking, fate: :cancelled })
    }
  }

  hits
}
