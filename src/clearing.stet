// Decides what becomes of the bookings that a new closure hits.
import time
import ./clock { Now }
import ./closure { Closure }
import ./plan { Plan }
import ./schedule { Booking, Schedule }
import ./state { State }

pub type Fate = ended(Plan) | cancelled

// `booking` is as it was before the closure.
pub data Hit { date: time.Date, booking: Booking, fate: Fate }

// Puts the closure in force, and deals with each booking that it hits, as `force` would. Returns
// those date by date, in the order that they were booked.
pub fn close(edit state: State, id: Str, closure: Closure, now: Now) -> List<Hit> {
  state.closures.put(id, closure)
  var hits = List<Hit>()
  for date in state.schedules.all().from(closure.first_date).through(closure.last_date).keys() {
    var schedule = state.schedule(date)
    of_day = clear_day(edit schedule, date, closure, now)
    if of_day.is_empty() { continue }
    state.schedules.put(date, schedule)
    hits.append(of_day)
  }

  hits
}

fn clear_day(edit schedule: Schedule, date: time.Date, closure: Closure, now: Now) -> List<Hit> {
  var hits = List<Hit>()
  for booking in copy schedule.bookings {
    first = closure.first_hit(date, now, booking.plan) else continue
    fate: Fate = if booking.plan.has_begun(date, now) {
      end = max(first, booking.plan.period.start + 1)
      schedule.shorten(booking.id, end)
      :ended(booking.plan.until(end))
    } else {
      schedule.remove(booking.id)
      :cancelled
    }

    hits.push(Hit { date, booking, fate })
  }

  hits
}
