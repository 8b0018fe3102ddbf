// Finds the confirmed bookings that a change to the beach or the sun's table would spoil.
import error
import time
import ./clock { ClockTime, Now }
import ./faults { Fault }
import ./refusals
import ./schedule { Booking }
import ./state { State }

pub data Spoiled { date: time.Date, booking: Booking, fault: Fault }

// Returns the first booking that hasn't ended and has a fault, on the dates that `is_affected`
// picks.
pub fn first(state: State, now: Now, is_affected: fn(time.Date) -> Bool) -> Spoiled? {
  claim (result is none)
    == every date: time.Date { not is_affected(date) or state.is_good_on(date, now) }

  for row in state.schedules.all() {
    invariant every day: time.Date {
      _rest.rows_left().has(day) or not is_affected(day) or state.is_good_on(day, now)
    }

    date = row.key()
    if date < now.date or not is_affected(date) { continue }
    (schedule, sky) = (row.value(), state.sky(date))
    for booking in schedule.bookings {
      if booking.plan.has_ended(date, now) { continue }
      if faults.find(state.beach, sky, booking.plan) is some(fault) {
        return Spoiled { date, booking, fault }
      }
    }
  }

  none
}

pub fn Spoiled.refusal(self) -> error.Error {
  start = ClockTime { minute: @booking.plan.period.start }
  refusals.explained(
    error.conflict(code: "spoils_booking"),
    "this would spoil booking {@booking.id} on {@date} at {start}: {@fault.description}",
  )
}
