// Finds the confirmed bookings that a change to the beach or the sun's table would spoil.
import error
import time
import ./clock { ClockTime, Now }
import ./faults { Fault }
import ./refusals
import ./schedule { Booking }
import ./state { State }

pub data Spoiled { date: time.Date, booking: Booking, fault: Fault }

// Returns the first booking that hasn't ended and has a fault, on the dates that `is_affected`
// picks.
pub fn first(state: State, now: Now, is_affected: fn(time.Date) -> Bool) -> Spoiled? {
  for row in state.schedules.all().from(now.date) {
    (date, schedule) = (row.key(), row.value())
    if not is_affected(date) { continue }
    sky = state.sky(date)
    for booking in schedule.bookings {
      if booking.plan.has_ended(date, now) { continue }
      if faults.find(state.beach, sky, booking.plan) is some(fault) {
        return Spoiled { date, booking, fault }
      }
    }
  }

  none
}

pub fn Spoiled.refusal(self) -> error.Error {
  start = ClockTime { minute: @booking.plan.period.start }
  refusals.explained(
    error.conflict(code: "spoils_booking"),
    "this would spoil booking {@booking.id} on {@date} at {start}: {@fault.description}",
  )
}
