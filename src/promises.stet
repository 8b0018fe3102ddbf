// How one day's bookings may change, whoever changes them. `State.rules` asks these of every write.
import time
import ./beach { Beach }
import ./clock { Now }
import ./closure { Closure }
import ./faults
import ./moves { Move }
import ./plan { Plan, Stand }
import ./schedule { Booking, Schedule }
import ./sun { Sky }

// One write's edit to the schedule of `date`. `closures` are those in force on it afterward.
pub data Change {
  date: time.Date,
  now: Now,
  before: read Schedule,
  after: read Schedule,
  closures: [Closure],
}

pub fn Change.adds_booking(self) -> Bool {
  @after.bookings.any(booking => @before.find(booking.id) is none)
}

pub fn Change.books_in_time(self) -> Bool {
  @after.bookings.all(booking => {
    @before.find(booking.id) is not none or booking.plan.is_in_time(@date, @now)
  })
}

pub fn Change.cancels_in_time(self) -> Bool {
  @before.bookings.all(booking => {
    @after.find(booking.id) is not none or not booking.plan.has_begun(@date, @now)
  })
}

pub fn Change.only_ends_or_reseats(self) -> Bool {
  @before.bookings.all(booking => {
    @after.find(booking.id) is not some(kept)
      or kept == booking
      or @ends_early(booking, kept)
      or @reseats(booking, kept)
  })
}

pub fn Change.gives_nothing_closed(self) -> Bool {
  @after.bookings.all(booking => @keeps_plan_of(booking) or closure.allow(@closures, booking.plan))
}

// Whether each new plan is good. One that's only ended early isn't judged again, so that's allowed
// even if it has a fault.
pub fn Change.is_sound(self, beach: Beach, sky: Sky) -> Bool {
  claim if result and are_good(@before, @date, @now, beach, sky) {
    are_good(@after, @date, @now, beach, sky)
  }

  @after.bookings.all(
    booking => @keeps_plan_of(booking) or faults.find(beach, sky, booking.plan) is none
  )
}

spec fn are_good(day: Schedule, date: time.Date, now: Now, beach: Beach, sky: Sky) -> Bool {
  every booking in day.bookings {
    booking.plan.has_ended(date, now) or faults.is_good(beach, sky, booking.plan)
  }
}

// Whether the booking was there before, and has at most been ended early.
fn Change.keeps_plan_of(self, booking: Booking) -> Bool {
  @before.find(booking.id) is some(was) and (booking == was or @ends_early(was, booking))
}

// Whether the only difference is that a gathering that's under way now stops at a minute to come.
pub fn Change.ends_early(self, whole: Booking, part: Booking) -> Bool {
  end = part.plan.period.end
  whole.plan.has_begun(@date, @now)
    and not @now.has_reached(@date, end)
    and end > whole.plan.period.start
    and part == Booking { ..whole, plan: whole.plan.until(end) }
}

// Whether the only difference is in the places and umbrellas, of a booking that had something
// closed and whose set-up hasn't begun.
pub fn Change.reseats(self, was: Booking, moved: Booking) -> Bool {
  Plan { places, stands, .. } = moved.plan
  not was.plan.has_begun(@date, @now)
    and moved == Booking { ..was, plan: Plan { ..was.plan, places, stands } }
    and not closure.allow(@closures, was.plan)
}

// So no write adds a move that's already due, or takes one off the volunteers' list.
pub proof fn due_moves_stay(change: Change) {
  require change.books_in_time(), change.cancels_in_time(), change.only_ends_or_reseats()
  claim every move: Move {
    if change.now.has_reached(change.date, move.minute) {
      moves.of_day(change.after).has(move) == moves.of_day(change.before).has(move)
    }
  }

  prove every was in change.before.bookings {
    every stand in was.plan.stands {
      if change.now.has_reached(change.date, stand.period.start) {
        any other: Stand {
          change.after.reserves(other) and change.look_alike(stand, other)
        }
      }
    }
  } by {
    if change.after.find(was.id) is some(kept) { stands_stay(change, was, kept) }
  }

  prove every kept in change.after.bookings {
    every stand in kept.plan.stands {
      if change.now.has_reached(change.date, stand.period.start) {
        any other: Stand {
          change.before.reserves(other) and change.look_alike(stand, other)
        }
      }
    }
  } by {
    if change.before.find(kept.id) is some(was) { stands_stay(change, was, kept) }
  }
}

proof fn stands_stay(change: Change, was: Booking, kept: Booking) {
  require kept == was or change.ends_early(was, kept) or change.reseats(was, kept)
  require change.before.bookings.has(was), change.after.bookings.has(kept)
  claim every stand in was.plan.stands {
    not change.now.has_reached(change.date, stand.period.start)
      or any other in kept.plan.stands { change.look_alike(stand, other) }
  }

  claim every stand in kept.plan.stands {
    not change.now.has_reached(change.date, stand.period.start)
      or any other in was.plan.stands { change.look_alike(stand, other) }
  }
}

// Whether the stands differ only in an end that's still to come.
spec fn Change.look_alike(self, one: Stand, other: Stand) -> Bool {
  one.umbrella == other.umbrella
    and one.spot == other.spot
    and one.period.start == other.period.start
    and (one.period.end == other.period.end
      or not @now.has_reached(@date, min(one.period.end, other.period.end)))
}
