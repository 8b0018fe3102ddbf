// How one day's bookings may change, whoever changes them. `State.rules` asks these of every write.
import time
import ./clock { Now }
import ./schedule { Booking, Schedule }

// One write's edit to the schedule of `date`.
pub data Change { date: time.Date, now: Now, before: read Schedule, after: read Schedule }

pub fn Change.books_in_time(self) -> Bool {
  @after.bookings.all(booking => {
    @before.find(booking.id) is not none or not booking.plan.has_begun(@date, @now)
  })
}

pub fn Change.cancels_in_time(self) -> Bool {
  @before.bookings.all(booking => {
    @after.find(booking.id) is not none or not booking.plan.has_begun(@date, @now)
  })
}

pub fn Change.rearranges_nothing(self) -> Bool {
  @before.bookings.all(booking => {
    @after.find(booking.id) is not some(kept) or kept == booking or @ends_early(booking, kept)
  })
}

// Whether the only difference is that a gathering that's under way now stops at a minute to come.
fn Change.ends_early(self, whole: Booking, part: Booking) -> Bool {
  end = part.plan.period.end
  whole.plan.has_begun(@date, @now)
    and not @now.has_reached(@date, end)
    and end > whole.plan.period.start
    and part == Booking { ..whole, plan: whole.plan.until(end) }
}
