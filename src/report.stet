// What a closure did to the bookings that it hit, as of the moment when it was saved.
import time
import ./access
import ./schedule { Booking, Schedule }

pub data Entry { date: time.Date, booking: Booking }

// Each list goes date by date, in the order of booking. A cancelled booking is as it was, and the
// others are as the closure left them.
pub data Report { reseated: List<Entry> = [], ended: List<Entry> = [], cancelled: List<Entry> = [] }

// Whether a booking is still on its date as it was, or the lists say truly what became of it.
pub spec fn Report.accounts_for(self, date: time.Date, was: Booking, left: Schedule) -> Bool {
  left.bookings.has(was)
    or (any kept in left.bookings {
      kept.id == was.id and (@reseated + @ended).has(Entry { date, booking: kept })
    })
    or (@cancelled.has(Entry { date, booking: was })
      and every kept in left.bookings { kept.id != was.id })
}

// The part that this member may see.
pub fn Report.seen_by(self, member_id: Str, role: Int) -> Report {
  Report {
    reseated: visible(@reseated, member_id, role),
    ended: visible(@ended, member_id, role),
    cancelled: visible(@cancelled, member_id, role),
  }
}

fn visible(entries: [Entry], member_id: Str, role: Int) -> List<Entry> {
  entries.filter(entry => access.may_manage(member_id, role, entry.booking))
}
