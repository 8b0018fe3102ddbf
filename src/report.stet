// What a closure did to the bookings that it hit, as of the moment when it was saved.
import time
import ./access
import ./schedule { Booking }

pub data Entry { date: time.Date, booking: Booking }

// Each list goes date by date, in the order of booking. A cancelled booking is as it was, and the
// others are as the closure left them.
pub data Report { reseated: List<Entry> = [], ended: List<Entry> = [], cancelled: List<Entry> = [] }

// The part that this member may see.
pub fn Report.seen_by(self, member_id: Str, role: Int) -> Report {
  Report {
    reseated: visible(@reseated, member_id, role),
    ended: visible(@ended, member_id, role),
    cancelled: visible(@cancelled, member_id, role),
  }
}

fn visible(entries: [Entry], member_id: Str, role: Int) -> List<Entry> {
  entries.filter(entry => access.may_manage(member_id, role, entry.booking))
}
