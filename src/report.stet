// What a closure did to the bookings that it hit, as of the moment when it was saved.
import time
import ./schedule { Booking }

pub data Entry { date: time.Date, booking: Booking }

// Each list goes date by date, in the order of booking. A cancelled booking is as it was, and the
// others are as the closure left them.
pub data Report { reseated: List<Entry> = [], ended: List<Entry> = [], cancelled: List<Entry> = [] }
