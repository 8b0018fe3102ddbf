// Who may do what. Every member is an organizer, and the librarian is the server's staff.
import ./schedule { Booking, Schedule, most_bookings }

pub const librarian_role = 1

pub fn is_librarian(role: Int) -> Bool { role >= librarian_role }

// Whether this member may see and change the booking.
pub fn may_manage(member_id: Str, role: Int, booking: Booking) -> Bool {
  booking.organizer == member_id or is_librarian(role)
}

// Anyone may sign up, so an organizer can hold only so much. The librarian books the whole season's
// story hours, and has neither limit.
pub const most_on_date = 10
pub const most_upcoming = 50

// Bookings that have ended count, or an organizer could fill today as their first ones end.
pub fn is_under_limit_on_date(member_id: Str, role: Int, schedule: Schedule) -> Bool {
  schedule.bookings.count(booking => booking.organizer == member_id) < most_on_date
    or is_librarian(role)
}

pub fn is_under_limit_of_upcoming(role: Int, upcoming: Int) -> Bool {
  upcoming < most_upcoming or is_librarian(role)
}

// One person may have many accounts, so the rest of a date's bookings are kept for the librarian.
const most_open_to_organizers = 180

// A date that has this many bookings, whoever made them, is full for this member.
pub fn day_limit(role: Int) -> Int {
  if is_librarian(role) { most_bookings } else { most_open_to_organizers }
}
