// Who may do what. Every member is an organizer, and the librarian is the server's staff.
import ./schedule { Booking }

pub const librarian_role = 1

pub fn is_librarian(role: Int) -> Bool { role >= librarian_role }

// Whether this member may see and change the booking.
pub fn may_manage(member_id: Str, role: Int, booking: Booking) -> Bool {
  booking.organizer == member_id or is_librarian(role)
}

// Anyone may sign up, so an organizer can hold only so much. The librarian books the whole season's
// story hours, and has no such limit.
pub const most_upcoming = 50

pub fn may_book_more(role: Int, upcoming: Int) -> Bool {
  upcoming < most_upcoming or is_librarian(role)
}
