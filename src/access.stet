// Who may do what. Every member is an organizer, and the librarian is the server's staff.
import ./schedule { Booking }

pub const librarian_role = 1

pub fn is_librarian(role: Int) -> Bool { role >= librarian_role }

// Whether this member may see and change the booking.
pub fn may_manage(member_id: Str, role: Int, booking: Booking) -> Bool {
  booking.organizer == member_id or is_librarian(role)
}
