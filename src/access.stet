// Who may do what. Every member is an organizer, and the librarian is the server's staff.

pub const librarian_role = 1
