# Notes

## Open questions
- **Who may book?** The spec doesn't say. Anyone who can reach the service may sign up as an
  organizer, and only the librarian enters the beach and the sun's table.
- **Which times are checked?** The spec doesn't say. Every minute is, from the start through the end.
- **What if the librarian changes the beach or the sun's table after a booking?** The change is
  refused if it would spoil a booking that hasn't ended. The librarian can cancel that one first.
- **Can an account be closed?** The spec doesn't ask for it, so there's no route to remove a member
  or reset a password. The librarian can cancel anyone's bookings.
- **How much may one organizer take?** One booking can take the whole beach all day. Bookings that
  have ended count toward a day's 200, so one organizer can fill today with short ones, and then not
  even the librarian can book it. The librarian isn't shown who made a booking. The alternative is
  for the librarian to approve organizers, or to limit each one's share of a day.
- **How exact is "fully covered"?** A shadow is rounded to the nearest centimetre, so half a
  centimetre of a place's edge may be sunlit. With hourly readings in July, the shadow of a 2.4 m
  awning is up to 2 cm out from 08:00, 5 cm from 07:00 and 32 cm from 06:00. With readings every ten
  minutes, that's 0.1, 0.2 and 3 cm. The alternative is a safety margin, which would refuse more.
- **May umbrellas take turns over one place?** The search gives each part of a place one umbrella for
  the whole gathering. So it refuses 10:30 to 13:00 if one umbrella is free until 12:25 and another
  from 11:00, though two bookings back to back would succeed. The alternative is a slower search.
- **May an umbrella's home be on a place or under an awning?** It may, as for a table with a hole for
  it, and it may then be opened there, even on a mat. The alternative is to refuse such a beach.
- **May the librarian move a place that's booked?** Yes, if the booking is still good. It goes with
  the place's name, and nobody is told. The alternative is to refuse that too.
- **What if the machine's clock is set back?** It's believed, so a booking that had begun can be
  cancelled again. The alternative is to save the latest time seen, but then a clock that once ran
  ahead would stop all booking until then.

## Rules that must always hold
1. My group is only offered places that are fully in the shade at every checked time.
2. Nobody is told to move an umbrella while it's shading another group.
3. No mat, table or umbrella is given to two groups at once.
4. My group sits together, and has a seat for everyone.
5. Once my booking is confirmed it stays good, through a crash or a change to the beach or the sun's
   table, until I or the librarian cancel it. It's never rearranged, and once set-up has begun it can
   only be ended early.
6. Only I and the librarian can see or cancel my booking.

## Other rules
- Places adjoin when the gap between them is at most 50 cm, both east to west and north to south.
  A group's places have to be joined by such steps.
- A pole stands on the beach, not on a place or under an awning, and at least a metre from any other
  open umbrella's pole and any other umbrella's home. It may stand at an edge that has open sand
  beside it. Its own home always has room. Canopies may overlap.
- A group's shade comes only from awnings and its own umbrellas.
- Between two readings up to an hour apart, the sun's direction is interpolated. Nothing is offered
  outside those times, or while the sun is lower than about one degree, even after dark.
- Of the plans that are found, the one with the fewest umbrellas wins, then the one with the fewest
  empty seats, and then the one with the fewest moves.
- A gathering lies within one date, starts at 04:05 or later, and is booked more than five minutes
  ahead. Places can be booked back to back.
- An umbrella is reserved from five minutes before its shade is first needed until it's last needed.
  It's then put away at its home, unless another group needs it at once.
- Within a booking, an umbrella stays at a spot for at least 15 minutes before it's moved to another.
  Spots are on a 10 cm grid, or at its home.
- A gathering that's ended early stops at the next minute, or after its first if it hasn't started.
- An organizer can hold 50 bookings that haven't ended, and the librarian any number. A day can have
  200.
- Everything on the beach has a name of its own, and bookings go by those names, so renaming a thing
  is like removing it. Places can't overlap, and a table needs a height.
