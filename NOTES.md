# Notes

## Open questions
None.

## Rules that must always hold
1. My group is only offered places that are fully in the shade at every checked time.
2. Nobody is told to move an umbrella while it's shading another group.
3. No mat, table or umbrella is given to two groups at once.
4. My group sits together, and has a seat for everyone.
5. Once my booking is confirmed it stays good, through a crash or a change to the beach or the sun's
   table, until I or the librarian cancel it. It's only rearranged if the librarian closes something
   that it has, and once set-up has begun it can only be ended early.
6. Only I and the librarian can see or cancel my booking, or learn from the service that it's mine.
7. No organizer's request ever takes them past 10 bookings on a date, or takes a date past 180, even
   when requests arrive at once.
8. No group has a mat, table or umbrella while it's closed, even when requests arrive at once. The
   only exceptions are time already gone, and the last minutes of a gathering that's being ended
   early.
9. If I'm reseated, I keep my time, and still have shade and adjoining seats for everyone. I'm never
   reseated once set-up has begun.
10. A closure happens whole or not at all, even through a crash.
11. If a closure reseats, ends or cancels my booking, I can look that up until the closure's last
    date has ended, even after a crash, unless it's lifted.
12. What a closure is shown to have done never changes afterward.
13. Offers and bookings are no slower for keeping what closures did.
14. Making the search faster never changes the places, umbrellas and moves that it gives, and makes
    no search slower.
15. Setting the clock back never leaves a request searching until it's stopped.

## Other rules
- Every minute of a gathering is checked, from its start through its end. A shadow is rounded to the
  nearest centimetre, with no safety margin, so half a centimetre of a place's edge may be sunlit.
- Places adjoin when the gap between them is at most 50 cm, both east to west and north to south.
  A group's places have to be joined by such steps.
- A pole stands on the beach, not on a place or under an awning, and at least a metre from any other
  open umbrella's pole and any other umbrella's home. It may stand at an edge that has open sand
  beside it. Canopies may overlap.
- An umbrella may always be opened at its home, even if the librarian has put that on a place or
  under an awning.
- A group's shade comes only from awnings and its own umbrellas.
- Between two readings up to an hour apart, the sun's direction is interpolated. Nothing is offered
  outside those times, or while the sun is lower than about one degree, even after dark. With hourly
  readings in July, the shadow of a 2.4 m awning is up to 2 cm out from 08:00, 5 cm from 07:00 and
  32 cm from 06:00. With readings every ten minutes, that's 0.1, 0.2 and 3 cm.
- The search needn't hand a place from one umbrella to another. So it refuses 10:30 to 13:00 if one
  umbrella is free until 12:25 and another from 11:00, though two bookings back to back succeed.
- Of the plans that are found, the one with the fewest umbrellas wins, then the one with the fewest
  empty seats, and then the one with the fewest moves.
- A gathering lies within one date, starts at 04:05 or later, and is booked more than five minutes
  ahead. Places can be booked back to back.
- An umbrella is reserved from five minutes before its shade is first needed until it's last needed.
  It's then put away at its home, unless another group needs it at once.
- Within a booking, an umbrella stays at a spot for at least 15 minutes before it's moved to
  another. Spots are on a 10 cm grid, or at its home.
- A gathering that's ended early stops at the next minute, or after its first if it hasn't started.
- A booking gets the first refusal that applies of `bad_times`, `too_late`, `no_sun`, `day_full`,
  `no_shade` and `too_many_bookings`.
- One booking may take the whole beach all day. The librarian can cancel it.
- The librarian may move a booked place if the booking stays good. The booking goes with the place's
  name, and nobody is told.
- A plan is judged when it's booked or reseated, and not again as it's ended early.
- A closure gets the first refusal that applies of 400, `too_late`, `too_many_closures` and
  `cannot_reseat`. A name that it repeats counts once.
- Once a closure is no longer listed, its data stays in the store until the next closure is made.
- A closure only hits bookings by its own things and times. A gathering that an earlier one has cut
  to its first minute is stranded again only if this one closes something that it still has.
- A stranded gathering of one minute is listed in `ended`, though it's no shorter.
- A reseated booking keeps its turn in the order of booking, for any later closure.
- Everything on the beach has a name of its own, and bookings go by those names, so renaming a thing
  is like removing it. Places can't overlap, and a table needs a height.
- No account is closed, and no password is reset.
- The machine's clock is believed. If it's set back by more than a minute, or across a restart, a
  booking that had begun can be cancelled again.
