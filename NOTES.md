# Notes

## Open questions
None.

## Rules that must always hold
1. My group is only offered places that are fully in the shade at every checked time.
2. Nobody is told to move an umbrella while it's shading another group.
3. No mat, table or umbrella is given to two groups at once.
4. My group sits together, and has a seat for everyone.
5. Once my booking is confirmed it stays good, through a crash or a change to the beach or the sun's
   table, until I or the librarian cancel it. Once set-up has begun, it can only be ended early.
6. Only I and the librarian can see or cancel my booking, or learn from the service that it's mine.
7. No organizer's request ever takes them past 10 bookings on a date, or takes a date past 180, even
   when requests arrive at once.
8. No group has a mat, table or umbrella while it's closed, even when requests arrive at once. The
   only exceptions are time already gone, and the last minutes of a gathering that's being ended
   early.
9. I'm only reseated if the librarian closes something that I have. I then keep my time, and still
   have shade and adjoining seats for everyone.
10. A closure happens whole or not at all, even through a crash.
11. If a closure reseats, ends or cancels my booking, I can look that up until the closure's last
    date has ended, even after a crash, unless it's lifted. What it's shown to have done never
    changes.
12. Setting the clock back never leaves a request searching until it's stopped.

## Other rules

### Shade and seats
- A group's shade comes only from awnings and its own umbrellas.
- Shadows have no safety margin, so half a centimetre of a place's edge may be sunlit.
- Between two readings up to an hour apart, the sun's direction is interpolated. Nothing is offered
  outside those times, or while the sun is lower than about one degree, even after dark. With hourly
  readings in July, the shadow of a 2.4 m awning is up to 2 cm out from 08:00, 5 cm from 07:00 and
  32 cm from 06:00. With readings every ten minutes, that's 0.1, 0.2 and 3 cm.
- Places adjoin when the gap between them is at most 50 cm, both east to west and north to south.
  A group's places have to be joined by such steps.
- Of the plans that are found, the one with the fewest umbrellas wins, then the one with the fewest
  empty seats, then the one with the fewest moves, and then the one with the fewest places.

### Umbrellas
- Canopies may overlap, though poles keep their distance.
- An umbrella may always be opened at its home, even if the librarian has put that on a place or
  under an awning. Its other spots are on a 10 cm grid.
- An umbrella is reserved from five minutes before its shade is first needed until it's last needed.
  It's then put away at its home, unless another group needs it at once.
- Within a booking, an umbrella stays at a spot for at least 15 minutes before it's moved to
  another.
- The search needn't hand a place from one umbrella to another. So it refuses 10:30 to 13:00 if one
  umbrella is free until 12:25 and another from 11:00. Two bookings back to back may fail too, as
  the second's umbrella can't be set up within a metre of the first's. On one mat, 10:30 to 12:00
  is then accepted, 12:00 to 13:00 is refused, and 12:05 to 13:00 is accepted.

### Bookings
- A gathering lies within one date. Places can be booked back to back.
- A booking gets the first refusal that applies of `bad_times`, `too_late`, `no_sun`, `day_full`,
  `no_shade` and `too_many_bookings`.
- One booking may take the whole beach all day.
- A gathering that's ended early stops at the next minute, or after its first if it hasn't started.
  Its plan isn't judged again, as it is when it's booked or reseated.

### The beach
- Everything on the beach has a name of its own, and a table needs a height.
- Bookings go by names, so renaming a thing is like removing it. The librarian may move a booked
  place if the booking stays good, and nobody is told.

### Closures
- A closure gets the first refusal that applies of 400, `too_late`, `too_many_closures` and
  `cannot_reseat`. A name that it repeats counts once.
- A closure only hits bookings by its own things and times. A gathering that an earlier one has cut
  to its first minute is stranded again only if this one closes something that it still has.
- A stranded gathering of one minute is listed in `ended`, though it's no shorter.
- A reseated booking keeps its turn in the order of booking, for any later closure.
- Once a closure is no longer listed, its data stays in the store until the next closure is made.

### Accounts and the clock
- No account is closed, and no password is reset.
- If the machine's clock is set back by more than a minute, or across a restart, a booking that had
  begun can be cancelled again.
