# Reviews

## 2027-01-09, of fa7c074

One bug was found, which is a slow search. No wrong answer, lost data, leak or panic was found.

### Bug: where mats touch, searches are far slower, and valid requests time out

Both beaches are 10000 by 10000, with a block of mats that lie edge to edge, as is allowed. Mat `i`
is 180 by 90 with 3 seats, at x `5000 + i % 10 * 180` and y `5000 + i / 10 * 90`. There are 30
umbrellas, 220 high, with homes at x `i * 110` and y 0.

**A closure that needs no umbrella fails after two minutes.**
- Input: 98 such mats, and umbrellas of radius 200. Far from them is the awning Big (x 500, y 200,
  1000 by 1600, height 240), over mats A (x 700, 3 seats) and B (x 1100, 4 seats), both 180 by 90 at
  y 950. On 115 dates from 2028-06-01, the sun has azimuth 180 and elevation 60 at each hour from
  09:00 to 17:00. On each date the librarian books 3 people for an hour at 10:00, 12:00 and 14:00,
  and all 345 get A. She closes A for those dates.
- Right answer: 201 within seconds, with all 345 reseated on B. README.md gives "under 1 s" for such
  a season on the fullest beach. With 5 cm between the block's mats, that's the answer, in 2.7 s.
- What it did: 503 after 120 s, and nothing was closed.

**An hour's gathering can't be offered or booked.**
- Input: 100 such mats, no awning, and umbrellas of radius 500. On 2028-07-01 the sun has azimuth
  101.6 and elevation 45.8 at 10:00, and 115.9 and 56.2 at 11:00. Ask for 10:00 to 11:00.
- Right answer: places or `no_shade`, in "under a second", as README.md says. With 5 cm between the
  mats, 100 people take 0.3 s and 300 take 0.8 s.
- What it did: an offer for 100 people took 16 s. For 300, on an idle server, `GET /offer` got 504
  and `POST /bookings` got 503, each after 30 s.

### For the owner to decide

Each of these follows from README.md or NOTES.md, and was seen. Unless it says otherwise, the beach
has three mats, A and B under an awning and C in the open, and the umbrellas Red and Blue.
1. **Should a closure's lists outlast it?** Ann had C from 17:42 to 19:35. A forced closure of both
   umbrellas from 17:35 to 17:38 cancelled that, as it caught her set-up. From 17:38, before she was
   due, she got 404 and no reason, and the closure was no longer listed.
2. **Should one stranger be able to take the season?** On a beach of two mats, a new account booked
   both from 09:00 to 17:00 on 50 dates. The librarian then got `no_shade` for one person.
3. **Should a forced closure cancel a group that could change umbrellas?** Ann had C with Red from
   10:30 to 13:00, and Blue was closed until 11:00. Closing Red from 12:25 cancelled her.
4. **Should renaming a closed thing open it?** A was closed for the day, and renamed A1. Ann was
   given it at once.
5. **Should hourly readings be trusted early in the day?** With a July table for the Bulgarian
   coast, a mat was offered at 06:30 with 25 cm of it in the real sun.
6. **Should two groups be able to follow each other under one umbrella?** Ann had C with Red until
   11:00. Bob got `no_shade` from 11:00, though Red was already in place. From 11:05 he got C.
7. **Should an organizer be told when their mat is moved?** The librarian moved Ann's mat more than
   seven metres, within the shade, and her booking looked just the same.
8. **Should a pole ever stand on a mat?** With Red's home on C, Ann got C with the pole on it.

### What was tried

All of it ran against the built server.
- 100 random beaches, with about 27,000 requests to book and 15,000 to close, some of them six at
  once, among cancellations, changes to the beach and 84 kills. Shade was traced with none of the
  server's code, and each member's `GET /closures` was compared with the closures' first replies.
- Two more such runs on today's date by the real clock, so that gatherings began, were ended early
  and ended, and closures ran out.
- Strangers, other organizers' ids, look-alike names, repeats with an idempotency key, odd text, the
  year 9999, the largest group, and the sun at the horizon and overhead.
- A 9 MB list of closures, read slowly while one was lifted. It arrived whole.
- A second server on the same data, and a data file that's emptied or cut in half: each refuses to
  start. After a kill, one that lacks its last 20 bytes opens without its last write, and logs that.
- Searches on 20 layouts of the fullest beach. Setting the clock back wasn't tried.

## 2027-01-09, a second review, of 32e2351

Four bugs were found, all of them valid requests that fail. Only the first is likely on a real
beach. No wrong places, lost data or leak was found. The code is the same as in the review above.

The first three use a beach of 10000 by 10000 with 100 mats, 40 cm apart. Mat `i` is 180 by 90 with
3 seats, at x `5000 + i % 10 * 220` and y `5000 + i / 10 * 130`.

### Bug 1: under a large awning, a closure that needs no umbrella times out

This looks like the bug above, but no mats touch, so try any cure for that on this too.
- Input: the mats are named P0 to P99, under one awning (x 4700, y 4700, 2800 by 1900, height 400).
  On 115 dates from 2028-06-01, the sun has azimuth 275.9 and elevation 28.4 at 18:00, and 285.4 and
  17.6 at 19:00. On each date the librarian books 3 people for that hour, and gets P5. She adds 30
  umbrellas of radius 300, 220 high, with homes at x `i * 110` and y 0, and closes P5 for those
  dates.
- Right answer: 201, with all 115 reseated on P6. README.md gives "under 1 s" for three times as
  many gatherings under awnings. Without the umbrellas, that's the answer, in 0.1 s.
- What it did: 503 after 120 s, and nothing was closed. One offer for 3 people took 2.2 s, though
  README.md says "under a second".

### Bug 2: a closure that cancels over 64 MiB of bookings is refused, though 128 MiB is promised

- Input: the mats are named "Постелка под голямата тента, номер 000" to "… 099", under one awning (x
  4000, y 4000, 4000 by 4000, height 240), and there are no umbrellas. On 300 dates from 2028-06-01,
  the sun has azimuth 180 and elevation 60 at each hour from 09:00 to 17:00. On each date the
  librarian has 45 bookings of one minute for 300 people, back to back from 10:00, with the title
  "Час на приказките". She closes the first mat for the first 215 dates, with `force`.
- Right answer: 201, with 9,675 bookings in `cancelled`. They're about 66 MiB even as JSON.
  README.md says that 413 means "more than 128 MiB", and that it's a closure which "cancels over 128
  MiB" that no longer fits. The ticket asked for any change in how large a closure can be to be
  stated there.
- What it did: 413 `too_large`, "reports: a row can't be larger than 67108864 bytes", and nothing
  was closed. For 210 dates it got 201.

### Bug 3: a librarian with very many large bookings can't list them, and then can't book

- Input: bug 2's 13,500 bookings, with no closure. The librarian asks for `GET /bookings`. She then
  goes on making such bookings, a minute later each time, on each date in turn.
- Right answer: 200 with her bookings, and 201 for each new one. No date has more than 83, and
  README.md puts no limit on how many she has in all.
- What it did: `GET /bookings` got 507 `over_memory`, as it did with 12,600, though not with 11,700.
  Once she had 24,717, `POST /bookings` got 413 `over_memory`, "ask for less at once", even for one
  person. An organizer could book that same hour.

### Bug 4: just after the clock is set back a little, a booking can spin until it's stopped

This was seen in a scenario test of the real `main`, since the machine's clock wasn't touched.
- Input: the beach and sun of TICKET.md. At 10:20:01 on 2028-07-01, an organizer books one person
  for 12:30 to 12:50. The clock is set back 50 s. At once, they book one person for 10:25 to 10:50.
- Right answer: 201, since NOTES.md says that the clock is believed, or at worst 409 `too_late`.
- What it did: it searched again and again until it had used all of its CPU time, for which a server
  answers 500.

### For the owner to decide

9. **Should a move within a gathering be given any time?** Set-up gets five minutes, but a later
   move gets none. A group on one open mat from 10:00 to 13:00, under a July sun, had Red at (1260,
   990) until 11:09, and at (1170, 970) from 11:09. Nothing shades them while it's carried and put
   up.

### What was tried

All of it ran against the built server, except for the clock.
- README.md's year of 200 bookings a day, with titles of 200 Cyrillic characters. It was reseated
  four times, in 5 to 7 s each. After a kill, each closure was listed as in its reply, and could be
  lifted. So could bug 2's closure of 210 dates. A repeat of that one by its idempotency key gets
  409 `already_done`, and changes nothing.
- A date with about 4,000 moves, and a new beach against a season of the fullest days. That took 11
  s, as README.md says, and reads went on meanwhile.
- Up to 60 organizers booking one date at once, of whom as many were seated as in turn. 16 copies of
  one booking, and of one closure, at once under one key, which were each done once. 40 large offers
  at once from one account, which didn't hold up anyone else.
- 2,500 small random beaches. None of the 772 groups that got `no_shade` was offered an hour more at
  either end, or was seated once an umbrella was taken away. Searches on cushions, and under slats,
  lattices and 30 awnings.
- A disk that refuses writes during a closure, and then recovers. The closure got 507 and left
  nothing, and no booking was lost. The three older data folders open.
- Unknown, repeated and null fields, odd times and numbers, Cyrillic names, signing up with a
  `role`, and a logged-out token after a restart.
- In scenario tests, the clock set back an hour across a restart, and a year ahead and back again.
  Closures kept their order. One that ends at 03:30 on the night that summer time ends is listed
  again in the second 03:00 hour, which harms nobody.
