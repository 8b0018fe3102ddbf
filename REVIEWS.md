# Reviews

## 2027-01-09, of fa7c074

One bug was found, which is a slow search. No wrong answer, lost data, leak or panic was found.

### Bug: where mats touch, searches are far slower, and valid requests time out

Both beaches are 10000 by 10000, with a block of mats that lie edge to edge, as is allowed. Mat `i`
is 180 by 90 with 3 seats, at x `5000 + i % 10 * 180` and y `5000 + i / 10 * 90`. There are 30
umbrellas, 220 high, with homes at x `i * 110` and y 0.

**A closure that needs no umbrella fails after two minutes.**
- Input: 98 such mats, and umbrellas of radius 200. Far from them is the awning Big (x 500, y 200,
  1000 by 1600, height 240), over mats A (x 700, 3 seats) and B (x 1100, 4 seats), both 180 by 90 at
  y 950. On 115 dates from 2028-06-01, the sun has azimuth 180 and elevation 60 at each hour from
  09:00 to 17:00. On each date the librarian books 3 people for an hour at 10:00, 12:00 and 14:00,
  and all 345 get A. She closes A for those dates.
- Right answer: 201 within seconds, with all 345 reseated on B. README.md gives "under 1 s" for such
  a season on the fullest beach. With 5 cm between the block's mats, that's the answer, in 2.7 s.
- What it did: 503 after 120 s, and nothing was closed.

**An hour's gathering can't be offered or booked.**
- Input: 100 such mats, no awning, and umbrellas of radius 500. On 2028-07-01 the sun has azimuth
  101.6 and elevation 45.8 at 10:00, and 115.9 and 56.2 at 11:00. Ask for 10:00 to 11:00.
- Right answer: places or `no_shade`, in "under a second", as README.md says. With 5 cm between the
  mats, 100 people take 0.3 s and 300 take 0.8 s.
- What it did: an offer for 100 people took 16 s. For 300, on an idle server, `GET /offer` got 504
  and `POST /bookings` got 503, each after 30 s.

### For the owner to decide

Each of these follows from README.md or NOTES.md, and was seen. Unless it says otherwise, the beach
has three mats, A and B under an awning and C in the open, and the umbrellas Red and Blue.
1. **Should a closure's lists outlast it?** Ann had C from 17:42 to 19:35. A forced closure of both
   umbrellas from 17:35 to 17:38 cancelled that, as it caught her set-up. From 17:38, before she was
   due, she got 404 and no reason, and the closure was no longer listed.
2. **Should one stranger be able to take the season?** On a beach of two mats, a new account booked
   both from 09:00 to 17:00 on 50 dates. The librarian then got `no_shade` for one person.
3. **Should a forced closure cancel a group that could change umbrellas?** Ann had C with Red from
   10:30 to 13:00, and Blue was closed until 11:00. Closing Red from 12:25 cancelled her.
4. **Should renaming a closed thing open it?** A was closed for the day, and renamed A1. Ann was
   given it at once.
5. **Should hourly readings be trusted early in the day?** With a July table for the Bulgarian
   coast, a mat was offered at 06:30 with 25 cm of it in the real sun.
6. **Should two groups be able to follow each other under one umbrella?** Ann had C with Red until
   11:00. Bob got `no_shade` from 11:00, though Red was already in place. From 11:05 he got C.
7. **Should an organizer be told when their mat is moved?** The librarian moved Ann's mat more than
   seven metres, within the shade, and her booking looked just the same.
8. **Should a pole ever stand on a mat?** With Red's home on C, Ann got C with the pole on it.

### What was tried

All of it ran against the built server.
- 100 random beaches, with about 27,000 requests to book and 15,000 to close, some of them six at
  once, among cancellations, changes to the beach and 84 kills. Shade was traced with none of the
  server's code, and each member's `GET /closures` was compared with the closures' first replies.
- Two more such runs on today's date by the real clock, so that gatherings began, were ended early
  and ended, and closures ran out.
- Strangers, other organizers' ids, look-alike names, repeats with an idempotency key, odd text, the
  year 9999, the largest group, and the sun at the horizon and overhead.
- A 9 MB list of closures, read slowly while one was lifted. It arrived whole.
- A second server on the same data, and a data file that's emptied or cut in half: each refuses to
  start. After a kill, one that lacks its last 20 bytes opens without its last write, and logs that.
- Searches on 20 layouts of the fullest beach. Setting the clock back wasn't tried.
