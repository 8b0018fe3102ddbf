// Requests that come just after the clock is set back.
import server/scenarios { kill, move_clock, start }
import ../main { with_server }
import ./set_ups { open_three_mats }
import ./steps { book, close, outcome, seating, sign_up, skip_to }

with scenarios

test "just after the clock is set back, a booking at the edge of the notice is answered" {
  with_server(() => {
    skip_to("10:20")
    _ = open_three_mats()
    ann = sign_up("Ann")
    expect outcome(book(ann, "12:30", "12:50")) == "201"
    move_clock(-50s)
    expect outcome(book(ann, "10:25", "10:50")) == "409 too_late"
    expect outcome(book(ann, "10:26", "10:50")) == "201"
  })
}

type Searcher = booking | closure

// It's 10:20:01 at the last write. Ann has A from 10:25, and Bob has B from 10:30, so whether her
// set-up has begun decides what a search for him is given.
test "however far the clock is set back, a request that searches is answered by one time" {
  searcher = each(Searcher.all)
  (seconds, has_begun) =
    each((0, true), (2, true), (30, true), (59, true), (61, false), (3_600, false))
  is_restarted = each(false, true)
  with_server(() => {
    skip_to("09:00")
    (librarian, ann, bob) = (open_three_mats(), sign_up("Ann"), sign_up("Bob"))
    expect book(ann, "10:25", "11:00", 3).status() == 201
    skip_to("10:20")
    expect book(bob, "10:30", "11:00", 3).status() == 201
    move_clock(-1s * seconds)
    if is_restarted {
      kill()
      start([])
    }

    is_late = if is_restarted { seconds == 0 } else { has_begun }
    match searcher {
      :booking => expect outcome(book(bob, "10:25", "10:30"))
        == if is_late { "409 too_late" } else { "201" }
      :closure => {
        closed = close(librarian, ["A", "B"], force: true)
        expect seating(closed, "ended") == if is_late { ["Ann A"] } else { [] }
        expect seating(closed, "reseated") == if is_late { ["Bob C Red"] } else { ["Ann C Red"] }
      }
    }
  })
}
