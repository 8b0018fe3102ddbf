import ./beach { Coordinate, Name, Spot }
import ./clock { Minute }
import ./samples { between }

fn booking(
  id: Str,
  place: Name,
  start: Minute,
  end: Minute,
  take stands: List<Stand> = [],
) -> Booking {
  plan = Plan { people: 1, period: between(start, end), places: [place], stands }
  Booking { id, organizer: "ann", title: "", plan }
}

fn stand(umbrella: Name, x: Coordinate, start: Minute, end: Minute) -> Stand {
  Stand { umbrella, spot: Spot { x, y: 0 }, period: between(start, end) }
}

test "a place can be booked back to back, but not twice at once" {
  var schedule = Schedule()
  expect schedule.add(booking("first", "A1", 600, 660))
  expect not schedule.add(booking("late", "A1", 659, 720))
  expect not schedule.add(booking("inside", "A1", 610, 620))
  expect not schedule.add(booking("first", "A2", 600, 660))
  expect schedule.add(booking("beside", "A2", 600, 660))
  expect schedule.add(booking("after", "A1", 660, 720))

  schedule.remove("first")
  expect schedule.add(booking("inside", "A1", 610, 620))
  expect schedule.bookings.map(it => it.id) == ["beside", "after", "inside"]
}

test "an umbrella serves one group at a time, and needs room beside the others" {
  var schedule = Schedule()
  expect schedule.add(booking("first", "A1", 600, 660, [stand("Red", 0, 595, 660)]))
  expect not schedule.add(booking("same", "A2", 600, 660, [stand("Red", 0, 595, 660)]))
  expect not schedule.add(booking("early", "A2", 660, 720, [stand("Red", 500, 659, 720)]))
  expect not schedule.add(booking("close", "A2", 600, 660, [stand("Blue", 99, 595, 660)]))
  expect schedule.add(booking("beside", "A2", 600, 660, [stand("Blue", 100, 595, 660)]))
  expect schedule.add(booking("after", "A2", 665, 720, [stand("Red", 100, 660, 720)]))
}

test "one group can't have an umbrella at two spots either" {
  var schedule = Schedule()
  first = stand("Red", 0, 595, 630)
  expect not schedule.add(booking("a", "A1", 600, 660, [first, stand("Red", 500, 629, 660)]))
  expect schedule.add(booking("a", "A1", 600, 660, [first, stand("Red", 10, 630, 660)]))
}

test "an umbrella is only reserved from a booking's set-up until its end" {
  var schedule = Schedule()
  expect not schedule.add(booking("a", "A1", 600, 660, [stand("Red", 0, 594, 660)]))
  expect not schedule.add(booking("a", "A1", 600, 660, [stand("Red", 0, 595, 661)]))
  expect schedule.add(booking("a", "A1", 600, 660, [stand("Red", 0, 595, 660)]))
}
