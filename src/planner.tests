import random
import tasks
import ./beach { Awning, Name, Umbrella }
import ./samples {
  awning, between, closing, large_beach, mat, small_beach, steady_sky, thirty_umbrellas, umbrella,
}
import ./schedule { Booking }
import ./sun { Reading, SunDay }

const morning = between(600, 660)

fn places_for(beach: Beach, people: People, schedule: Schedule = Schedule()) -> List<Name>? {
  find_plan(beach, steady_sky(), schedule, [], morning, people).map(plan => plan.places.sorted())
}

fn without_umbrellas() -> Beach { Beach { ..small_beach(), umbrellas: [] } }

test "a group gets as many shaded places as it needs" {
  expect places_for(without_umbrellas(), 3) == ["A1"]
  expect places_for(without_umbrellas(), 4) == ["A1", "A2"]
  expect places_for(without_umbrellas(), each(7, Int.max_value())) is none
  expect places_for(Beach.empty(), 1) is none
}

test "a place that's booked isn't offered" {
  var schedule = Schedule()
  plan = Plan { people: 1, period: between(659, 700), places: ["A1"], stands: [] }
  expect schedule.add(Booking { id: "1", organizer: "ann", title: "", plan })
  expect places_for(without_umbrellas(), 3, schedule) == ["A2"]
  expect places_for(without_umbrellas(), 4, schedule) is none
}

test "a small group leaves the large table for others" {
  var beach = without_umbrellas()
  beach.places[0] = Place { ..beach.places[0], kind: :table, height: 75, seats: 8 }
  expect places_for(beach, 2) == ["A2"]
  expect places_for(beach, 5) == ["A1"]
}

test "of two plans with as many seats, the one with fewer places wins" {
  var beach = without_umbrellas()
  beach.places.push(Place { ..mat("Large", 220, 600), seats: 6 })
  expect places_for(beach, 6) == ["Large"]
}

fn plan_on(beach: Beach, people: People, sky: Sky = steady_sky()) -> Plan {
  find_plan(beach, sky, Schedule(), [], morning, people) else panic("there's no plan")
}

fn open_sand(take places: List<Place>) -> Beach {
  umbrellas = [umbrella("Red", 2_900, 100), umbrella("Blue", 2_900, 300)]
  Beach { ..small_beach(), places, awnings: [], umbrellas: umbrellas.list() }
}

test "no umbrella is reserved while the awnings will do" {
  expect plan_on(small_beach(), each(1..=6)).stands.is_empty()
}

test "two mats side by side share an umbrella, and two end to end get one each" {
  expect plan_on(open_sand([mat("A", 500, 500), mat("B", 500, 590)]), 6).stands.size == 1
  expect plan_on(open_sand([mat("A", 500, 500), mat("B", 680, 500)]), 6).stands.size == 2
  expect places_for(open_sand([mat("A", 500, 500), mat("B", 680, 500), mat("C", 860, 500)]), 9)
    is none
}

test "a long table gets two umbrellas" {
  long = Place { ..mat("T", 500, 500), kind: :table, width: 400, height: 75, seats: 12 }
  expect plan_on(open_sand([long]), 12).stands.map(stand => stand.umbrella) == ["Blue", "Red"]
}

test "an umbrella shades just what an awning misses, and only while it does" {
  // The rug is too large for the umbrella. At 10:40 the awning's shadow slips off its east end.
  var beach = small_beach(), sky = steady_sky()
  beach.places = [Place { ..mat("Rug", 200, 520), width: 500, depth: 150 }]
  for minute in 640..=660 { sky.rays[minute] = Ray { east: -2_000, north: 10_000 } }

  expect plan_on(beach, 1, sky).stands.map(stand => stand.period) == [between(634, 660)]
}

test "a place can be had right up to its closure, and again from its end" {
  (start, end, place) = each((500, 600, "A1"), (500, 601, "A2"), (659, 700, "A2"), (660, 700, "A1"))
  closures = [closing(["A1"], between(start, end))]
  expect find_plan(small_beach(), steady_sky(), Schedule(), closures, morning, 3)?.places == [place]
}

test "an umbrella isn't reserved while it's closed, even for its set-up" {
  (start, end, name) =
    each((500, 595, "Blue"), (500, 596, "Red"), (659, 700, "Red"), (660, 700, "Blue"))
  (beach, closures) = (open_sand([mat("A", 500, 500)]), [closing(["Blue"], between(start, end))])
  expect find_plan(beach, steady_sky(), Schedule(), closures, morning, 3) is some(plan)
    and plan.stands.map(stand => stand.umbrella) == [name]
}

test "poles keep clear of a closed mat, and of a closed umbrella's home" {
  var beach = open_sand([mat("A", 500, 500)])
  usual = plan_on(beach, 3).stands[0].spot
  if each(true, false) {
    beach.places.push(mat("Closed", usual.x - 170, usual.y - 80))
  } else {
    beach.umbrellas.push(umbrella("Closed", usual.x + 90, usual.y))
  }

  expect find_plan(beach, steady_sky(), Schedule(), [closing(["Closed"])], morning, 3) is some(plan)
    and plan.stands.all(stand => stand.spot != usual and stand.umbrella != "Closed")
}

type Cell = Int where 0 <= it < 12
type Crowd = Int where 1 <= it <= 20

// The mats are on a grid of four by three, where neighbors adjoin, even at a corner. Two awnings
// shade all of it but the east column.
test "under awnings, a group is refused only if no places would do" (
  cells: Set<Cell>,
  people: Crowd,
) {
  beach = Beach {
    ..without_umbrellas(),
    places: cells.map(cell => mat("{cell}", 100 + cell % 4 * 200, 450 + cell / 4 * 130)),
    awnings: [awning("South", 100, 0), awning("North", 100, 400)],
  }

  var largest = 0
  for first in cells {
    if first % 4 == 3 { continue }
    var joined = Set.of([first])
    for _ in 0..12 {
      for cell in cells {
        is_near =
          joined.any(it => (it % 4 - cell % 4).abs() <= 1 and (it / 4 - cell / 4).abs() <= 1)
        if cell % 4 != 3 and is_near { joined.add(cell) }
      }
    }

    largest = max(largest, joined.size)
  }

  expect (places_for(beach, people) is not none) == (people <= largest * 3)
}

// `find_plan` panics if its search proposes a bad plan. These beaches are cramped, and have low
// suns, low canopies, tall tables and shadows that fall off the edge.
test "the search never proposes a bad plan, however odd the beach" {
  var rng = random.new(each(0..300))
  var beach = Beach { ..Beach.empty(), width: 900, depth: 900 }
  for i in 0..12 {
    var larger = copy beach
    (x, y, height) = (rng.below(700), rng.below(700), rng.below(300))
    (width, depth) = (10 + rng.below(300), 10 + rng.below(300))
    match i % 4 {
      0 => larger.awnings.push(Awning {
        name: "{i}",
        x,
        y,
        width: width * 2,
        depth: depth * 2,
        height,
      })
      1 => larger.umbrellas.push(Umbrella { name: "{i}", x, y, radius: width, height })
      else => larger.places.push(Place { ..mat("{i}", x, y), width, depth, height: height / 3 })
    }

    if larger.mistake() is none { beach = larger }
  }

  first = each(0, 1_319)
  (azimuth, elevation) = (F64(rng.below(330)), F64(2 + rng.below(70)))
  readings = List.filled_by(3, i => Reading {
    minute: first + i * 60,
    azimuth: azimuth + F64(i * 15),
    elevation: elevation + F64(i * 9),
  })

  var schedule = Schedule()
  sky = SunDay { readings }.sky()
  for i in 0..8 {
    period = between(first + i * 10, first + i * 10 + 50)
    plan = find_plan(beach, sky, schedule, [], period, 1 + rng.below(6)) else continue
    expect schedule.add(Booking { id: "{i}", organizer: "ann", title: "", plan })
  }
}

// Up to nine mats and tables of all sizes, with gaps on both sides of the limit. The awnings are at
// several heights, and their shadows meet and part as the sun moves.
fn patchy_beach(edit rng: random.Rng) -> Beach {
  var beach = Beach { ..Beach.empty(), width: 2_000, depth: 2_000 }
  for i in 0..9 {
    if rng.below(6) == 0 { continue }
    height = if rng.below(3) == 0 { 40 + rng.below(60) } else { 0 }
    beach.places.push(Place {
      name: "P{i}",
      kind: if height == 0 { :mat } else { :table },
      x: 700 + i % 3 * 150 + rng.below(20),
      y: 700 + i / 3 * 150 + rng.below(20),
      width: 70 + rng.below(60),
      depth: 70 + rng.below(60),
      height,
      seats: 1 + rng.below(6),
    })
  }

  for i in 0..5 {
    (x, y) = (400 + rng.below(600), 400 + rng.below(600))
    (width, depth) = (200 + rng.below(400), 200 + rng.below(400))
    beach.awnings.push(Awning { name: "A{i}", x, y, width, depth, height: 60 + rng.below(200) })
  }

  for i in 0..rng.below(3) { beach.umbrellas.push(umbrella("U{i}", 100 + i * 200, 100)) }

  beach
}

// The most that can be seated without an umbrella. It tries every set of places on the proved
// checks, and uses none of the search.
fn most_under_awnings(beach: Beach, sky: Sky, schedule: Schedule, period: Period) -> Int {
  var sets: List<List<Place>> = [[]], most = 0
  for place in beach.places { sets += sets.map(set => set + [place]) }

  for places in sets {
    seats = places.sum(place => Int(place.seats))
    if seats <= most { continue }
    plan = Plan { people: seats, period, places: places.map(place => place.name), stands: [] }
    if schedule.has_room_for(plan) and faults.find(beach, sky, plan) is none { most = seats }
  }

  most
}

test "whenever awnings can seat a group it gets them, on uneven beaches under a moving sun" {
  var rng = random.new(each(0..16)), large_groups = 0, refusals = 0
  for _ in 0..25 {
    beach = patchy_beach(edit rng)
    (azimuth, elevation) = (F64(rng.below(330)), F64(40 + rng.below(30)))
    readings = List.filled_by(3, i => Reading {
      minute: 600 + i * 60,
      azimuth: azimuth + F64(i * 15),
      elevation: elevation + F64(i * 9),
    })

    var schedule = Schedule()
    sky = SunDay { readings }.sky()
    for i in 0..4 {
      start = 600 + rng.below(60)
      period = between(start, start + 1 + rng.below(60))
      most = most_under_awnings(beach, sky, schedule, period)
      for people in [most + 1, max(most, 1), 1 + rng.below(4)] {
        found = find_plan(beach, sky, schedule, [], period, people)
        expect (found is some(plan) and plan.stands.is_empty()) == (people <= most)
        if found is none {
          refusals += 1
        } else if people == most and most > 10 {
          large_groups += 1
        }
      }

      plan = find_plan(beach, sky, schedule, [], period, 1 + rng.below(4)) else continue
      expect schedule.add(Booking { id: "{i}", organizer: "ann", title: "", plan })
    }
  }

  expect large_groups >= 10 and refusals >= 10
}

// From 10:00 to 11:00, the sun goes 15 degrees round and 9 up, from anywhere that's well up.
fn random_sky(edit rng: random.Rng) -> Sky {
  (azimuth, elevation) = (F64(rng.below(345)), F64(20 + rng.below(50)))
  readings = List.filled_by(2, i => Reading {
    minute: 600 + i * 60,
    azimuth: azimuth + F64(i * 15),
    elevation: elevation + F64(i * 9),
  })

  SunDay { readings }.sky()
}

// Fails the test if the search takes longer. A test's CPU time is counted in steps, so it's the
// same on any machine, and several times what the built server takes.
fn search_within(limit: Duration, beach: Beach, sky: Sky, people: People) -> Plan? {
  tasks.isolated(limits: tasks.Limits { cpu: :total(limit) }, () => {
    find_plan(beach, sky, Schedule(), [], morning, people)
  })
}

test "a group that the awnings can seat doesn't wait for umbrellas, whatever the beach" {
  var rng = random.new(each(0..40)), beach = large_beach(100, [0, 5, 40][rng.below(3)])
  beach.awnings.push(Awning {
    name: "Big",
    x: 4_500 + rng.below(500),
    y: 4_500 + rng.below(500),
    width: 1_700 + rng.below(1_000),
    depth: 1_400 + rng.below(500),
    height: 200 + rng.below(100),
  })

  (sky, people) = (random_sky(edit rng), 1 + rng.below(12))
  without = find_plan(beach, sky, Schedule(), [], morning, people)
  beach.umbrellas = thirty_umbrellas(120 + rng.below(381))
  expect without is not none and search_within(50ms, beach, sky, people) == without
}

type Cover = touching_mats | narrow_gaps | awning | homes

// Each of these leaves no room for a pole at most of the spots that would shade a mat.
test "a search is quick however little room there is for poles" {
  var rng = random.new(each(0..3))
  cover = each(Cover.all)
  gap = match cover {
    :touching_mats => 0
    :narrow_gaps => 1 + rng.below(4)
    :awning | :homes => 20 + rng.below(30)
  }

  var beach = Beach { ..large_beach(100, gap), umbrellas: thirty_umbrellas(300 + rng.below(201)) }
  if cover == :awning {
    // It's too low to shade the mats, so they all need umbrellas.
    beach.awnings.push(Awning {
      name: "Low",
      x: 4_900,
      y: 4_900,
      width: 2_500,
      depth: 1_600,
      height: 0,
    })
  } else if cover == :homes {
    for i, edit it in beach.umbrellas { (it.x, it.y) = (5_500 + i % 6 * 140, 5_300 + i / 6 * 140) }
  }

  expect search_within(3s, beach, random_sky(edit rng), 60 + rng.below(60)) succeeds
}

// It works out the umbrellas for every place, and grows a group from each.
fn plain_search(beach: Beach, sky: Sky, people: People) -> (List<Name>, List<Stand>)? {
  rays = sky.rays[morning.start..=morning.end].filter_map(ray => ray)
  scene = Scene { beach, period: morning, rays, booked: [], closures: [] }
  all = beach.places.filter_map(place => Candidate { place, patches: try scene.patches(place) })
  groups = all.filter_map(seed => grow(scene, seed, all, people))
  best = try groups.min_by(group => group.cost())
  (best.places.map(place => place.name), best.rigging.stands())
}

test "the search finds just what it would if it tried umbrellas everywhere" {
  var rng = random.new(each(0..8)), with_umbrellas = 0, without = 0
  for _ in 0..100 {
    (beach, sky) = (patchy_beach(edit rng), random_sky(edit rng))
    for people in [1, 2 + rng.below(6), 8 + rng.below(12)] {
      found = find_plan(beach, sky, Schedule(), [], morning, people)
      expect found.map(plan => (plan.places, plan.stands)) == plain_search(beach, sky, people)
      if (found else continue).stands.is_empty() { without += 1 } else { with_umbrellas += 1 }
    }
  }

  expect with_umbrellas >= 5 and without >= 5
}
