import random
import ./beach { Awning, Place }
import ./samples { between, mat, small_beach, umbrella }

const red = umbrella("Red", 2_900, 100)

// A mat-sized target, centred on (1090, 1050), that drifts east by `speed` cm a minute from 10:00.
fn drifting(speed: Int, minutes: Int) -> Duty {
  targets = List.filled_by(minutes, i => {
    Rect { west: 1_000 + speed * i, south: 1_005, east: 1_180 + speed * i, north: 1_095 }
  })

  Duty { start: 600, targets }
}

fn stand(name: Str, x: beach.Coordinate, y: beach.Coordinate, start: Minute, end: Minute) -> Stand {
  Stand { umbrella: name, spot: Spot { x, y }, period: between(start, end) }
}

test "an umbrella goes up five minutes early, over the middle of its target" {
  expect follow(small_beach(), red, drifting(0, 60), []) == [stand("Red", 1_090, 1_050, 595, 660)]
}

test "an umbrella stays at home if it can" {
  near = umbrella("Red", 1_103, 1_041)
  expect follow(small_beach(), near, drifting(0, 60), []) == [stand("Red", 1_103, 1_041, 595, 660)]
}

test "an umbrella is moved when its shadow would slip off" {
  // A radius of 140 reaches 132 east and west, at the target's corners.
  expect follow(small_beach(), red, drifting(1, 120), [])
    == [stand("Red", 1_130, 1_050, 595, 683), stand("Red", 1_190, 1_050, 683, 720)]
}

test "an umbrella isn't used if it's too small, or would be moved too often" {
  expect follow(small_beach(), Umbrella { ..red, radius: 100 }, drifting(0, 60), []) is none
  expect follow(small_beach(), red, drifting(5, 60), []) is not none
  expect follow(small_beach(), red, drifting(7, 60), []) is none
}

test "an umbrella isn't used while another group has it, even during set-up" {
  expect follow(small_beach(), red, drifting(0, 60), [stand("Red", 0, 0, 500, 596)]) is none
  expect follow(small_beach(), red, drifting(0, 60), [stand("Red", 0, 0, 659, 700)]) is none
  expect follow(small_beach(), red, drifting(0, 60), [stand("Red", 0, 0, 500, 595)]) is not none
}

test "a pole keeps off mats and away from other poles" {
  var beach = small_beach()
  beach.places.push(mat("In the way", 1_000, 1_030))
  expect follow(beach, red, drifting(0, 60), []) == [stand("Red", 1_090, 1_030, 595, 660)]

  expect follow(small_beach(), red, drifting(0, 60), [stand("Blue", 1_170, 1_050, 630, 700)])
    == [stand("Red", 1_070, 1_050, 595, 660)]
  expect follow(small_beach(), red, drifting(0, 60), [stand("Blue", 1_090, 1_050, 630, 700)])
    is none
}

test "a pole doesn't go where two mats or two awnings meet" {
  // The seam runs through the middle of the target.
  var beach = small_beach()
  if each(true, false) {
    beach.places.extend([mat("South", 1_000, 960), mat("North", 1_000, 1_050)])
  } else {
    beach.awnings.extend([samples.awning("West", 490, 800), samples.awning("East", 1_090, 800)])
  }

  expect follow(beach, red, drifting(0, 60), []) is none
}

// Tries the umbrella's home, and then every point of a small beach's grid, from west to east and
// from south to north. The first of the best wins.
fn plain_stand(
  beach: Beach,
  umbrella: Umbrella,
  duty: Duty,
  start: Minute,
  taken: [Stand],
) -> Stand? {
  var spots: List<Spot> = [umbrella.home()]
  for x in 0..=beach.width by 10 {
    for y in 0..=beach.depth by 10 { spots.push(Spot { x, y }) }
  }

  first = max(start, duty.start)
  stands = spots.filter_map(spot => {
    disc = Disc { center: spot.point(), radius: umbrella.radius }
    var end = first, swept = duty.targets[first - duty.start]
    for target in duty.targets[first - duty.start..] {
      if not disc.contains(swept.joined(target)) { break }
      longer = Stand { umbrella: umbrella.name, spot, period: between(start, end + 1) }
      if taken.any(other => other.clashes(longer)) { break }
      (end, swept) = (end + 1, swept.joined(target))
    }

    if end < min(first + 15, duty.end()) or not beach.allows_pole(umbrella, spot) { return none }
    rank = (-end, spot != umbrella.home(), spot.point().squared_distance(swept.center()))
    (rank, Stand { umbrella: umbrella.name, spot, period: between(start, end) })
  })

  stands.min_by(((rank, _)) => rank).map(((_, best)) => best)
}

// Most edges are on the grid, so that things touch and spots tie, and the rest are a centimetre
// off.
fn near_grid(edit rng: random.Rng, least: Int, steps: Int) -> Int {
  least + rng.below(steps) * 50 + [0, 0, 0, 0, 1, 9][rng.below(6)]
}

test "an umbrella stands just where it would if every spot were tried" {
  var rng = random.new(each(0..10)), found = 0, refused = 0
  for _ in 0..500 {
    var beach = Beach { ..Beach.empty(), width: 600, depth: 500 }, taken = List<Stand>()
    for i in 0..rng.below(24) {
      (x, y) = (near_grid(edit rng, 0, 12), near_grid(edit rng, 0, 10))
      (width, depth) = (near_grid(edit rng, 50, 5), near_grid(edit rng, 50, 5))
      match rng.below(8) {
        0 => beach.umbrellas.push(umbrella("{i}", x, y))
        1 => taken.push(stand("{i}", x, y, 580 + rng.below(60), 640 + rng.below(30)))
        2 | 3 => beach.awnings.push(Awning { name: "{i}", x, y, width, depth, height: 200 })
        else => beach.places.push(Place { ..mat("{i}", x, y), width, depth })
      }
    }

    own = Umbrella {
      ..umbrella("Red", rng.below(600), rng.below(500)),
      radius: 60 + rng.below(20) * 10,
    }

    beach.umbrellas.push(own)
    (west, south) = (near_grid(edit rng, -100, 14), near_grid(edit rng, -100, 12))
    (speed, minutes) = (rng.below(2) * (rng.below(9) - 4), 1 + rng.below(60))
    targets = List.filled_by(minutes, i => {
      Rect { west: west + speed * i, south, east: west + 100 + speed * i, north: south + 50 }
    })

    duty = Duty { start: 600, targets }
    start = [595, 600 + rng.below(minutes)][rng.below(2)]
    expected = plain_stand(beach, own, duty, start, taken)
    expect longest_stand(beach, own, duty, start, taken) == expected
    if expected is none { refused += 1 } else { found += 1 }
  }

  expect found >= 50 and refused >= 50
}
