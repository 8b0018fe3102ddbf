// Works out where one umbrella has to stand, and when it has to move, as the sun goes round.
import ./beach { Beach, Spot, Umbrella }
import ./clock { Minute, Period }
import ./geometry { Cm, Disc, Rect }
import ./plan { Stand, set_up_minutes }

// Volunteers aren't asked to move an umbrella again sooner than this many minutes.
const shortest_stand = 15

// Poles go at multiples of this many centimetres, which are easy to measure out.
const grid = 10

// For each minute from `start`, the rectangle that the canopy has to be over, so that its shadow
// lands where it's wanted.
pub data Duty { start: Minute, targets: List<Rect> } where targets.size > 0

fn Duty.end(self) -> Minute { @start + @targets.size }

// The umbrella is reserved for its set-up too.
pub fn Duty.reserved(self) -> Period {
  Period { start: max(@start - set_up_minutes, 0), end: @end() }
}

// Keeps the umbrella at each spot for as long as it can stay. `taken` has all the other stands of
// the day. Returns none if the umbrella is busy, too small, or has nowhere to stand.
pub fn follow(beach: Beach, umbrella: Umbrella, duty: Duty, taken: [Stand]) -> List<Stand>? {
  whole = duty.reserved()
  if taken.any(stand => stand.period.overlaps(whole) and stand.umbrella == umbrella.name) {
    return none
  }

  var stands = List<Stand>(), start = whole.start
  while start < whole.end {
    stand = try longest_stand(beach, umbrella, duty, start, taken)
    start = stand.period.end
    stands.push(stand)
  }

  stands
}

fn longest_stand(
  beach: Beach,
  umbrella: Umbrella,
  duty: Duty,
  start: Minute,
  taken: [Stand],
) -> Stand? {
  first = max(start, duty.start)
  sweeps = sweeps_within(duty.targets[first - duty.start..], umbrella.radius)
  var shortest = min(shortest_stand, duty.end() - first)
  least = try sweeps.get(shortest - 1)
  reach = Period { start, end: first + sweeps.size }
  others = taken.filter(stand => stand.period.overlaps(reach))

  // The longest stand wins, then one at home, and then the one that's best centred on its work.
  // The westernmost, and then the southernmost, breaks a tie.
  var best: Stand? = none, best_score = (0, false, 0, 0, 0)
  for spot in spots_over(beach, least, umbrella) {
    disc = Disc { center: spot.point(), radius: umbrella.radius }
    if not disc.contains(sweeps[shortest - 1]) { continue }
    var end = first + shortest + sweeps[shortest..].partition_point(sweep => disc.contains(sweep))
    for other in others {
      if other.spot.crowds(spot) { end = min(end, other.period.start) }
    }

    if end - first < shortest { continue }
    off_center = disc.center.squared_distance(sweeps[end - first - 1].center())
    score = (end, spot == umbrella.home(), -off_center, -spot.x, -spot.y)
    if score > best_score and beach.has_room_for(umbrella, spot) {
      best = Stand { umbrella: umbrella.name, spot, period: Period { start, end } }
      best_score = score
      shortest = end - first  // No shorter stand can win now.
    }
  }

  best
}

// The box around the first target, around the first two, and so on while a canopy can span it.
fn sweeps_within(targets: [Rect], radius: Int) -> List<Rect> {
  var sweeps = List<Rect>()
  for target in targets {
    sweep = target.joined(sweeps.last() else target)
    if not sweep.fits_circle(radius) { break }
    sweeps.push(sweep)
  }

  sweeps
}

// The umbrella's home, and the points of the grid from which its canopy is over the target. Places
// that touch, or an awning, can cover thousands of those, so it only looks at the open sand.
fn spots_over(beach: Beach, target: Rect, umbrella: Umbrella) -> List<Spot> {
  var spots: List<Spot> = [umbrella.home()]
  radius = umbrella.radius
  around = Rect {
    west: target.east - radius,
    south: target.north - radius,
    east: target.west + radius,
    north: target.south + radius,
  }

  if target.fits_circle(radius - 2 * grid) {
    for sand in beach.open_sand(around) { add_spots(edit spots, sand, target, radius) }
  } else {
    // The canopy only just spans the target, so it's quicker to try the few points that there are.
    add_spots(edit spots, around, target, radius)
  }

  spots
}

// Adds each point of the grid, in the area or on its edge, from which a canopy is over the target.
fn add_spots(edit spots: List<Spot>, area: Rect, target: Rect, radius: Cm) {
  for x in area.west.round_up(grid)..=area.east by grid {
    for y in area.south.round_up(grid)..=area.north by grid {
      spot = Spot {
        x: beach.Coordinate.of(x) else continue,
        y: beach.Coordinate.of(y) else continue,
      }

      if Disc { center: spot.point(), radius }.contains(target) { spots.push(spot) }
    }
  }
}
