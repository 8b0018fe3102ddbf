// Works out where one umbrella has to stand, and when it has to move, as the sun goes round.
import ./beach { Beach, Spot, Umbrella }
import ./clock { Minute, Period }
import ./geometry { Cm, Disc, Rect }
import ./plan { Stand, set_up_minutes }

// Volunteers aren't asked to move an umbrella again sooner than this many minutes.
const shortest_stand = 15

// Poles go at multiples of this many centimetres, which are easy to measure out.
const grid = 10

// For each minute from `start`, the rectangle that the canopy has to be over, so that its shadow
// lands where it's wanted.
pub data Duty { start: Minute, targets: List<Rect> } where targets.size > 0

fn Duty.end(self) -> Minute { @start + @targets.size }

// The umbrella is reserved for its set-up too.
pub fn Duty.reserved(self) -> Period {
  Period { start: max(@start - set_up_minutes, 0), end: @end() }
}

// Keeps the umbrella at each spot for as long as it can stay. `taken` has all the other stands of
// the day. Returns none if the umbrella is busy, too small, or has nowhere to stand.
pub fn follow(beach: Beach, umbrella: Umbrella, duty: Duty, taken: [Stand]) -> List<Stand>? {
  whole = duty.reserved()
  if taken.any(stand => stand.period.overlaps(whole) and stand.umbrella == umbrella.name) {
    return none
  }

  var stands = List<Stand>(), start = whole.start
  while start < whole.end {
    stand = try longest_stand(beach, umbrella, duty, start, taken)
    start = stand.period.end
    stands.push(stand)
  }

  stands
}

// Stands are compared by these fields, in this order, and the least wins. So the longest wins, then
// one at home, and then the one that's best centred on its work. The westernmost, and then the
// southernmost, breaks a tie.
data Rank { minutes_left: Int, is_away_from_home: Bool, off_center: Int, x: Int, y: Int }

Rank is Ordered

// Returns the best stand that begins at `start`, or none if no spot lasts long enough.
fn longest_stand(
  beach: Beach,
  umbrella: Umbrella,
  duty: Duty,
  start: Minute,
  taken: [Stand],
) -> Stand? {
  // A stand's length is counted from when its shade is first needed, and so leaves out set-up.
  first = max(start, duty.start)
  sweeps = sweeps_within(duty.targets[first - duty.start..], umbrella.radius)
  least_allowed = min(shortest_stand, duty.end() - first)
  least_sweep = try sweeps.get(least_allowed - 1)
  reach = Period { start, end: first + sweeps.size }
  others = taken.filter(stand => stand.period.overlaps(reach))

  // A stand only has a chance if it's at least the length allowed, and as long as the best so far.
  var best: Stand? = none, best_rank: Rank? = none, length_to_match = least_allowed
  for spot in spots_over(beach, least_sweep, umbrella) {
    disc = Disc { center: spot.point(), radius: umbrella.radius }
    if not disc.contains(sweeps[length_to_match - 1]) { continue }
    further = sweeps[length_to_match..].partition_point(sweep => disc.contains(sweep))
    var end = first + length_to_match + further
    for other in others {
      if other.spot.crowds(spot) { end = min(end, other.period.start) }
    }

    if end - first < length_to_match { continue }
    rank = Rank {
      minutes_left: duty.end() - end,
      is_away_from_home: spot != umbrella.home(),
      off_center: disc.center.squared_distance(sweeps[end - first - 1].center()),
      x: spot.x,
      y: spot.y,
    }

    if (best_rank is not some(known) or rank < known) and beach.allows_pole(umbrella, spot) {
      best = Stand { umbrella: umbrella.name, spot, period: Period { start, end } }
      best_rank = rank
      length_to_match = end - first
    }
  }

  best
}

// The box around the first target, around the first two, and so on while a canopy can span it.
fn sweeps_within(targets: [Rect], radius: Int) -> List<Rect> {
  var sweeps = List<Rect>()
  for target in targets {
    sweep = target.joined(sweeps.last() else target)
    if not sweep.fits_circle(radius) { break }
    sweeps.push(sweep)
  }

  sweeps
}

// A canopy that spans its target with less than this to spare is over it from only a few points of
// the grid. Trying them all is then quicker than working out the open sand. Either way the same
// stand wins, so this only bears on speed.
const tight_fit = 2 * grid

// The umbrella's home, and the points of the grid from which its canopy is over the target. Places
// that touch, or an awning, can cover thousands of those, so unless the fit is tight it only looks
// at the open sand. The caller still has to see that a pole may stand at each.
fn spots_over(beach: Beach, target: Rect, umbrella: Umbrella) -> List<Spot> {
  var spots: List<Spot> = [umbrella.home()]
  radius = umbrella.radius
  around = Rect {
    west: target.east - radius,
    south: target.north - radius,
    east: target.west + radius,
    north: target.south + radius,
  }

  if target.fits_circle(radius - tight_fit) {
    for sand in beach.open_sand(around) { add_spots(edit spots, sand, target, radius) }
  } else {
    add_spots(edit spots, around, target, radius)
  }

  spots
}

// Adds each point of the grid, in the area or on its edge, from which a canopy is over the target.
fn add_spots(edit spots: List<Spot>, area: Rect, target: Rect, radius: Cm) {
  for x in area.west.round_up(grid)..=area.east by grid {
    for y in area.south.round_up(grid)..=area.north by grid {
      spot = Spot {
        x: beach.Coordinate.of(x) else continue,
        y: beach.Coordinate.of(y) else continue,
      }

      if Disc { center: spot.point(), radius }.contains(target) { spots.push(spot) }
    }
  }
}
