// Looks for places for a group. The search only proposes, and `faults` and the schedule decide.
part planner_proofs

import ./beach { Beach, Place }
import ./clock { Period }
import ./closure { Closure }
import ./faults
import ./plan { People, Plan, Stand }
import ./rigging { Patch, Rigging, Scene }
import ./schedule { Schedule }
import ./shade
import ./sun { Ray, Sky }

// Returns the best plan that the search finds, which has the fewest umbrellas, then the fewest
// empty seats, then the fewest moves, and then the fewest places. `closures` all cover the
// schedule's date, and have each that's in force on it. Those that are over may be left out.
pub fn find_plan(
  beach: Beach,
  sky: Sky,
  schedule: Schedule,
  closures: [Closure],
  period: Period,
  people: People,
) -> Plan? {
  claim if result is some(plan) {
    plan.period == period
      and plan.people == people
      and faults.find(beach, sky, plan) is none
      and schedule.has_room_for(plan)
      and closure.allow(closures, plan)
  }

  // A group is never refused while the awnings could seat it.
  claim if beach.has_separate_places()
      and awnings_would_do(beach, sky, schedule, closures, period, people) {
    result is not none
  }

  proof some_places_would_do(beach, sky, schedule, closures, period, people)
  free = open_places(beach, schedule, closures, period)
  group = try best_group(beach, sky, free, schedule.stands(), closures, period, people)
  plan = Plan {
    people,
    period,
    places: group.places.map(place => place.name),
    stands: group.rigging.stands(),
  }

  if faults.find(beach, sky, plan) is some(fault) {
    panic("the search proposed a bad plan: {fault}")
  }

  if not schedule.has_room_for(plan) { panic("the search proposed a plan that clashes") }
  if not closure.allow(closures, plan) { panic("the search proposed something that's closed") }
  plan
}

// The places that are neither booked nor closed at any time in the period.
pub fn open_places(
  beach: Beach,
  schedule: Schedule,
  closures: [Closure],
  period: Period,
) -> List<Place> {
  free = schedule.free_places(beach.places, period)
  free.filter(place => not closure.is_closed(closures, place.name, period))
}

// Whether there's a good plan for the group that needs no umbrella, clashes with no booking and has
// nothing that's closed.
pub spec fn awnings_would_do(
  beach: Beach,
  sky: Sky,
  schedule: Schedule,
  closures: [Closure],
  period: Period,
  people: People,
) -> Bool {
  any plan: Plan {
    plan.period == period
      and plan.people == people
      and plan.stands.is_empty()
      and faults.is_good(beach, sky, plan)
      and schedule.has_room_for(plan)
      and closure.allow(closures, plan)
  }
}

// A free place, and what umbrellas would have to shade of it.
data Candidate { place: Place, patches: List<Patch> }

data Group { places: List<Place> = [], rigging: Rigging = Rigging {} }

fn Group.seats(self) -> Int { @places.sum(place => Int(place.seats)) }

// Groups are compared by these fields, in this order, and the least wins. They're all for the same
// people, so the fewest seats means the fewest empty ones. Each stand begins with a move.
data Cost { umbrellas: Int, seats: Int, stands: Int, places: Int }

Cost is Ordered

fn Group.cost(self) -> Cost {
  Cost {
    umbrellas: @rigging.rigs.size,
    seats: @seats(),
    stands: @rigging.stands().size,
    places: @places.size,
  }
}

// Adds the place if it can be kept in the shade along with the others.
fn Group.try_add(edit self, scene: Scene, candidate: Candidate) {
  if not candidate.patches.is_empty() {
    var trial = copy @rigging
    for patch in candidate.patches {
      if not trial.cover(scene, patch) { return }
    }

    @rigging = trial
  }

  @places.push(candidate.place)
}

// Grows a group from each candidate in turn. It's told what's free, and not who has the rest.
fn best_group(
  beach: Beach,
  sky: Sky,
  free: [Place],
  booked: [Stand],
  closures: [Closure],
  period: Period,
  people: People,
) -> Group? {
  claim if result is none { not has_shaded_seats(beach, sky, free, period, people) }

  var rays = List<Ray>()
  for ray in sky.rays[period.start..=period.end] { rays.push(try ray) }

  scene = Scene { beach, period, rays, booked, closures }
  candidates = candidates_for(scene, free, people)

  prove every place in free {
    if stays_under_awnings(beach, sky, period, place) {
      scene.awnings_shade(place.area(), place.height)
    }
  }

  var best: Group? = none
  for at, seed in candidates {
    invariant best is not none
      or every tried in candidates[..at] { is_hopeless(tried, candidates, people) }

    group = grow(scene, seed, candidates, people) else continue
    if best is not some(known) or group.cost() < known.cost() { best = group }
  }

  proof one_seed_has_hope(candidates, people)
  best
}

// No plan with an umbrella beats one without. So if the awnings can seat the group, the other
// places are left out, and no umbrella is tried.
fn candidates_for(scene: Scene, free: [Place], people: People) -> List<Candidate> {
  claim every place in free {
    if scene.awnings_shade(place.area(), place.height) { is_shaded_candidate(result, place) }
  }

  shaded = free.filter(place => scene.needs_no_umbrella(place))
  if can_seat_together(shaded, people) {
    return shaded.map(place => Candidate { place, patches: [] })
  }

  free.filter_map(place => Candidate {
    place,
    patches: if shaded.has(place) { [] } else { try scene.patches(place) },
  })
}

// Whether some of the places are joined, and have a seat for everyone.
fn can_seat_together(places: [Place], people: People) -> Bool {
  var left = List.filled_by(places.size, i => i)
  while left.pop() is some(first) {
    var reached: List<Int> = [first], seats = 0
    while reached.pop() is some(at) {
      seats += places[at].seats
      if seats >= people { return true }
      reached.append(left.filter(i => places[at].adjoins(places[i])))
      left.retain(i => not places[at].adjoins(places[i]))
    }
  }

  false
}

// Adds adjoining places until there's a seat for everyone. Those under awnings come first, so no
// umbrella is used while they'd do, and then those nearest to the seed.
fn grow(scene: Scene, seed: Candidate, candidates: [Candidate], people: People) -> Group? {
  claim if result is none { is_hopeless(seed, candidates, people) }

  center = seed.place.area().center()
  var untried = List.filled_by(candidates.size, i => i)
  untried.retain(i => candidates[i].place.name != seed.place.name)
  untried.sort_by(i => {
    Candidate { place, patches } = candidates[i]
    (not patches.is_empty(), place.area().center().squared_distance(center))
  })

  var group = Group {}
  group.try_add(scene, seed)
  while group.seats() < people {
    // No place that the awnings shade is passed over.
    invariant not seed.patches.is_empty() or group.places.has(seed.place)
    invariant every i, candidate in candidates {
      not candidate.patches.is_empty()
        or candidate.place.name == seed.place.name
        or untried.has(i)
        or group.places.has(candidate.place)
    }

    proof grows_or_is_hopeless(group.places, seed, candidates, people)
    next = try untried.find_where(i => group.places.any(it => it.adjoins(candidates[i].place)))
    group.try_add(scene, candidates[untried.remove(next)])
  }

  group
}
