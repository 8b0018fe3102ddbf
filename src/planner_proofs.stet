// Why the search can't miss places that the awnings shade. Each of them is a candidate that needs
// no umbrella. A group that grows from one of them only gives up once it adjoins no more such
// candidates, and by then it has all of those places, and so enough seats.
part of planner

// These places would do for the group, were they free and shaded.
spec fn can_seat(places: [Place], people: People) -> Bool {
  places.all_distinct(place => place.name)
    and faults.sit_together(places)
    and places.sum(place => Int(place.seats)) >= people
}

spec fn is_shaded_candidate(candidates: [Candidate], place: Place) -> Bool {
  any candidate in candidates { candidate.place == place and candidate.patches.is_empty() }
}

// The seed isn't among any places that would seat the group under awnings.
spec fn is_hopeless(seed: Candidate, candidates: [Candidate], people: People) -> Bool {
  not seed.patches.is_empty() or every places: List<Place> {
    if can_seat(places, people) and places.has(seed.place) {
      any place in places { not is_shaded_candidate(candidates, place) }
    }
  }
}

spec fn stays_under_awnings(beach: Beach, sky: Sky, period: Period, place: Place) -> Bool {
  every minute in period.start..=period.end {
    sky.rays[minute] is some(ray) and shade.is_under_awnings(beach, ray, place.area(), place.height)
  }
}

spec fn has_shaded_seats(
  beach: Beach,
  sky: Sky,
  free: [Place],
  period: Period,
  people: People,
) -> Bool {
  any places: List<Place> {
    can_seat(places, people) and every place in places {
      free.has(place) and stays_under_awnings(beach, sky, period, place)
    }
  }
}

proof fn some_places_would_do(
  beach: Beach,
  sky: Sky,
  schedule: Schedule,
  closures: [Closure],
  period: Period,
  people: People,
) {
  claim if beach.has_separate_places()
      and awnings_would_do(beach, sky, schedule, closures, period, people) {
    has_shaded_seats(beach, sky, open_places(beach, schedule, closures, period), period, people)
  }

  prove every plan: Plan {
    if beach.has_separate_places()
        and plan.stands.is_empty()
        and faults.is_good(beach, sky, plan)
        and schedule.has_room_for(plan)
        and closure.allow(closures, plan) {
      has_shaded_seats(
        beach,
        sky,
        open_places(beach, schedule, closures, plan.period),
        plan.period,
        plan.people,
      )
    }
  } by {
    plan_has_such_places(
      beach,
      sky,
      schedule,
      closures,
      plan,
      beach.places.filter(place => plan.places.has(place.name)),
    )
  }
}

proof fn one_seed_has_hope(candidates: [Candidate], people: People) {
  claim every places: List<Place> {
    if can_seat(places, people)
        and every place in places { is_shaded_candidate(candidates, place) } {
      any seed in candidates { not is_hopeless(seed, candidates, people) }
    }
  }
}

proof fn grows_or_is_hopeless(
  group: List<Place>,
  seed: Candidate,
  candidates: [Candidate],
  people: People,
) {
  require not seed.patches.is_empty() or group.has(seed.place)
  require group.sum(place => Int(place.seats)) < people
  claim is_hopeless(seed, candidates, people) or any next in candidates {
    next.patches.is_empty()
      and next.place.name != seed.place.name
      and not group.has(next.place)
      and any it in group { it.is_near(next.place) }
  }

  prove every places: List<Place> {
    if seed.patches.is_empty() and can_seat(places, people) and places.has(seed.place) {
      any one in group, other in places { one.is_near(other) and not group.has(other) }
    }
  } by {
    if every one in group, other in places { not one.is_near(other) or group.has(other) } {
      has_as_many_seats(group, places, seed.place, people)
    }
  }
}

// A group that has one of some joined places, and can't grow into the others, has them all.
proof fn has_as_many_seats(group: List<Place>, places: List<Place>, seed: Place, people: People) {
  require can_seat(places, people), places.has(seed), group.has(seed)
  require every one in group, other in places {
    if one.is_near(other) { group.has(other) }
  }

  claim group.sum(place => Int(place.seats)) >= people

  // No place in the group adjoins one outside it,
  prove faults.is_cut_off(places, group)

  // and since the places are joined, none can be outside it.
  prove every place in places { group.has(place) }

  part_has_fewer_seats(places, group)
}

proof fn part_has_fewer_seats(part: [Place], whole: [Place]) {
  require part.all_distinct(place => place.name), every place in part { whole.has(place) }
  decreases part.size
  claim part.sum(place => Int(place.seats)) <= whole.sum(place => Int(place.seats))

  if part.last() is some(last) and whole.find(last) is some(at) {
    part_has_fewer_seats(part[..part.size - 1], whole.without(at))
  }
}

proof fn plan_has_such_places(
  beach: Beach,
  sky: Sky,
  schedule: Schedule,
  closures: [Closure],
  plan: Plan,
  places: List<Place>,
) {
  require beach.has_separate_places(), plan.stands.is_empty()
  require faults.is_good(beach, sky, plan),
    schedule.has_room_for(plan),
    closure.allow(closures, plan)
  require places == beach.places.filter(place => plan.places.has(place.name))
  claim can_seat(places, plan.people)
  claim every place in places {
    schedule.is_free(place, plan.period)
      and not closure.is_closed(closures, place.name, plan.period)
      and stays_under_awnings(beach, sky, plan.period, place)
  }

  prove every place in places, minute in plan.period.start..=plan.period.end {
    sky.rays[minute] is some(ray) and shade.is_under_awnings(beach, ray, place.area(), place.height)
  } by {
    shade.needs_only_awnings(beach, sky, plan, place, minute)
  }
}
