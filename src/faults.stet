// Judges a plan on its own. Whether it clashes with another group's is for the schedule to say.
import ./beach { Beach, Place }
import ./plan { Plan }
import ./shade
import ./sun { Sky }

pub table Fault    | description: Str {
  missing_place    | "one of its places is gone"
  missing_umbrella | "one of its umbrellas is gone"
  too_few_seats    | "it has too few seats"
  scattered        | "its places don't adjoin"
  no_room_for_pole | "one of its umbrellas has no room to stand"
  in_the_sun       | "it isn't shaded throughout"
}

// Returns none if the plan is fit to offer.
pub fn find(beach: Beach, sky: Sky, plan: Plan) -> Fault? {
  claim (result is none) == is_good(beach, sky, plan)

  places = beach.places.filter(place => plan.places.has(place.name))
  if not plan.places.all(name => places.any(place => place.name == name)) { return :missing_place }
  if places.sum(place => Int(place.seats)) < plan.people { return :too_few_seats }
  if not are_joined(places) { return :scattered }

  for stand in plan.stands {
    umbrella = beach.umbrella(stand.umbrella) else return :missing_umbrella
    if not beach.allows_pole(umbrella, stand.spot) { return :no_room_for_pole }
  }

  if shade.is_shaded(beach, sky, plan) { none } else { :in_the_sun }
}

// The group is in the shade throughout, sits together, and has a seat for everyone. Each of its
// umbrellas exists, and has room to stand.
pub spec fn is_good(beach: Beach, sky: Sky, plan: Plan) -> Bool {
  opaque
  places = beach.places.filter(place => plan.places.has(place.name))
  shade.keeps_off_sun(beach, sky, plan)
    and sit_together(places)
    and places.sum(place => Int(place.seats)) >= plan.people
    and every stand in plan.stands {
      beach.umbrella(stand.umbrella) is some(umbrella) and beach.is_clear_for(umbrella, stand.spot)
    }
}

// A gathering that's ended early keeps its places, and its shade for as long as it lasts.
pub proof fn stays_good_if_cut(beach: Beach, sky: Sky, whole: Plan, part: Plan, end: Int) {
  about is_good(beach, sky, whole), part.is_cut_from(whole, end)

  require is_good(beach, sky, whole), part.is_cut_from(whole, end)

  claim is_good(beach, sky, part)

  shade.stays_off_sun_if_cut(beach, sky, whole, part, end)
}

// The places can't be split into two groups that don't adjoin each other anywhere.
pub spec fn sit_together(places: [Place]) -> Bool {
  every side: List<Place> {
    if is_cut_off(places, side) {
      every one in places, other in places { side.has(one) == side.has(other) }
    }
  }
}

// Whether no place on this side adjoins one on the other.
pub spec fn is_cut_off(places: [Place], side: [Place]) -> Bool {
  every one in places, other in places {
    if one.is_near(other) { side.has(one) == side.has(other) }
  }
}

// Whether each place can be reached from the first, by steps between places that adjoin.
fn are_joined(places: [Place]) -> Bool {
  claim result == sit_together(places)

  if places.is_empty() { return true }
  var reached: List<Int> = [0], done = 0
  while done < reached.size {
    invariant 0 <= done <= reached.size and reached.has(0) and reached.all_distinct(i => i)
    invariant every i in reached { 0 <= i < places.size }
    invariant every k in 0..done, i in 0..places.size {
      if places[reached[k]].is_near(places[i]) { reached.has(i) }
    }

    // No split can part what's been reached from the first place.
    invariant every side: List<Place> {
      if is_cut_off(places, side) {
        every i in reached { side.has(places[i]) == side.has(places[0]) }
      }
    }

    from = places[reached[done]]
    spec known = reached
    for i, place in places {
      invariant known.is_prefix_of(reached) and reached.all_distinct(j => j)
      invariant every j in reached { known.has(j) or (0 <= j < i and from.is_near(places[j])) }
      invariant every j in 0..i {
        if from.is_near(places[j]) { reached.has(j) }
      }

      if from.adjoins(place) { reached.push_unique(i) }
    }

    done += 1
  }

  // The sizes are equal just if every place has been reached.
  proof pigeonhole_in_range(reached, i => i, 0, places.size)
  prove if every i in 0..places.size { reached.has(i) } { reached.size >= places.size } by {
    pigeonhole(range_list(0, places.size), i => i, reached)
  }

  // If one hasn't been, this split shows that the places are scattered.
  spec first_side = reached.map(i => places[i])
  prove every i in 0..places.size { first_side.has(places[i]) == reached.has(i) }
  prove is_cut_off(places, first_side)
  reached.size == places.size
}
