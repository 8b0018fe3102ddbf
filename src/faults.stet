// Judges a plan on its own. Whether it clashes with another group's is for the schedule to say.
import ./beach { Beach, Place }
import ./plan { Plan }
import ./shade
import ./sun { Sky }

pub table Fault    | description: Str {
  missing_place    | "one of its places is gone"
  missing_umbrella | "one of its umbrellas is gone"
  too_few_seats    | "it has too few seats"
  scattered        | "its places don't adjoin"
  no_room_for_pole | "one of its umbrellas has no room to stand"
  in_the_sun       | "it isn't shaded throughout"
}

// Returns none if the plan is fit to offer.
pub fn find(beach: Beach, sky: Sky, plan: Plan) -> Fault? {
  claim if result is none { shade.is_shaded(beach, sky, plan) }
  claim if result is none {
    beach.places.filter(place => plan.places.has(place.name)).sum(place => place.seats)
      >= plan.people
  }

  places = beach.places.filter(place => plan.places.has(place.name))
  if not plan.places.all(name => places.any(place => place.name == name)) { return :missing_place }
  if places.sum(place => Int(place.seats)) < plan.people { return :too_few_seats }
  if not are_joined(places) { return :scattered }

  for stand in plan.stands {
    umbrella = beach.umbrella(stand.umbrella) else return :missing_umbrella
    if not beach.has_room_for(umbrella, stand.spot) { return :no_room_for_pole }
  }

  if shade.is_shaded(beach, sky, plan) { none } else { :in_the_sun }
}

// Whether each place can be reached from the first, by steps between places that adjoin.
fn are_joined(places: [Place]) -> Bool {
  if places.is_empty() { return true }
  var reached: List<Int> = [0], done = 0
  while done < reached.size {
    from = places[reached[done]]
    for i, place in places {
      if from.adjoins(place) { reached.push_unique(i) }
    }

    done += 1
  }

  reached.size == places.size
}
