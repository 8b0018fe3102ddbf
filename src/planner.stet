// Looks for places for a group. The search only proposes, and `faults` and the schedule decide.
import ./beach { Beach, Place }
import ./clock { Period }
import ./faults
import ./plan { People, Plan }
import ./schedule { Schedule }
import ./shade
import ./sun { Sky }

// Returns the best plan that the search finds, which leaves the fewest seats empty.
pub fn find_plan(
  beach: Beach,
  sky: Sky,
  schedule: Schedule,
  period: Period,
  people: People,
) -> Plan? {
  claim if result is some(plan) {
    plan.period == period
      and plan.people == people
      and faults.find(beach, sky, plan) is none
      and schedule.has_room_for(plan)
  }

  group = try best_group(beach, sky, schedule, period, people)
  plan = Plan { people, period, places: group.places.map(place => place.name), stands: [] }
  if faults.find(beach, sky, plan) is some(fault) {
    panic("the search proposed a bad plan: {fault}")
  }

  if not schedule.has_room_for(plan) { panic("the search proposed a plan that clashes") }
  plan
}

data Group { places: List<Place> = [] }

fn Group.seats(self) -> Int { @places.sum(place => Int(place.seats)) }

// Less is better.
fn Group.cost(self) -> (Int, Int) { (@seats(), @places.size) }

// Grows a group from each usable place in turn.
fn best_group(
  beach: Beach,
  sky: Sky,
  schedule: Schedule,
  period: Period,
  people: People,
) -> Group? {
  usable = beach.places.filter(place => {
    alone = Plan { people, period, places: [place.name], stands: [] }
    schedule.has_room_for(alone) and shade.is_shaded(beach, sky, alone)
  })

  groups = usable.filter_map(seed => grow(seed, usable, people))
  groups.min_by(group => group.cost())
}

// Adds adjoining places, nearest to the seed first, until there's a seat for everyone.
fn grow(seed: Place, usable: [Place], people: People) -> Group? {
  var group = Group { places: [seed] }
  var untried = usable.filter(place => place.name != seed.name)
  untried.sort_by(place => place.area().center().squared_distance(seed.area().center()))
  while group.seats() < people {
    next = try untried.find_where(place => group.places.any(member => member.adjoins(place)))
    group.places.push(untried.remove(next))
  }

  group
}
