// Decides whether a plan keeps its group in the shade.
//
// Only awnings and the plan's own umbrellas count. So no group depends on an umbrella that another
// group may move or give up.
import ./beach { Awning, Beach, Height, Place }
import ./clock { Minute, minutes_per_day }
import ./geometry { Disc, Rect, Shadow }
import ./plan { Plan, Stand }
import ./sun { Ray, Sky }

// Each minute is checked as it begins and as it ends. So the end of the gathering is checked too,
// and so is an umbrella's old spot at the moment when it's moved.
pub fn is_shaded(beach: Beach, sky: Sky, plan: Plan) -> Bool {
  claim result == keeps_off_sun(beach, sky, plan)

  if not plan.places.all(name => beach.places.any(place => place.name == name)) { return false }
  places = beach.places.filter(place => plan.places.has(place.name))
  for minute in plan.period.start..plan.period.end {
    if not are_shaded_for(beach, sky, plan.stands, minute, places) { return false }
  }

  true
}

fn are_shaded_for(
  beach: Beach,
  sky: Sky,
  stands: [Stand],
  minute: Minute,
  places: [Place],
) -> Bool {
  require minute + 1 < minutes_per_day
  claim result == every place in places { stays_shaded(beach, sky, stands, minute, place) }

  overhead = canopies(beach, stands, minute)
  for place in places {
    first = sky.rays[minute] else return false
    last = sky.rays[minute + 1] else return false
    under_first = is_under(overhead, first, place)
    prove under_first == has_no_sunny_spot(beach, stands, minute, first, place)
    under_last = is_under(overhead, last, place)
    prove under_last == has_no_sunny_spot(beach, stands, minute, last, place)
    if not under_first or not under_last { return false }
  }

  true
}

pub spec fn keeps_off_sun(beach: Beach, sky: Sky, plan: Plan) -> Bool {
  (every name in plan.places {
    any place in beach.places { place.name == name }
  })
    and every minute in plan.period.start..plan.period.end {
      every place in beach.places {
        if plan.places.has(place.name) { stays_shaded(beach, sky, plan.stands, minute, place) }
      }
    }
}

pub proof fn stays_off_sun_if_cut(beach: Beach, sky: Sky, whole: Plan, part: Plan, end: Int) {
  require keeps_off_sun(beach, sky, whole), part.is_cut_from(whole, end)
  claim keeps_off_sun(beach, sky, part)

  // Until then, the same umbrellas are open at the same spots.
  prove every minute in part.period.start..part.period.end, canopy: Canopy {
    canopy.is_up(beach, part.stands, minute) == canopy.is_up(beach, whole.stands, minute)
  }
}

spec fn stays_shaded(beach: Beach, sky: Sky, stands: [Stand], minute: Int, place: Place) -> Bool {
  sky.rays.get(minute) is some(some(first))
    and sky.rays.get(minute + 1) is some(some(last))
    and has_no_sunny_spot(beach, stands, minute, first, place)
    and has_no_sunny_spot(beach, stands, minute, last, place)
}

// Whether the awnings alone shade every square centimetre of the area.
pub spec fn is_under_awnings(beach: Beach, ray: Ray, area: Rect, level: Height) -> Bool {
  every x in area.west..area.east {
    every y in area.south..area.north {
      any awning in beach.awnings { awning_blocks(awning, ray, level, x, y) }
    }
  }
}

pub spec fn awning_blocks(awning: Awning, ray: Ray, level: Height, x: Int, y: Int) -> Bool {
  awning.height > level
    and awning.x <= x - ray.offset(awning.height - level).x < awning.x + awning.width
    and awning.y <= y - ray.offset(awning.height - level).y < awning.y + awning.depth
}

pub proof fn needs_only_awnings(beach: Beach, sky: Sky, plan: Plan, place: Place, minute: Int) {
  require keeps_off_sun(beach, sky, plan), plan.stands.is_empty()
  require beach.places.has(place),
    plan.places.has(place.name),
    plan.period.start <= minute <= plan.period.end
  claim sky.rays[minute] is some(ray) and is_under_awnings(beach, ray, place.area(), place.height)
}

// The rule, as seen from the place: looking toward the sun from any square centimetre of it, there
// is an awning or an open umbrella in the way.
spec fn has_no_sunny_spot(
  beach: Beach,
  stands: [Stand],
  minute: Int,
  ray: Ray,
  place: Place,
) -> Bool {
  every x in place.x..place.x + place.width {
    every y in place.y..place.y + place.depth {
      any canopy: Canopy {
        canopy.is_up(beach, stands, minute) and canopy.blocks(ray, place.height, x, y)
      }
    }
  }
}

// An awning or an open umbrella. Its outline is the shadow that a sun straight above would cast.
data Canopy { outline: Shadow, height: Height }

spec fn Canopy.is_up(self, beach: Beach, stands: [Stand], minute: Int) -> Bool {
  match @outline {
    :rect(rect) => any awning in beach.awnings {
      awning.height == @height
        and rect.west == awning.x
        and rect.east == awning.x + awning.width
        and rect.south == awning.y
        and rect.north == awning.y + awning.depth
    }
    :disc(disc) => any stand in stands {
      stand.period.start <= minute < stand.period.end
        and disc.center.x == stand.spot.x
        and disc.center.y == stand.spot.y
        and beach.umbrella(stand.umbrella) is some(umbrella)
        and umbrella.height == @height
        and umbrella.radius == disc.radius
    }
  }
}

spec fn Canopy.blocks(self, ray: Ray, level: Height, x: Int, y: Int) -> Bool {
  @height > level
    and @outline.darkens(x - ray.offset(@height - level).x, y - ray.offset(@height - level).y)
}

fn canopies(beach: Beach, stands: [Stand], minute: Minute) -> List<Canopy> {
  claim every canopy: Canopy { result.has(canopy) == canopy.is_up(beach, stands, minute) }

  var found =
    beach.awnings.map(awning => Canopy { outline: :rect(awning.area()), height: awning.height })
  for stand in stands {
    if not stand.period.has(minute) { continue }
    umbrella = beach.umbrella(stand.umbrella) else continue
    disc = Disc { center: stand.spot.point(), radius: umbrella.radius }
    found.push(Canopy { outline: :disc(disc), height: umbrella.height })
  }

  found
}

fn is_under(canopies: [Canopy], ray: Ray, place: Place) -> Bool {
  claim result == every x in place.x..place.x + place.width {
    every y in place.y..place.y + place.depth {
      any canopy in canopies { canopy.blocks(ray, place.height, x, y) }
    }
  }

  geometry.is_covered(place.area(), shadows_on(place.height, canopies, ray))
}

fn shadows_on(level: Height, canopies: [Canopy], ray: Ray) -> List<Shadow> {
  claim every x: Int, y: Int {
    (any shadow in result { shadow.darkens(x, y) })
      == any canopy in canopies { canopy.blocks(ray, level, x, y) }
  }

  var shadows = List<Shadow>()
  for at, canopy in canopies {
    invariant every x: Int, y: Int {
      (any shadow in shadows { shadow.darkens(x, y) })
        == any done in canopies[..at] { done.blocks(ray, level, x, y) }
    }

    if canopy.height > level {
      shadows.push(canopy.outline.moved(ray.offset(canopy.height - level)))
    }
  }

  shadows
}
