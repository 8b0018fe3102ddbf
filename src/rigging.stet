// Shares out umbrellas among the parts of a group's places that the awnings leave in the sun.
import ./beach { Beach, Height, Place, Umbrella }
import ./clock { Period }
import ./closure { Closure }
import ./geometry { Point, Rect }
import ./plan { Stand }
import ./shade
import ./sun { Ray }
import ./tracking { Duty }

// What a search has to work with. `rays` runs from the period's start through its end, `booked`
// has the other groups' stands, and `closures` has at least those in force on the date.
pub data Scene {
  beach: Beach,
  period: Period,
  rays: List<Ray>,
  booked: List<Stand>,
  closures: List<Closure>,
}

// A place, or a part of one, that one umbrella is to shade. For each of the scene's rays, `sunlit`
// has a box around what the awnings miss.
pub data Patch { center: Point, level: Height, sunlit: List<Rect?> }

pub fn Scene.needs_no_umbrella(self, place: Place) -> Bool {
  claim if @awnings_shade(place.area(), place.height) { result }

  @rays.all(ray => sunlit_part(@beach, ray, place.area(), place.height) is none)
}

// Returns what umbrellas have to shade for this place to be used, which is nothing if awnings do.
// Returns none if the free umbrellas can't do it. A large place is cut into as many as four
// patches.
pub fn Scene.patches(self, place: Place) -> List<Patch>? {
  claim if @awnings_shade(place.area(), place.height) { result is some(found) and found.is_empty() }

  @patches_of(place.area(), place.height, 2)
}

pub spec fn Scene.awnings_shade(self, area: Rect, level: Height) -> Bool {
  every ray in @rays { shade.is_under_awnings(@beach, ray, area, level) }
}

fn Scene.patches_of(self, area: Rect, level: Height, cuts_left: Size) -> List<Patch>? {
  decreases cuts_left
  claim if @awnings_shade(area, level) { result is some(found) and found.is_empty() }

  sunlit = @rays.map(ray => sunlit_part(@beach, ray, area, level))
  if sunlit.all(part => part is none) { return [] }
  patch = Patch { center: area.center(), level, sunlit }
  var trial = Rigging {}
  if trial.cover(self, patch) { return [patch] }

  if cuts_left == 0 { return none }
  (first, second) = area.halves()

  // allow(deep-input): there are only two cuts.
  (try @patches_of(first, level, cuts_left - 1)) + (try @patches_of(second, level, cuts_left - 1))
}

fn sunlit_part(beach: Beach, ray: Ray, area: Rect, level: Height) -> Rect? {
  claim if shade.is_under_awnings(beach, ray, area, level) { result is none }

  var pieces: List<Rect> = [area]
  for at, awning in beach.awnings {
    invariant every piece in pieces {
      area.contains(piece) and every done in beach.awnings[..at] {
        done.height <= level
          or not piece.overlaps(done.area().moved(ray.offset(done.height - level)))
      }
    }

    if awning.height <= level { continue }
    shadow = awning.area().moved(ray.offset(awning.height - level))
    if shadow.overlaps(area) { pieces = pieces.flat_map(piece => piece.without(shadow)) }
  }

  // The corner of any piece that's left is in the sun.
  prove every piece in pieces, awning in beach.awnings {
    not shade.awning_blocks(awning, ray, level, piece.west, piece.south)
  }

  prove pieces.is_empty() or not shade.is_under_awnings(beach, ray, area, level)
  var around: Rect? = none
  for piece in pieces { around = joined(around, piece) }

  around
}

fn joined(one: Rect?, other: Rect?) -> Rect? {
  if one is some(a) and other is some(b) { a.joined(b) } else { one else other }
}

// An umbrella at work. For each minute of the scene, `targets` has what its canopy has to be over.
data Rig { umbrella: Umbrella, targets: List<Rect?>, stands: List<Stand> }

// The umbrellas that one group has so far.
pub data Rigging { rigs: List<Rig> = [] }

pub fn Rigging.stands(self) -> List<Stand> { @rigs.flat_map(rig => rig.stands) }

// Shades one more patch, with an umbrella that the group already has if it can. Returns false, and
// changes nothing, if it finds no way.
pub fn Rigging.cover(edit self, scene: Scene, patch: Patch) -> Bool {
  for i in 0..@rigs.size {
    @rigs[i] = @extended(scene, @rigs[i], patch) else continue
    return true
  }

  // A large umbrella is likeliest to shade the next place too, and a near one is easiest to fetch.
  var spare = scene.beach.umbrellas.filter(it => not @rigs.any(rig => rig.umbrella.name == it.name))
  spare.sort_by(it => (-it.radius, it.home().point().squared_distance(patch.center)))
  for umbrella in spare {
    idle = Rig {
      umbrella,
      targets: List.filled(scene.period.end - scene.period.start, none),
      stands: [],
    }

    @rigs.push(@extended(scene, idle, patch) else continue)
    return true
  }

  false
}

// Plans the rig's umbrella afresh, to shade the patch as well as what it shades already.
fn Rigging.extended(self, scene: Scene, rig: Rig, patch: Patch) -> Rig? {
  umbrella = rig.umbrella
  if umbrella.height <= patch.level { return none }

  var targets = List<Rect?>()
  for i, earlier in rig.targets {
    // The shade has to be there both as the minute begins and as it ends.
    var target = earlier
    for at in i..=i + 1 {
      part = patch.sunlit[at] else continue
      offset = scene.rays[at].offset(umbrella.height - patch.level)
      target = joined(target, part.moved(Point { x: -offset.x, y: -offset.y }))
    }

    if target is some(wanted) and not wanted.fits_circle(umbrella.radius) { return none }
    targets.push(target)
  }

  duty = duty_for(scene.period, targets)
  if closure.is_closed(scene.closures, umbrella.name, duty.reserved()) { return none }

  var taken = copy scene.booked
  for other in @rigs {
    if other.umbrella.name != umbrella.name { taken.extend(other.stands) }
  }

  stands = try tracking.follow(scene.beach, umbrella, duty, taken)
  Rig { umbrella, targets, stands }
}

// An umbrella is on duty from the first minute that it's needed through the last. Where it isn't
// needed in between, it stays where it was.
fn duty_for(period: Period, targets: [Rect?]) -> Duty {
  first =
    targets.find_where(target => target is not none) else panic("a patch is sunlit at some time")
  last = targets.find_last_where(target => target is not none) else panic("it has a first")
  var filled = List<Rect>()
  for target in targets[first..=last] { filled.push(target else filled[filled.size - 1]) }

  Duty { start: period.start + first, targets: filled }
}
