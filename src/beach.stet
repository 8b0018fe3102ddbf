// What stands on the beach, as the librarian enters it. Lengths are in centimetres, and positions
// are measured east and north from the beach's south-west corner.
import json { Json }
import ./geometry { Cm, Point, Rect }

pub type Name = Text where 1 <= it.char_count() <= 40
pub type Coordinate = Int where 0 <= it <= 100_000
pub type Height = Int where 0 <= it <= 2_000

type PlaceSide = Int where 10 <= it <= 1_000
type AwningSide = Int where 10 <= it <= 10_000
type Radius = Int where 10 <= it <= 500
type Seats = Int where 1 <= it <= 100

pub data Spot { x: Coordinate, y: Coordinate }

pub fn Spot.point(self) -> Point { Point { x: @x, y: @y } }

// Two poles are never closer than this, though their canopies may overlap.
pub const pole_gap = 100

pub fn Spot.crowds(self, other: Spot) -> Bool {
  claim result == not @is_a_metre_from(other)

  @point().squared_distance(other.point()) < pole_gap * pole_gap
}

pub spec fn Spot.is_a_metre_from(self, other: Spot) -> Bool {
  (@x - other.x) * (@x - other.x) + (@y - other.y) * (@y - other.y) >= 100 * 100
}

pub type Kind = mat | table

// A mat or a table. (x, y) is its south-west corner, and its shade is judged at its own height.
pub data Place {
  name: Name,
  kind: Kind,
  x: Coordinate,
  y: Coordinate,
  width: PlaceSide,
  depth: PlaceSide,
  height: Height = 0,
  seats: Seats,
}

// A level rectangle of cloth. (x, y) is its south-west corner.
pub data Awning {
  name: Name,
  x: Coordinate,
  y: Coordinate,
  width: AwningSide,
  depth: AwningSide,
  height: Height,
}

// A level disc of cloth on an upright pole. (x, y) is its home, where it's kept between gatherings.
pub data Umbrella { name: Name, x: Coordinate, y: Coordinate, radius: Radius, height: Height }

type Places = List<Place> where it.size <= 100
type Awnings = List<Awning> where it.size <= 30
type Umbrellas = List<Umbrella> where it.size <= 30

pub data Beach is Json {
  width: Coordinate,
  depth: Coordinate,
  places: Places,
  awnings: Awnings,
  umbrellas: Umbrellas,
}

pub fn Beach.empty() -> Beach {
  Beach { width: 0, depth: 0, places: [], awnings: [], umbrellas: [] }
}

pub fn Place.area(self) -> Rect {
  Rect { west: @x, south: @y, east: @x + @width, north: @y + @depth }
}

// Places adjoin if the gap between them is no more than this, both east to west and north to south.
const widest_gap = 50

pub fn Place.adjoins(self, other: Place) -> Bool {
  claim result == @is_near(other)

  @x - (other.x + other.width) <= widest_gap
    and other.x - (@x + @width) <= widest_gap
    and @y - (other.y + other.depth) <= widest_gap
    and other.y - (@y + @depth) <= widest_gap
}

// The specs spell out the limits in NOTES.md, so that a slip in a constant doesn't change them too.
pub spec fn Place.is_near(self, other: Place) -> Bool {
  max(@x, other.x) - min(@x + @width, other.x + other.width) <= 50
    and max(@y, other.y) - min(@y + @depth, other.y + other.depth) <= 50
}

pub fn Awning.area(self) -> Rect {
  Rect { west: @x, south: @y, east: @x + @width, north: @y + @depth }
}

pub fn Umbrella.home(self) -> Spot { Spot { x: @x, y: @y } }

fn Beach.has_spot(self, spot: Spot) -> Bool { spot.x <= @width and spot.y <= @depth }

pub fn Beach.umbrella(self, name: Str) -> read Umbrella? {
  claim if result is some(found) { @umbrellas.has(found) and found.name == name }
  claim if result is none {
    every umbrella in @umbrellas { umbrella.name != name }
  }

  @umbrellas.first_where(umbrella => umbrella.name == name)
}

// Mats, tables and umbrellas can be closed, and awnings can't.
pub fn Beach.can_close(self, name: Str) -> Bool {
  @places.any(place => place.name == name) or @umbrella(name) is not none
}

// Whether the umbrella's pole may stand at the spot. Other umbrellas' homes are always kept clear,
// since a cancellation can leave one at home.
pub fn Beach.allows_pole(self, umbrella: Umbrella, spot: Spot) -> Bool {
  claim result == @is_clear_for(umbrella, spot)

  if spot == umbrella.home() { return true }
  @has_spot(spot)
    and not @umbrellas.any(other => other.home().crowds(spot) and other.name != umbrella.name)
    and @has_sand_at(spot)
}

// A pole may stand at the edge of a place or an awning, unless another begins there.
fn Beach.has_sand_at(self, spot: Spot) -> Bool {
  Spot { x, y } = spot
  @is_bare(x, y) or @is_bare(x - 1, y) or @is_bare(x, y - 1) or @is_bare(x - 1, y - 1)
}

fn Beach.is_bare(self, x: Cm, y: Cm) -> Bool {
  claim result == @is_open_sand(x, y)

  not @places.any(place => place.area().has_square(x, y))
    and not @awnings.any(awning => awning.area().has_square(x, y))
}

// The parts of the area that nothing lies on, or hangs over.
pub fn Beach.open_sand(self, area: Rect) -> List<Rect> {
  claim every x: Cm, y: Cm {
    geometry.are_over(result, x, y) == (area.has_square(x, y) and @is_open_sand(x, y))
  }

  var pieces: List<Rect> = [area]
  for at, place in @places {
    invariant every x: Cm, y: Cm {
      geometry.are_over(pieces, x, y)
        == (area.has_square(x, y) and not any it in @places[..at] { it.area().has_square(x, y) })
    }

    if place.area().overlaps(area) { geometry.cut_out(edit pieces, place.area()) }
  }

  spec between_places = pieces
  for at, awning in @awnings {
    invariant every x: Cm, y: Cm {
      geometry.are_over(pieces, x, y)
        == (geometry.are_over(between_places, x, y)
          and not any it in @awnings[..at] { it.area().has_square(x, y) })
    }

    if awning.area().overlaps(area) { geometry.cut_out(edit pieces, awning.area()) }
  }

  pieces
}

pub spec fn Beach.is_clear_for(self, umbrella: Umbrella, spot: Spot) -> Bool {
  Spot { x, y } = spot
  is_home = x == umbrella.x and y == umbrella.y
  touches_open_sand = any east in x - 1..=x, north in y - 1..=y { @is_open_sand(east, north) }
  is_clear_of_homes = every it in @umbrellas {
    it.name == umbrella.name or Spot { x: it.x, y: it.y }.is_a_metre_from(spot)
  }

  is_home or (x <= @width and y <= @depth and touches_open_sand and is_clear_of_homes)
}

// Nothing lies on, or hangs over, the square centimetre whose south-west corner is at (x, y).
pub spec fn Beach.is_open_sand(self, x: Int, y: Int) -> Bool {
  not (any it in @places { it.x <= x < it.x + it.width and it.y <= y < it.y + it.depth })
    and not any it in @awnings { it.x <= x < it.x + it.width and it.y <= y < it.y + it.depth }
}

// Says what's wrong with a beach that the librarian has entered, if anything is.
pub fn Beach.mistake(self) -> Text? {
  claim if result is none { @has_separate_places() }

  var names = Set<Text>()
  all_names =
    @places.map(it => it.name) + @awnings.map(it => it.name) + @umbrellas.map(it => it.name)
  for at, name in all_names {
    invariant all_names[..at].all_distinct(it => it)
      and every seen in all_names[..at] { names.has(seen) }

    if names.has(name) { return "two things are named {name}" }
    names.add(name)
  }

  for i, place in @places {
    area = place.area()
    if area.east > @width or area.north > @depth { return "{place.name} isn't on the beach" }
    if place.kind == :table and place.height == 0 { return "{place.name} needs a height" }
    if @places[..i].first_where(other => other.area().overlaps(area)) is some(other) {
      return "{other.name} and {place.name} overlap"
    }
  }

  for umbrella in @umbrellas {
    if not @has_spot(umbrella.home()) { return "{umbrella.name} isn't on the beach" }
  }

  none
}

// Bookings go by names, so two names are never the same sand, and no name is two places.
pub spec fn Beach.has_separate_places(self) -> Bool {
  every j in 0..@places.size {
    every i in 0..j {
      (a, b) = (@places[i], @places[j])
      a.name != b.name
        and (a.x + a.width <= b.x
          or b.x + b.width <= a.x
          or a.y + a.depth <= b.y
          or b.y + b.depth <= a.y)
    }
  }
}
