// What stands on the beach, as the librarian enters it. Lengths are in centimetres, and positions
// are measured east and north from the beach's south-west corner.
import json { Json }
import ./geometry { Point, Rect }

pub type Name = Text where 1 <= it.char_count() <= 40
pub type Coordinate = Int where 0 <= it <= 100_000
pub type Height = Int where 0 <= it <= 2_000

type PlaceSide = Int where 10 <= it <= 1_000
type AwningSide = Int where 10 <= it <= 10_000
type Radius = Int where 10 <= it <= 500
type Seats = Int where 1 <= it <= 100

pub data Spot { x: Coordinate, y: Coordinate }

pub fn Spot.point(self) -> Point { Point { x: @x, y: @y } }

pub type Kind = mat | table

// A mat or a table. (x, y) is its south-west corner, and its shade is judged at its own height.
pub data Place {
  name: Name,
  kind: Kind,
  x: Coordinate,
  y: Coordinate,
  width: PlaceSide,
  depth: PlaceSide,
  height: Height = 0,
  seats: Seats,
}

// A level rectangle of cloth. (x, y) is its south-west corner.
pub data Awning {
  name: Name,
  x: Coordinate,
  y: Coordinate,
  width: AwningSide,
  depth: AwningSide,
  height: Height,
}

// A level disc of cloth on an upright pole. (x, y) is its home, where it's kept between gatherings.
pub data Umbrella { name: Name, x: Coordinate, y: Coordinate, radius: Radius, height: Height }

type Places = List<Place> where it.size <= 100
type Awnings = List<Awning> where it.size <= 30
type Umbrellas = List<Umbrella> where it.size <= 30

pub data Beach is Json {
  width: Coordinate,
  depth: Coordinate,
  places: Places,
  awnings: Awnings,
  umbrellas: Umbrellas,
}

pub fn Beach.empty() -> Beach {
  Beach { width: 0, depth: 0, places: [], awnings: [], umbrellas: [] }
}

pub fn Place.area(self) -> Rect {
  Rect { west: @x, south: @y, east: @x + @width, north: @y + @depth }
}

pub fn Awning.area(self) -> Rect {
  Rect { west: @x, south: @y, east: @x + @width, north: @y + @depth }
}

pub fn Umbrella.home(self) -> Spot { Spot { x: @x, y: @y } }

pub fn Beach.has_spot(self, spot: Spot) -> Bool { spot.x <= @width and spot.y <= @depth }

pub fn Beach.umbrella(self, name: Str) -> read Umbrella? {
  claim if result is some(found) { @umbrellas.has(found) and found.name == name }
  claim if result is none {
    every umbrella in @umbrellas { umbrella.name != name }
  }

  @umbrellas.first_where(umbrella => umbrella.name == name)
}

// Says what's wrong with a beach that the librarian has entered, if anything is.
pub fn Beach.mistake(self) -> Text? {
  var names = Set<Text>()
  all_names =
    @places.map(it => it.name) + @awnings.map(it => it.name) + @umbrellas.map(it => it.name)
  for name in all_names {
    if names.has(name) { return "two things are named {name}" }
    names.add(name)
  }

  for i, place in @places {
    area = place.area()
    if area.east > @width or area.north > @depth { return "{place.name} isn't on the beach" }
    if place.kind == :table and place.height == 0 { return "{place.name} needs a height" }
    if @places[..i].first_where(other => other.area().overlaps(area)) is some(other) {
      return "{other.name} and {place.name} overlap"
    }
  }

  for umbrella in @umbrellas {
    if not @has_spot(umbrella.home()) { return "{umbrella.name} isn't on the beach" }
  }

  none
}
