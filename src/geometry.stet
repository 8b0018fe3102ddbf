// Shapes seen from above, in whole centimetres, with x to the east and y to the north.

// This is wide enough for any shadow, and narrow enough that two squared distances fit in an Int.
pub type Cm = Int where -1_000_000_000 <= it <= 1_000_000_000

pub data Point { x: Cm, y: Cm }

pub data Rect { west: Cm, south: Cm, east: Cm, north: Cm } where west < east and south < north

pub data Disc { center: Point, radius: Cm } where radius > 0

pub type Shadow = rect(Rect) | disc(Disc)

pub fn Point.squared_distance(self, other: Point) -> Int {
  (across, along) = (@x - other.x, @y - other.y)
  across * across + along * along
}

pub fn Rect.center(self) -> Point { Point { x: (@west + @east) / 2, y: (@south + @north) / 2 } }

// Whether the two share some area, and not just an edge.
pub fn Rect.overlaps(self, other: Rect) -> Bool {
  @west < other.east and other.west < @east and @south < other.north and other.south < @north
}

// Whether it has the square centimetre whose south-west corner is at (x, y).
pub fn Rect.has_square(self, x: Cm, y: Cm) -> Bool { @west <= x < @east and @south <= y < @north }

pub fn Rect.contains(self, inner: Rect) -> Bool {
  @west <= inner.west and inner.east <= @east and @south <= inner.south and inner.north <= @north
}

pub fn Disc.contains(self, inner: Rect) -> Bool {
  claim result == every x in inner.west..=inner.east {
    every y in inner.south..=inner.north { @has_point(x, y) }
  }

  // No point is farther from the centre than this corner.
  far_x = if @center.x - inner.west > inner.east - @center.x { inner.west } else { inner.east }
  far_y = if @center.y - inner.south > inner.north - @center.y { inner.south } else { inner.north }
  (across, along) = (far_x - @center.x, far_y - @center.y)

  // That holds from west to east,
  prove every x in inner.west..=inner.east { square(x - @center.x) <= square(across) }

  // and from south to north.
  prove every y in inner.south..=inner.north { square(y - @center.y) <= square(along) }
  prove @has_point(far_x, far_y) == (across * across + along * along <= @radius * @radius)
  across * across + along * along <= @radius * @radius
}

spec fn Disc.has_point(self, x: Int, y: Int) -> Bool {
  square(x - @center.x) + square(y - @center.y) <= square(@radius)
}

spec fn square(n: Int) -> Int { n * n }

fn Shadow.contains(self, area: Rect) -> Bool {
  claim result == every x in area.west..area.east {
    every y in area.south..area.north { @darkens(x, y) }
  }

  match self {
    :rect(rect) => rect.contains(area)
    :disc(disc) => disc.contains(area)
  }
}

// The smallest rectangle that contains both.
pub fn Rect.joined(self, other: Rect) -> Rect {
  Rect {
    west: min(@west, other.west),
    south: min(@south, other.south),
    east: max(@east, other.east),
    north: max(@north, other.north),
  }
}

// The pieces that are left when a hole is cut out.
pub fn Rect.without(self, hole: Rect) -> List<Rect> {
  claim every piece in result { @contains(piece) and not piece.overlaps(hole) }
  claim every x: Cm, y: Cm {
    are_over(result, x, y) == (@has_square(x, y) and not hole.has_square(x, y))
  }

  if not @overlaps(hole) { return [self] }
  var pieces = List<Rect>()
  if @west < hole.west { pieces.push(Rect { ..self, east: hole.west }) }
  if hole.east < @east { pieces.push(Rect { ..self, west: hole.east }) }

  middle = Rect { ..self, west: max(@west, hole.west), east: min(@east, hole.east) }
  if @south < hole.south { pieces.push(Rect { ..middle, north: hole.south }) }
  if hole.north < @north { pieces.push(Rect { ..middle, south: hole.north }) }
  pieces
}

// Whether one of the pieces has the square centimetre whose south-west corner is at (x, y).
pub spec fn are_over(pieces: [Rect], x: Cm, y: Cm) -> Bool {
  any piece in pieces { piece.has_square(x, y) }
}

// Takes the hole out of each piece.
pub fn cut_out(edit pieces: List<Rect>, hole: Rect) {
  claim every x: Cm, y: Cm {
    are_over(pieces, x, y) == (are_over(old pieces, x, y) and not hole.has_square(x, y))
  }

  // Most pieces aren't touched, and stay where they are.
  left = pieces.filter(piece => piece.overlaps(hole)).flat_map(piece => piece.without(hole))
  pieces.retain(piece => not piece.overlaps(hole))
  pieces.append(left)
}

pub fn Rect.fits_circle(self, radius: Int) -> Bool {
  (width, depth) = (@east - @west, @north - @south)
  width * width + depth * depth <= 4 * radius * radius
}

pub fn Rect.moved(self, by: Point) -> Rect {
  Rect { west: @west + by.x, south: @south + by.y, east: @east + by.x, north: @north + by.y }
}

pub fn Shadow.moved(self, by: Point) -> Shadow {
  claim every x: Int {
    every y: Int { result.darkens(x, y) == @darkens(x - by.x, y - by.y) }
  }

  match self {
    :rect(rect) => :rect(rect.moved(by))
    :disc(Disc { center, radius }) =>
      :disc(Disc { center: Point { x: center.x + by.x, y: center.y + by.y }, radius })
  }
}

// Whether the whole square centimetre whose south-west corner is at (x, y) is in this shadow. Both
// shapes are convex, so it is if its four corners are.
pub spec fn Shadow.darkens(self, x: Int, y: Int) -> Bool {
  @has_point(x, y) and @has_point(x + 1, y) and @has_point(x, y + 1) and @has_point(x + 1, y + 1)
}

spec fn Shadow.has_point(self, x: Int, y: Int) -> Bool {
  match self {
    :rect(rect) => rect.west <= x <= rect.east and rect.south <= y <= rect.north
    :disc(disc) => disc.has_point(x, y)
  }
}

// Whether the shadows together leave no part of the area in the sun.
pub fn is_covered(area: Rect, shadows: [Shadow]) -> Bool {
  decreases area.east - area.west + area.north - area.south
  claim terminates
  claim result == every x in area.west..area.east {
    every y in area.south..area.north {
      any shadow in shadows { shadow.darkens(x, y) }
    }
  }

  if shadows.any(shadow => shadow.contains(area)) { return true }
  (first, second) = split(area, shadows) else return false

  // allow(deep-input): each cut halves a side or uses up one of a shadow's four edges.
  is_covered(first, shadows) and is_covered(second, shadows)
}

// Cuts an area in two, unless it's a single square centimetre. Any cut gives the same answer, but
// one along a shadow's edge settles the seam between two awnings at once.
fn split(area: Rect, shadows: [Shadow]) -> (Rect, Rect)? {
  claim (result is none) == (area.east == area.west + 1 and area.north == area.south + 1)
  claim if result is some((first, second)) {
    (first == Rect { ..area, east: first.east } and second == Rect { ..area, west: first.east })
      or (first == Rect { ..area, north: first.north }
        and second == Rect { ..area, south: first.north })
  }

  for shadow in shadows {
    :rect(rect) = shadow else continue
    if not rect.overlaps(area) { continue }
    if area.west < rect.west { return area.cut_at_x(rect.west) }
    if rect.east < area.east { return area.cut_at_x(rect.east) }
    if area.south < rect.south { return area.cut_at_y(rect.south) }
    if rect.north < area.north { return area.cut_at_y(rect.north) }
  }

  (width, depth) = (area.east - area.west, area.north - area.south)
  if width == 1 and depth == 1 { return none }
  area.halves()
}

// Cuts across the longer side.
pub fn Rect.halves(self) -> (Rect, Rect) {
  require @east - @west > 1 or @north - @south > 1

  (width, depth) = (@east - @west, @north - @south)
  if width >= depth { @cut_at_x(@west + width / 2) } else { @cut_at_y(@south + depth / 2) }
}

fn Rect.cut_at_x(self, x: Cm) -> (Rect, Rect) {
  require @west < x < @east

  (Rect { ..self, east: x }, Rect { ..self, west: x })
}

fn Rect.cut_at_y(self, y: Cm) -> (Rect, Rect) {
  require @south < y < @north

  (Rect { ..self, north: y }, Rect { ..self, south: y })
}
