const mat = Rect { west: 0, south: 0, east: 160, north: 120 }

fn strip(west: Cm, east: Cm) -> Shadow { :rect(Rect { west, south: -10, east, north: 130 }) }

fn disc(x: Cm, y: Cm, radius: Cm) -> Shadow { :disc(Disc { center: Point { x, y }, radius }) }

test "one shadow has to reach every corner" {
  expect not is_covered(mat, [])
  expect is_covered(mat, [strip(0, 160)]) and not is_covered(mat, [strip(1, 160)])
  expect is_covered(mat, [disc(80, 60, 100)]) and not is_covered(mat, [disc(81, 60, 100)])
}

test "shadows cover an area together, unless the sun gets between them" {
  expect is_covered(mat, [strip(0, 70), strip(70, 160)])
  expect not is_covered(mat, [strip(0, 70), strip(71, 160)])
  expect is_covered(mat, [strip(0, 100), disc(130, 60, 70)])
  expect is_covered(mat, [disc(40, 60, 75), disc(120, 60, 75)])
}

test "four shaded corners aren't enough" {
  expect not is_covered(mat, [
    disc(0, 0, 90),
    disc(160, 0, 90),
    disc(0, 120, 90),
    disc(160, 120, 90),
  ])
}
