import ./beach { Spot }
import ./samples { between, mat, small_beach, steady_sky }

fn plan_for(places: [Str], take stands: List<Stand> = []) -> Plan {
  Plan { people: 1, period: between(600, 660), places: places.map(name => Text(name)), stands }
}

// Under `steady_sky`, the middle of B1 is shaded from (1590, 295).
fn red_at(x: beach.Coordinate, start: Minute, end: Minute) -> Stand {
  Stand { umbrella: "Red", spot: Spot { x, y: 295 }, period: between(start, end) }
}

test "every place has to be shaded, and has to exist" {
  expect is_shaded(small_beach(), steady_sky(), plan_for(["A1", "A2"]))
  expect not is_shaded(small_beach(), steady_sky(), plan_for(["A1", each("B1", "Z")]))
}

test "every minute is checked, from the start through the end" {
  minute = each(599, 600, 631, 660, 661)
  var sky = steady_sky()
  sky.rays[minute] = each(none, some(Ray { east: 0, north: -10_000 }))
  expect is_shaded(small_beach(), sky, plan_for(["A1"])) == (minute is 599 | 661)
}

test "a shadow falls less far on a table than on the sand" {
  // The awning's shadow reaches y = 700 on the sand, and y = 625 at 75 cm.
  var beach = small_beach()
  beach.places = [mat("P", 200, 610)]
  expect is_shaded(beach, steady_sky(), plan_for(["P"]))
  beach.places[0].height = 75
  expect not is_shaded(beach, steady_sky(), plan_for(["P"]))
  beach.places[0].y = 535
  expect is_shaded(beach, steady_sky(), plan_for(["P"]))
}

test "a canopy doesn't shade what's level with it or above it" {
  var beach = small_beach()
  beach.places = [Place { ..mat("P", 200, 200), height: each(200, 210) }]
  expect not is_shaded(beach, steady_sky(), plan_for(["P"]))
}

test "an umbrella only counts where and while it stands" {
  (beach, sky) = (small_beach(), steady_sky())
  expect is_shaded(beach, sky, plan_for(["B1"], [red_at(1_590, 600, 660)]))
  expect is_shaded(beach, sky, plan_for(["B1"], [red_at(1_590, 600, 630), red_at(1_600, 630, 660)]))
  expect not is_shaded(beach, sky, plan_for(["B1"], [red_at(1_640, 600, 660)]))
  expect not is_shaded(beach, sky, plan_for(["B1"], [red_at(1_590, 600, 659)]))
  expect not is_shaded(beach, sky, plan_for(["B1"], [red_at(1_590, 601, 660)]))
}
