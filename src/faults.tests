import ./beach { Coordinate, Spot }
import ./plan { Stand }
import ./samples { between, mat, small_beach, steady_sky, umbrella }

fn plan_for(people: plan.People, take places: List<beach.Name>) -> Plan {
  Plan { people, period: between(600, 660), places, stands: [] }
}

test "a plan needs places that exist, seat everyone and are shaded" {
  (beach, sky) = (small_beach(), steady_sky())
  expect find(beach, sky, plan_for(6, ["A1", "A2"])) is none
  expect find(beach, sky, plan_for(7, ["A1", "A2"])) == :too_few_seats
  expect find(beach, sky, plan_for(4, ["A1", "A1"])) == :too_few_seats
  expect find(beach, sky, plan_for(1, [])) == :too_few_seats
  expect find(beach, sky, plan_for(1, ["A1", "Z"])) == :missing_place
  expect find(beach, sky, plan_for(1, ["B1"])) == :in_the_sun
}

test "places adjoin up to half a metre apart, even by way of another" {
  var beach = small_beach()
  beach.places = [mat("A", 100, 300), mat("C", 100, 580), mat("B", 330, 440), mat("D", 511, 300)]
  expect find(beach, steady_sky(), plan_for(9, ["A", "C", "B"])) is none
  expect find(beach, steady_sky(), plan_for(6, ["A", "C"])) == :scattered

  beach.places[2].x = 331
  expect find(beach, steady_sky(), plan_for(6, ["A", "B"])) == :scattered
}

fn fault_with_pole(name: beach.Name, x: Coordinate, y: Coordinate) -> Fault? {
  var beach = small_beach(), plan = plan_for(1, ["A1"])
  beach.umbrellas.extend([umbrella("Blue", 2_000, 1_000), umbrella("Green", 2_010, 1_000)])
  plan.stands.push(Stand { umbrella: name, spot: Spot { x, y }, period: plan.period })
  find(beach, steady_sky(), plan)
}

test "a pole needs open sand, unless it's at home" {
  expect fault_with_pole("Gone", 1_000, 1_000) == :missing_umbrella
  expect fault_with_pole("Red", 1_500, 460) is none                 // at a mat's edge
  expect fault_with_pole("Red", 1_501, 460) == :no_room_for_pole    // on the mat
  expect fault_with_pole("Red", 200, 200) == :no_room_for_pole      // under the awning
  expect fault_with_pole("Red", 3_001, 1_000) == :no_room_for_pole  // off the beach
  expect fault_with_pole("Red", 1_900, 1_000) is none               // a metre from Blue's home
  expect fault_with_pole("Red", 1_901, 1_000) == :no_room_for_pole
  expect fault_with_pole("Blue", 2_000, 1_000) is none
}
