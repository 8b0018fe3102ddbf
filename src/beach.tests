import ./samples { mat, small_beach, umbrella }

fn mistake_with(place: Place) -> Text? {
  var beach = small_beach()
  beach.places.push(place)
  beach.mistake()
}

test "places may touch each other and the beach's edge, but not cross them" {
  expect mistake_with(mat("C", 1_680, 450)) is none
  expect mistake_with(mat("C", 1_679, 539)) == "B1 and C overlap"
  expect mistake_with(mat("C", 2_820, 1_910)) is none
  expect mistake_with(mat("C", 2_821, 0)) == "C isn't on the beach"
  expect mistake_with(mat("C", 0, 1_911)) == "C isn't on the beach"
}

test "each thing has a name of its own" {
  name = each("A1", "Big", "Red")
  expect mistake_with(mat(name, 0, 1_000)) == "two things are named {name}"
}

expect mistake_with(Place { ..mat("T", 0, 1_000), kind: :table }) == "T needs a height"

expect Beach { ..small_beach(), umbrellas: [umbrella("Red", 3_001, 0)] }.mistake()
  == "Red isn't on the beach"
