import ./samples { between, mat, small_beach, umbrella }

const red = umbrella("Red", 2_900, 100)

// A mat-sized target, centred on (1090, 1050), that drifts east by `speed` cm a minute from 10:00.
fn drifting(speed: Int, minutes: Int) -> Duty {
  targets = List.filled_by(minutes, i => {
    Rect { west: 1_000 + speed * i, south: 1_005, east: 1_180 + speed * i, north: 1_095 }
  })

  Duty { start: 600, targets }
}

fn stand(name: Str, x: beach.Coordinate, y: beach.Coordinate, start: Minute, end: Minute) -> Stand {
  Stand { umbrella: name, spot: Spot { x, y }, period: between(start, end) }
}

test "an umbrella goes up five minutes early, over the middle of its target" {
  expect follow(small_beach(), red, drifting(0, 60), []) == [stand("Red", 1_090, 1_050, 595, 660)]
}

test "an umbrella stays at home if it can" {
  near = umbrella("Red", 1_103, 1_041)
  expect follow(small_beach(), near, drifting(0, 60), []) == [stand("Red", 1_103, 1_041, 595, 660)]
}

test "an umbrella is moved when its shadow would slip off" {
  // A radius of 140 reaches 132 east and west, at the target's corners.
  expect follow(small_beach(), red, drifting(1, 120), [])
    == [stand("Red", 1_130, 1_050, 595, 683), stand("Red", 1_190, 1_050, 683, 720)]
}

test "an umbrella isn't used if it's too small, or would be moved too often" {
  expect follow(small_beach(), Umbrella { ..red, radius: 100 }, drifting(0, 60), []) is none
  expect follow(small_beach(), red, drifting(5, 60), []) is not none
  expect follow(small_beach(), red, drifting(7, 60), []) is none
}

test "an umbrella isn't used while another group has it, even during set-up" {
  expect follow(small_beach(), red, drifting(0, 60), [stand("Red", 0, 0, 500, 596)]) is none
  expect follow(small_beach(), red, drifting(0, 60), [stand("Red", 0, 0, 659, 700)]) is none
  expect follow(small_beach(), red, drifting(0, 60), [stand("Red", 0, 0, 500, 595)]) is not none
}

test "a pole keeps off mats and away from other poles" {
  var beach = small_beach()
  beach.places.push(mat("In the way", 1_000, 1_030))
  expect follow(beach, red, drifting(0, 60), []) == [stand("Red", 1_090, 1_030, 595, 660)]

  expect follow(small_beach(), red, drifting(0, 60), [stand("Blue", 1_170, 1_050, 630, 700)])
    == [stand("Red", 1_070, 1_050, 595, 660)]
  expect follow(small_beach(), red, drifting(0, 60), [stand("Blue", 1_090, 1_050, 630, 700)])
    is none
}

test "a pole doesn't go where two mats or two awnings meet" {
  // The seam runs through the middle of the target.
  var beach = small_beach()
  if each(true, false) {
    beach.places.extend([mat("South", 1_000, 960), mat("North", 1_000, 1_050)])
  } else {
    beach.awnings.extend([samples.awning("West", 490, 800), samples.awning("East", 1_090, 800)])
  }

  expect follow(beach, red, drifting(0, 60), []) is none
}
