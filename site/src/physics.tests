import ./layout { Piece }
import ./samples { at, box }

fn putt(layout: Layout, aim: Aim, power: Power) -> Roll {
  roll(layout, layout.tee, Shot { aim, power })
}

fn ends_near(rolled: Roll, x: Int, y: Int) -> Bool {
  rolled.end.distance_to(at(x, y).vector()) < 4.0
}

test "on open green, a ball rolls ten units for each point of power" {
  expect ends_near(putt(box(), 0, 30), 200, 250)
  expect ends_near(putt(box(), 90, 10), 300, 550)
  expect ends_near(putt(box(), -30, 20), 100, 377)
  expect putt(box(), 0, 30).length().is_near(300.0, 4.0)
}

test "a ball drops unless it's short, wide or too fast" {
  expect putt(box(), 0, 38).ending == :green
  expect putt(box(), 0, 40).ending == :holed
  expect putt(box(), 0, 55).ending == :holed
  expect putt(box(), 0, 60).ending == :green
  expect putt(box(), 2, 45).ending == :green
}

test "the first rail that's touched is the bank" {
  expect putt(box(), -60, 100).bank == some(:left)
  expect putt(box(), 60, 100).bank == some(:right)
  expect putt(box(), 10, 100).bank == some(:far)
  expect putt(box(), 180, 20).bank == some(:near)
  expect putt(box(), 10, 20).bank is none
}

test "a rail gives back most of the ball's speed" {
  // It has 207 left to roll at the rail, and keeps 0.82 squared of that.
  rolled = putt(box(), -90, 40)
  expect ends_near(rolled, 146, 550)
  expect rolled.knocks.size == 1
}

test "water ends a stroke at its edge, and sand slows it" {
  wet = putt(box(pieces: [Piece.round(:water, at(200, 400), 30)]), 0, 45)
  expect wet.ending == :water and ends_near(wet, 200, 428)

  // It has 100 left to roll at the edge, and sand is a little over four times as slow.
  sandy = putt(box(pieces: [Piece.round(:sand, at(200, 400), 50)]), 0, 20)
  expect sandy.ending == :sand and ends_near(sandy, 200, 426)
}

test "a slanted plank turns the ball, and isn't a bank" {
  plank = Piece { kind: :plank, from: at(170, 430), to: at(230, 370), radius: 5 }
  rolled = putt(box(pieces: [plank]), 0, 30)
  expect rolled.end.x > 300.0 and rolled.bank is none
}

test "a belt carries a feeble tap all the way" {
  belt = Piece { kind: :belt, from: at(200, 510), to: at(200, 470), radius: 16 }
  expect putt(box(), 0, 4).end.y > 500.0
  expect putt(box(pieces: [belt]), 0, 4).ending == :holed
}

test "every ball stays inside the rails, and stops in time" (shot: Shot) {
  belt = Piece { kind: :belt, from: at(120, 500), to: at(60, 500), radius: 16 }
  layout = box(pieces: [belt, Piece.round(:bumper, at(260, 400), 20)])
  rolled = roll(layout, layout.tee, shot)
  expect rolled.path.all(place => 6.9 < place.x < 393.1 and 6.9 < place.y < 593.1)
  expect rolled.path.size <= most_steps
}
