import ./layout { Piece }
import ./samples { at, box, stroke_in_box }

test "a stroke is measured from where the ball lay" {
  logged = stroke_in_box(90, 10, from: at(100, 250))
  expect (logged.cup_distance, logged.cup_bearing) == (141, 45)
  expect logged.rolled == 101 and logged.rest == at(201, 250)
  expect logged.is_miss() and logged.bank is none
}

test "a ball in the water goes back to where it was hit from" {
  pond = box(pieces: [Piece.round(:water, at(200, 400), 30)])
  logged = Stroke.played(pond, 1, 2, at(200, 500), Shot { aim: 0, power: 30 })
  expect logged.ending == :water and logged.rest == at(200, 500)
}
