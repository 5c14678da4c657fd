import ./golfers { Style }
import ./layout { Piece }
import ./physics { Roll, ball_radius }
import ./samples { at, box, stroke_in_box }

test "a stroke is measured from where the ball lay" {
  logged = stroke_in_box(90, 10, from: at(100, 250))
  expect (logged.cup_distance, logged.cup_bearing) == (141, 45)
  expect logged.rolled == 101 and logged.rest == at(201, 250)
  expect logged.is_miss() and logged.bank is none
}

test "a ball in the water goes back to where it was hit from" {
  pond = box(pieces: [Piece.round(:water, at(200, 400), 30)])
  logged = Stroke.played(pond, 1, 2, at(200, 500), Shot { aim: 0, power: 30 })
  expect logged.ending == :water and logged.rest == at(200, 500)
}

test "a ball that runs straight into sand hasn't banked, on any hole" {
  bunker = box(pieces: [Piece.round(:sand, at(200, 400), 50)])
  logged = Stroke.played(bunker, each(1, 8, 19, 2000), 1, bunker.tee, Shot { aim: 0, power: 20 })
  expect logged.ending == :sand and logged.bank is none
}

test "the roll is the whole path, there and back" {
  logged = stroke_in_box(-90, 40)
  expect logged.bank == some(:left) and logged.rest == at(147, 550)
  expect logged.rolled == 193 + 140  // That's to the rail, and back.
}

// The sides of the rails that the ball is against when it first knocks into one. In a corner, the
// second rail can nudge it a little way off the first.
fn sides_first_touched(layout: Layout, rolled: Roll) -> List<Side> {
  rails = layout.rails()
  for step in rolled.knocks {
    place = rolled.path[step]
    if rails.any(rail => rail.line.distance_to(place) < ball_radius + 0.001) {
      return rails.filter(it => it.line.distance_to(place) < ball_radius + 3.0).map(it => it.side)
    }
  }

  []
}

// The claims share the geometry with the code, so this works each measurement out another way.
test "in real rounds, each stroke's measurements agree with its path and the cup" {
  for hole in each(Style.all).play(20, seed: 3).holes {
    layout = hole.design.layout
    for stroke in hole.strokes {
      rolled = roll(layout, stroke.from, stroke.shot)
      touched = sides_first_touched(layout, rolled)
      expect if stroke.bank is some(side) { touched.has(side) } else { touched.is_empty() }

      var length = 0.0, last = stroke.from.vector()
      for place in rolled.path {
        length += (place.x - last.x).hypot(place.y - last.y)
        last = place
      }

      expect length.is_near(F64(stroke.rolled), 0.501)

      (across, up) = (F64(layout.cup.x - stroke.from.x), F64(stroke.from.y - layout.cup.y))
      expect across.hypot(up).is_near(F64(stroke.cup_distance), 0.501)

      // Half a degree is under a hundredth of the distance.
      (bearing, distance) = (F64(stroke.cup_bearing).to_radians(), across.hypot(up))
      expect (distance * bearing.sin() - across).hypot(distance * bearing.cos() - up)
        <= distance / 100.0
    }
  }
}
