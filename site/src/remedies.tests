import ./layout { Kind }
import ./samples { at, box }

// The box is 400 wide, and its tee is at (200, 550) and its cup at (200, 150).
fn strip(kind: Kind, from: (Int, Int), to: (Int, Int), radius: Int = 30) -> Piece {
  Piece { kind, from: at(from.0, from.1), to: at(to.0, to.1), radius }
}

fn remedied_by(piece: Piece) -> List<Habit> {
  Habit.all.filter(habit => is_remedied(box(pieces: [piece]), habit))
}

test "each habit's hazard answers that habit alone" {
  expect remedied_by(strip(:water, (0, 600), (0, 0))) == [:banks_left]
  expect remedied_by(strip(:water, (400, 0), (400, 600))) == [:banks_right]
  expect remedied_by(strip(:water, (0, 10), (400, 20))) == [:hits_hard]
  expect remedied_by(strip(:sand, (0, 390), (400, 410))) == [:falls_short]
  expect remedied_by(Piece.round(:windmill, at(210, 350), 28)) == [:goes_straight]
  expect not is_remedied(box(), each(Habit.all))
}

test "a rail isn't flooded by sand, a trickle, or water along half of it" {
  expect remedied_by(strip(:sand, (0, 600), (0, 0))) == []
  expect remedied_by(strip(:water, (0, 600), (0, 0), radius: 13)) == []
  expect remedied_by(strip(:water, (0, 600), (0, 300))) == []
}

test "every rail on a side has to be flooded" {
  outline = [at(0, 600), at(0, 300), at(0, 0), at(400, 0), at(400, 600)]
  (lower, upper) = (strip(:water, (0, 600), (0, 300)), strip(:water, (0, 300), (0, 0)))
  expect not is_remedied(Layout { ..box(pieces: [lower]), outline }, :banks_left)
  expect is_remedied(Layout { ..box(pieces: [lower, upper]), outline }, :banks_left)
}

test "it's no lake if it's short, in front of the cup, over the cup or off the green" {
  expect remedied_by(strip(:water, (10, 10), (400, 10))) == []
  expect remedied_by(strip(:water, (0, 300), (400, 300))) == []
  expect remedied_by(strip(:water, (0, 70), (400, 70), radius: 75)) == []
  expect remedied_by(strip(:water, (0, -40), (400, -40))) == []
}

test "sand isn't across the green if it leaves a gap, or reaches the cup or the tee" {
  expect remedied_by(strip(:sand, (0, 400), (380, 400))) == []
  expect remedied_by(strip(:sand, (0, 180), (400, 300))) == []
  expect remedied_by(strip(:sand, (0, 400), (400, 520))) == []
}

test "a windmill isn't in the way if it's to one side or past the cup, and a bumper won't do" {
  expect remedied_by(Piece.round(:windmill, at(230, 350), 28)) == []
  expect remedied_by(Piece.round(:windmill, at(200, 100), 28)) == []
  expect remedied_by(Piece.round(:bumper, at(200, 350), 28)) == []
}
