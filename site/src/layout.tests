import ./samples { at }

// An L, whose short arm is at the top right.
fn dogleg() -> Layout {
  Layout {
    outline: [at(0, 300), at(0, 0), at(300, 0), at(300, 100), at(100, 100), at(100, 300)],
    tee: at(50, 250),
    cup: at(250, 50),
    pieces: [Piece.round(:water, at(50, 50), 20)],
  }
}

expect dogleg().rails().map(rail => rail.side) == [:left, :far, :right, :near, :right, :near]

test "the inside of a bend isn't part of the green" {
  expect dogleg().encloses(at(50, 200).vector()) and dogleg().encloses(at(250, 50).vector())
  expect not dogleg().encloses(at(200, 200).vector())
  expect not dogleg().encloses(at(-50, 100).vector())
}

test "an open place is clear of the rails and the pieces" {
  expect dogleg().is_open(at(50, 200).vector(), 50.0)
  expect not dogleg().is_open(at(50, 200).vector(), 51.0)
  expect not dogleg().is_open(at(50, 80).vector(), 11.0)
  expect not dogleg().is_open(at(200, 200).vector(), 1.0)
}
