import ./physics { Shot, roll }

fn can_be_aced(layout: Layout) -> Bool {
  for aim in -40..=40 {
    for power in 50..=100 by 10 {
      if roll(layout, layout.tee, Shot { aim, power }).ending == :holed { return true }
    }
  }

  false
}

test "the opening hole can be aced, but not by going straight" {
  layout = opening()
  expect can_be_aced(layout)
  expect roll(layout, layout.tee, Shot { aim: 0, power: each(1..=100) }).ending != :holed
}

// They repeat after 60.
test "every plain hole has room round its tee and its cup, and a straight putt drops" {
  layout = plain(each(1..=60))
  expect layout.is_open(layout.tee.vector(), 40.0) and layout.is_open(layout.cup.vector(), 40.0)

  aim = (layout.cup.vector() - layout.tee.vector()).bearing().round().to_int_clamped(-180, 180)
  expect roll(layout, layout.tee, Shot { aim, power: 52 }).ending == :holed
}
