import ./samples { at, stroke_in_box }

fn habits_of(stroke: Stroke) -> List<Habit> { Habit.all.filter(habit => habit.shows_in(stroke)) }

test "a bank counts by the first rail, even if the ball goes on to others" {
  expect habits_of(stroke_in_box(-45, 50)) == [:banks_left]
  expect habits_of(stroke_in_box(45, 50)) == [:banks_right]
  expect habits_of(stroke_in_box(-90, 100)) == [:banks_left, :hits_hard]
  expect habits_of(stroke_in_box(10, 60)) == []
}

test "too hard is a miss with 25 more points of power than the distance needs" {
  expect habits_of(stroke_in_box(10, 64)) == []
  expect habits_of(stroke_in_box(10, 65)) == [:hits_hard]
  expect habits_of(stroke_in_box(10, 30, from: at(200, 200))) == [:hits_hard]
}

test "a hard shot that drops on the rebound wasn't too hard" {
  rebound = stroke_in_box(0, 80)
  expect rebound.ending == :holed and habits_of(rebound) == [:goes_straight]
}

test "short is a ball that was never going to get there" {
  expect habits_of(stroke_in_box(10, 37)) == [:falls_short]
  expect habits_of(stroke_in_box(10, 38)) == []

  // One that a belt carried, or that the water stopped, isn't counted.
  expect habits_of(Stroke { ..stroke_in_box(10, 20), rolled: 500 }) == []
  expect habits_of(Stroke { ..stroke_in_box(10, 20), ending: :water }) == []
}

test "a stroke from sand is never too hard or short, and still shows the other habits" {
  (stroke, shown) = each<(Stroke, List<Habit>)>(
    (stroke_in_box(10, 65), []),
    (stroke_in_box(10, 20), []),
    (stroke_in_box(-90, 100), [:banks_left]),
    (stroke_in_box(90, 100), [:banks_right]),
    (stroke_in_box(0, 20), [:goes_straight]),
  )
  expect habits_of(stroke).size == shown.size + 1
  expect habits_of(Stroke { ..stroke, is_from_sand: true }) == shown
}

test "aiming at the flag is within four degrees, and leaves out tap-ins" {
  expect habits_of(stroke_in_box(-4, 45)) == [:goes_straight]
  expect habits_of(stroke_in_box(5, 45)) == []
  expect habits_of(stroke_in_box(0, 12, from: at(200, 249))) == []

  // Bearings wrap round behind the player.
  expect habits_of(stroke_in_box(-178, 15, from: at(200, 20))) == [:goes_straight]
}

test "the favorite is the commonest habit, once it has been seen twice" {
  (left, right, short) = (stroke_in_box(-45, 50), stroke_in_box(45, 50), stroke_in_box(10, 20))
  expect favorite([], Pardons()) is none
  expect favorite([left, right, short], Pardons()) is none
  expect favorite([left, short, left, short, short], Pardons()) == some(:falls_short)
  expect favorite([right, right, left, left], Pardons()) == some(:banks_left)
}

test "only the last eight strokes are remembered" {
  log = List.filled_by(11, i => stroke_in_box(10, 20, number: i + 1))
  expect recent(log).map(it => it.number) == [4, 5, 6, 7, 8, 9, 10, 11]
  expect recent(log[..3]).size == 3
}

test "of any two habits that tie, the one that's higher in the table wins" {
  examples = [
    stroke_in_box(-45, 50),
    stroke_in_box(45, 50),
    stroke_in_box(10, 65),
    stroke_in_box(10, 20),
    stroke_in_box(0, 45),
  ]
  table: List<Habit> = [:banks_left, :banks_right, :hits_hard, :falls_short, :goes_straight]
  for higher in 0..5 {
    for lower in higher + 1..5 {
      (first, second) = (examples[higher], examples[lower])
      expect favorite([first, first, second, second], Pardons()) == some(table[higher])
      expect favorite([second, second, first, first], Pardons()) == some(table[higher])
      expect favorite([first, second, first, second, second], Pardons()) == some(table[lower])
    }
  }
}

test "a forgiven stroke doesn't count for the broken habit, but does for any other" {
  // Each is a left bank that's too hard.
  strokes = [1, 2, 2, 3].map(hole => Stroke { ..stroke_in_box(-90, 100), hole })
  for (broken_on, marks) in [(1, 3), (2, 1), (3, 0)] {
    pardons = Map.of([Habit.banks_left], habit => (habit, broken_on))
    expect Habit.banks_left.count_in(strokes, pardons) == marks
    expect Habit.hits_hard.count_in(strokes, pardons) == 4
    expect favorite(strokes, pardons) == some(:hits_hard)
  }
}
