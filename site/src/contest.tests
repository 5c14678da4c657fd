import ./fixed_rounds { on_flooded_hole, played }
import ./physics { Aim, Power }

fn on_hole_two(shots: [(Aim, Power)]) -> Hole { played(shots, from: on_flooded_hole()).holes[1] }

fn plainly(outcome: Outcome) -> Stamps {
  Stamps { outcome, caught_on: none, broken: none, is_redeemed: false }
}

test "an ace breaks the habit, and redeems the miss if it's near enough" {
  (power, is_redeemed) = each<(Power, Bool)>((50, true), (60, true), (80, false))
  expect stamps_of(on_hole_two([(-30, power)]))
    == Stamps { ..plainly(:won), broken: :banks_left, is_redeemed }
}

test "near is within five degrees the short way round, and ten points of power" {
  for (aim, power, miss_aim, expected) in [
    (5, 60, 0, true),
    (-5, 40, 0, true),
    (6, 50, 0, false),
    (-6, 50, 0, false),
    (0, 61, 0, false),
    (0, 39, 0, false),
    (178, 50, -177, true),
    (-178, 50, 176, false),
    (-180, 50, 180, true),
  ] {
    expect is_near(Shot { aim, power }, Shot { aim: miss_aim, power: 50 }) == expected
  }
}

test "the first stroke in the water catches the player, and even a birdie then loses" {
  expect caught_on(on_hole_two([(180, 1), (-90, 20), (-90, 20)])) == 2
  expect stamps_of(on_hole_two([(-90, 20)])) is none
  expect stamps_of(on_hole_two([(-90, 20), (-30, 50)])) == Stamps { ..plainly(:lost), caught_on: 1 }
}

test "a stroke that shows the habit catches the player, unless it drops" {
  hole = on_hole_two([(180, 1)])
  banked = Stroke { ..hole.strokes[0], bank: :left }
  expect caught_on(hole) is none
  expect caught_on(Hole { ..hole, strokes: [banked] }) == 1
  expect caught_on(Hole { ..hole, strokes: [Stroke { ..banked, ending: :holed }] }) is none
}

test "a hole that blocks nothing catches nobody, even in the water" {
  hole = played([(0, 10)]).current()
  expect caught_on(Hole { ..hole, strokes: [Stroke { ..hole.strokes[0], ending: :water }] }) is none
  expect stamps_of(on_flooded_hole().holes[0]) == plainly(:won)
}

test "a bogey is halved, and still breaks the habit" {
  expect stamps_of(on_hole_two([(180, 1), (180, 1), (180, 1), (155, 90)]))
    == Stamps { ..plainly(:halved), broken: :banks_left }
}

test "picking up loses the hole, and breaks nothing" {
  expect stamps_of(on_hole_two(List.filled(8, (180, 3)))) == plainly(:lost)
}
