import ./builder
import ./design { Block, Brief }
import ./geometry { Segment }
import ./physics { Aim, Power, Shot, roll }
import ./samples { at, stroke_in_box }

// A hole that blocks a habit, and is built for a miss that has nothing to do with it.
fn blocking(habit: Habit, aim: Aim, power: Power, seed: Int) -> Layout {
  favorite = stroke_in_box(aim, power)
  block = Block { habit, studied: 2, evidence: [favorite, favorite], favorite }
  var rng = random.new(seed)
  design = builder.build(Brief { miss: stroke_in_box(14, 52), block }, edit rng)
  design?.layout else panic("nothing was built")
}

test "once a side is flooded, no shot from anywhere can bank off it" {
  (habit, aim) = each((Habit.banks_left, -40), (Habit.banks_right, 40))
  layout = blocking(habit, aim, 55, each(1..=6))
  for from in [layout.tee, at(240, 380), at(240, 200)] {
    if not layout.is_open(from.vector(), 8.0) { continue }
    for each_aim in -180..180 by 5 {
      stroke = Stroke.played(layout, 1, 1, from, Shot { aim: each_aim, power: 100 })
      expect not habit.shows_in(stroke)
    }
  }
}

test "a hard hitter finds water all along the far end, behind the cup" {
  layout = blocking(:hits_hard, -8, 95, each(1..=6))
  for x in 40..=440 by 20 {
    expect layout.pieces.any(it => it.kind == :water and it.gap_to(at(x, 100).vector()) < 0.0)
  }

  expect layout.cup.y > 130
}

test "a timid player has to cross sand, wherever they go up the green" {
  layout = blocking(:falls_short, -10, 25, each(1..=6))
  sand = layout.pieces[0]
  expect sand.kind == :sand and sand.from.x == 0 and sand.to.x == plot_width
  expect layout.cup.y < sand.from.y < layout.tee.y and layout.cup.y < sand.to.y < layout.tee.y
}

test "a player who aims at the flag finds a windmill in the way" {
  layout = blocking(:goes_straight, -2, 45, each(1..=6))
  windmill = layout.pieces.first_where(it => it.kind == :windmill) else panic("there's no windmill")
  line = Segment { from: layout.tee.vector(), to: layout.cup.vector() }
  expect line.distance_to(windmill.from.vector()) < 1.0
}

test "the favorite shot is trapped even if it's on the same line as the miss" {
  power: Power = each(20, 90)
  layout = blocking(if power == 20 { :falls_short } else { :hits_hard }, 14, power, each(1..=3))
  expect ends_in_hazard(roll(layout, layout.tee, Shot { aim: 14, power }))
}
