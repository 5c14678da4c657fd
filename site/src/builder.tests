import ./samples { at, stroke_in_box }
import ./design { Block }
import ./habits { Habit }
import ./remedies { is_remedied }
import ./layout { plot_height, plot_width }
import ./physics { Aim, Power, most_steps }

// It's hit from outside the box, so it can't have dropped.
fn brief_for(aim: Aim, power: Power) -> Brief {
  Brief { miss: stroke_in_box(aim, power, from: at(5000, 5000)), block: none }
}

fn built(brief: Brief, seed: Int = 1) -> Layout? {
  var rng = random.new(seed)
  build(brief, edit rng)?.layout
}

test "a miss in any direction, from a tap to a smash, is made into an ace" {
  brief = brief_for(each(-170, -90, -40, -5, 0, 20, 65, 130), each(5, 20, 45, 70, 100))
  layout = built(brief) else panic("nothing was built")
  expect roll(layout, layout.tee, brief.miss.shot).ending == :holed
  expect layout.tee.y - layout.cup.y >= 319
}

test "the same brief and seed build the same hole, and another seed builds another" {
  expect built(brief_for(20, 45)) == built(brief_for(20, 45))
  expect built(brief_for(20, 45)) != built(brief_for(20, 45), seed: 2)
}

test "a built hole fits its plot, and keeps any ball inside" (
  miss: Shot,
  seed: u8,
  shots: [Shot; 3],
) {
  layout = built(brief_for(miss.aim, miss.power), seed: seed) else return
  expect layout.outline.all(it => 0 < it.x < plot_width and 0 < it.y < plot_height)
  expect layout.is_open(layout.cup.vector(), 30.0) and layout.is_open(layout.tee.vector(), 3.0)

  var ball = layout.tee
  for shot in shots {
    rolled = roll(layout, ball, shot)
    expect rolled.path.all(place => layout.encloses(place)) and rolled.path.size <= most_steps
    ball = rolled.end.point()
  }
}

// Rounds that were saved before designs were checked for this rely on it to be read.
test "every draft has its habit's own hazard" (habit: Habit, miss: Shot, usual: Shot, seed: u16) {
  favorite = stroke_in_box(usual.aim, usual.power)
  block = Block { habit, studied: 2, evidence: [favorite, favorite], favorite }
  brief = Brief { ..brief_for(miss.aim, miss.power), block }
  var rng = random.new(seed)
  for _ in 0..10 {
    if draft(brief, edit rng) is some(layout) { expect is_remedied(layout, habit) }
  }
}
