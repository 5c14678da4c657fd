import ./design { Design }
import ./samples { stroke_in_box }

// A par 3 that's holed in so many strokes.
fn holed_in(strokes: Int) -> Hole {
  misses = List.filled(strokes - 1, stroke_in_box(10, 20))
  Hole { number: 1, design: Design.opening(), strokes: misses + [stroke_in_box(0, 45)] }
}

expect [1, 2, 3, 4, 5, 8].map(strokes => verdict(holed_in(strokes)))
  == ["Hole in one", "Birdie", "Par", "Bogey", "Double bogey", "5 over par"]

test "the player is told about water and sand" {
  for (ending, told) in [
    (Ending.water, "Splash. The ball goes back to where it was. Stroke 2."),
    (Ending.sand, "In the sand, so hit it harder. Stroke 2."),
  ] {
    strokes: List<Stroke> = [Stroke { ..stroke_in_box(10, 20), ending }]
    hole = Hole { number: 1, design: Design.opening(), strokes }
    expect situation(hole, matches.through([hole], 1)) == told
  }
}
