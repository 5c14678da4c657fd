import ./design { Design }
import ./golfers { Style }
import ./layout { Piece, Side }
import ./samples { stroke_in_box }

fn is_canal(hole: Hole, side: Side) -> Bool {
  hole.design.layout.rails().filter(rail => rail.side == side).all(rail => {
    hole.design.layout.pieces.any(it => it.kind == :water and it.spine() == rail.line)
  })
}

fn spans_the_plot(piece: Piece) -> Bool { piece.from.x == 0 and piece.to.x == 480 }

test "whatever a note says was built is there on the hole" {
  for hole in each(Style.all).play(12).holes {
    (note, pieces) = (paragraphs(hole).map(it => it.text).join(" "), hole.design.layout.pieces)
    expect note.contains("flooded the left rail") == is_canal(hole, :left)
    expect note.contains("flooded the right rail") == is_canal(hole, :right)
    expect note.contains("lake behind the cup")
      == pieces.any(it => it.kind == :water and spans_the_plot(it))
    expect note.contains("sand across the green")
      == pieces.any(it => it.kind == :sand and spans_the_plot(it))
    expect note.contains("windmill") == pieces.any(it => it.kind == :windmill)
  }
}

test "each charge goes with its own remedy" {
  expect Habit.all.map(habit => "{charge(habit)}: {remedy(habit)}") == [
    "banked left: I've flooded the left rail",
    "banked right: I've flooded the right rail",
    "hit too hard: I've dug a lake behind the cup",
    "left it short: I've laid sand across the green",
    "aimed straight at the flag: I've put a windmill in the way",
  ]
}

test "a miss is described by what went wrong with it" {
  wide = stroke_in_box(10, 45)
  misses = [
    Stroke { ..wide, ending: :water },
    Stroke { ..wide, ending: :sand },
    stroke_in_box(10, 20),
    stroke_in_box(10, 90),
    wide,
  ]
  expect misses.map(miss => mishap(miss))
    == ["found the water", "found the sand", "came up short", "overdid it", "missed the cup"]
}

test "a miss from sand is never said to be overdone or short" {
  expect mishap(Stroke { ..stroke_in_box(10, each(20, 90)), is_from_sand: true })
    == "missed the cup"
}

test "even a plain hole's sign opens by conceding" {
  hole = Hole { number: 3, design: Design.plain(3, :no_miss).conceding(:hits_hard) }
  expect paragraphs(hole).map(it => it.text) == [
    "I concede. You've broken the habit of hitting too hard, and I've struck out its marks.",
    "You haven't left me a miss to build on, so here's a plain hole. Do try to miss something.",
  ]
}
