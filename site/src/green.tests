import test_tabs { css }
import ./golfers { Style }
import ./player { resume }
import ./round { Round }

with test_tabs

// What finds a piece in the picture, if it's drawn in the right place and at the right size.
fn selector(piece: Piece) -> Text {
  spine = `[d="M` + "{piece.from.x} {piece.from.y}L{piece.to.x} {piece.to.y}" + `"]`
  center = `[transform="translate(` + "{piece.from.x}.0 {piece.from.y}.0" + `)"]`
  match piece.kind {
    :sand | :water => ".{piece.kind.name} .shore{spine}[stroke-width='{piece.radius * 2 + 4}']"
    :belt => ".belt .frame{spine}"
    :plank => ".plank .wood{spine}"
    :bumper | :windmill => ".{piece.kind.name}{center} > [r='{piece.radius}']:not(.shadow)"
  }
}

// A round whose second hole has a piece of this kind.
fn round_with(kind: Kind) -> Round {
  for seed in 1..=20 {
    for style in Style.all {
      round = style.play(1, seed: seed)
      if round.current().design.layout.pieces.any(it => it.kind == kind) { return round }
    }
  }

  panic("no hole has one")
}

test "the picture has every rail, hazard and obstacle where the ball will meet it" {
  round = round_with(each(Kind.all))
  (tab, layout) = (resume(round), round.current().design.layout)
  corners = layout.outline.map(it => "{it.x} {it.y}").join("L")
  expect tab.attribute(css("#hole-2 .rail"), "d") == "M{corners}Z"
  expect tab.attribute(css("#hole-2 g.cup"), "transform")
    == "translate({layout.cup.x}.0 {layout.cup.y}.0)"
  expect tab.count(css("#hole-2 .tee[cx='{layout.tee.x}'][cy='{layout.tee.y}']")) == 1
  for piece in layout.pieces {
    expect tab.attribute(css("#hole-2 .green {selector(piece)}"), "class") is not none
  }
}
