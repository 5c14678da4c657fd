// The holes that the club already has, and that owe nothing to the player.
import ./geometry { Point }
import ./layout { Layout, Piece }
import ./outlines { Shape }

// There's no straight line to the cup, so that the player has to give something away.
pub fn opening() -> Layout {
  Layout {
    outline: Shape.bulb.outline(),
    tee: Point { x: 240, y: 620 },
    cup: Point { x: 240, y: 130 },
    pieces: [
      Piece {
        kind: :plank,
        from: Point { x: 190, y: 300 },
        to: Point { x: 290, y: 300 },
        radius: 6,
      },
      Piece.round(:bumper, Point { x: 125, y: 205 }, 18),
      Piece.round(:bumper, Point { x: 355, y: 205 }, 18),
    ],
  }
}

const plain_shapes: List<Shape> = [:lane, :kite, :funnel, :hourglass]

// An empty green. It changes with the hole's number, so that one shot won't do for all of them.
pub fn plain(number: Int) -> Layout {
  Layout {
    outline: plain_shapes[number.floor_mod(plain_shapes.size)].outline(),
    tee: Point { x: 200 + 40 * number.floor_mod(3), y: 620 },
    cup: Point { x: 300 - 30 * number.floor_mod(5), y: 150 },
  }
}
