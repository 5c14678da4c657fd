// Holes and strokes that several files' tests share.
import ./geometry { Point }
import ./layout { Layout, Piece }
import ./physics { Aim, Power, Shot }
import ./stroke { Stroke }

pub fn at(x: Int, y: Int) -> Point { Point { x, y } }

// A box 400 wide and 600 long, whose cup is 400 straight up from the tee.
pub fn box(pieces: List<Piece> = []) -> Layout {
  outline: List<Point> = [at(0, 600), at(0, 0), at(400, 0), at(400, 600)]
  Layout { outline, tee: at(200, 550), cup: at(200, 150), pieces }
}

pub fn stroke_in_box(aim: Aim, power: Power, from: Point = box().tee, number: Int = 1) -> Stroke {
  Stroke.played(box(), 1, number, from, Shot { aim, power })
}
