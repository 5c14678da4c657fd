import ./layout { Piece }
import ./samples { at, box, stroke_in_box }

// It missed from the corner of the box, but is dead on from the tee.
fn miss() -> Stroke { stroke_in_box(0, 45, from: at(30, 570)) }

fn left_bank() -> Block {
  favorite = stroke_in_box(-45, 50)
  Block { habit: :banks_left, studied: 3, evidence: [favorite, favorite], favorite }
}

test "a layout is accepted if the miss drops" {
  expect Design.tailored(box(), Brief { miss: miss(), block: none }) is not none
}

test "a layout is refused if the miss still misses, or never was a miss" {
  expect Design.tailored(box(), Brief { miss: stroke_in_box(10, 45), block: none }) is none
  expect Design.tailored(box(), Brief { miss: stroke_in_box(0, 45), block: none }) is none
}

test "a layout is refused unless it catches the favorite shot" {
  brief = Brief { miss: miss(), block: left_bank() }
  expect Design.tailored(box(), brief) is none
  expect Design.tailored(box(pieces: [Piece.round(:water, at(100, 450), 30)]), brief) is not none
}

test "a saved design that has been tampered with isn't read" {
  design = Design.tailored(box(), Brief { miss: miss(), block: none }) else panic("it drops")
  saved = json.encode(design)
  expect json.try_decode<Design>(saved) == design
  expect json.try_decode<Design>(saved.replace(`"cup":{"x":200`, `"cup":{"x":300`)) is none
}
