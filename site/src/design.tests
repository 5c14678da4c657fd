import ./layout { Piece }
import ./samples { at, box, stroke_in_box }

// It missed from the corner of the box, but is dead on from the tee.
fn miss() -> Stroke { stroke_in_box(0, 45, from: at(30, 570)) }

fn left_bank() -> Block {
  favorite = stroke_in_box(-45, 50)
  Block { habit: :banks_left, studied: 3, evidence: [favorite, favorite], favorite }
}

fn canal() -> Piece {
  Piece { kind: :water, from: at(0, 600), to: at(0, 0), radius: 30 }
}

test "a layout is accepted if the miss drops" {
  expect Design.tailored(box(), Brief { miss: miss(), block: none }) is not none
}

test "a layout is refused if the miss still misses, or never was a miss" {
  expect Design.tailored(box(), Brief { miss: stroke_in_box(10, 45), block: none }) is none
  expect Design.tailored(box(), Brief { miss: stroke_in_box(0, 45), block: none }) is none
}

test "a layout is refused unless it traps the favorite shot" {
  // It banked left from beside the rail, but from the tee it stops short of the canal.
  favorite = stroke_in_box(-60, 10, from: at(30, 570))
  brief = Brief { miss: miss(), block: Block { ..left_bank(), favorite } }
  expect Design.tailored(box(), brief) is none
  expect Design.tailored(box(pieces: [canal()]), brief) is none
  expect Design.tailored(box(pieces: [canal(), Piece.round(:water, at(130, 510), 30)]), brief)
    is not none
}

test "a layout is refused if it traps the favorite shot, but hasn't the habit's own hazard" {
  brief = Brief { miss: miss(), block: left_bank() }
  pond = box(pieces: [Piece.round(:water, at(100, 450), 30)])
  expect ends_in_hazard(replay(pond, left_bank().favorite)) and Design.tailored(pond, brief) is none
  expect Design.tailored(box(pieces: [canal()]), brief) is not none
}

test "the obvious shot is at the cup, with five points to spare" {
  expect shot_at_flag(box()) == Shot { aim: 0, power: 45 }
  expect shot_at_flag(Layout { ..box(), cup: at(50, 350) }) == Shot { aim: -37, power: 30 }
}

test "a saved design isn't read if its sign would name the wrong hazard" {
  brief = Brief { miss: miss(), block: left_bank() }
  design = Design.tailored(box(pieces: [canal()]), brief) else panic("it's flooded")
  saved = json.encode(design)
  expect json.try_decode<Design>(saved) == design
  expect json.try_decode<Design>(saved.replace("banks_left", "banks_right")) is none
}

test "a saved design that has been tampered with isn't read" {
  design = Design.tailored(box(), Brief { miss: miss(), block: none }) else panic("it drops")
  saved = json.encode(design)
  expect json.try_decode<Design>(saved) == design
  expect json.try_decode<Design>(saved.replace(`"cup":{"x":200`, `"cup":{"x":300`)) is none
}
