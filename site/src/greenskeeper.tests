import ./samples { stroke_in_box }

fn numbered(hole: Int, shots: [(Int, Int)]) -> List<Stroke> {
  List.filled_by(shots.size, i => Stroke {
    ..stroke_in_box(shots[i].0, shots[i].1),
    hole,
    number: i + 1,
  })
}

fn brief_after(log: [Stroke], spent: [Stroke] = [], pardons: Pardons = Map()) -> Brief {
  design_hole(2, log, spent, pardons).brief() else panic("the hole is plain")
}

test "the habit is cited with its strokes, and the miss is one that's free of it" {
  log = numbered(1, [(-45, 50), (12, 55), (-60, 45), (0, 45)])
  brief = brief_after(log)
  block = brief.block else panic("there's no block")
  expect block.habit == :banks_left and block.studied == 4
  expect block.evidence.map(it => it.number) == [1, 3]
  expect brief.miss.number == 2
}

test "a player with no habit gets a hole with no block" {
  brief = brief_after(numbered(1, [(-45, 50), (0, 45)]))
  expect brief.block is none and brief.miss.number == 1
}

test "a habit that was given up is forgotten" {
  log = numbered(1, [(-45, 50), (-45, 51), (-45, 52)]) + numbered(2, List.filled(7, (12, 55)))
  expect brief_after(log).block is none
}

test "the last hole's miss is chosen, unless it has had its turn" {
  log = numbered(1, [(12, 55)]) + numbered(2, [(-12, 55)])
  expect brief_after(log).miss.hole == 2
  expect brief_after(log, spent: [log[1]]).miss.hole == 1
  expect design_hole(3, log, log, Pardons()).plan == :plain(:no_miss)
}

test "an ace leaves nothing to build on" {
  expect design_hole(2, numbered(1, [(0, 45)]), [], Pardons()).plan == :plain(:no_miss)
}

test "building fails if the only miss is also the favorite shot" {
  design = design_hole(2, numbered(1, [(-45, 50), (-45, 50)]), [], Pardons())
  expect design.plan == :plain(:failed) and design.layout.pieces.is_empty()
}

fn left_bank_broken_on(hole: Int) -> Pardons { Map.of([Habit.banks_left], habit => (habit, hole)) }

test "a forgiven stroke can still be the chosen miss" {
  brief = brief_after(numbered(1, [(-45, 50), (-60, 45)]), pardons: left_bank_broken_on(1))
  expect brief.block is none and brief.miss.bank == some(:left)
}

test "a habit that comes back is counted since its break, until that's eight strokes ago" {
  (wide, studied, since) = each<(Int, Int, Int?)>((1, 3, 1), (5, 7, 1), (6, 8, none))
  log = numbered(1, [(-50, 50), (-55, 50), (12, 55)])
    + numbered(2, [(-45, 50), (-60, 45)] + List.filled(wide, (12, 55)))
  block = brief_after(log, pardons: left_bank_broken_on(1)).block else panic("there's no block")
  expect block.habit == :banks_left and block.studied == studied and block.since == since
  expect block.evidence.map(it => (it.hole, it.number)) == [(2, 1), (2, 2)]
}
