import ./builder { has_straight_ace }
import ./fixed_rounds { in_sand_by_the_lake, on_sandy_hole, played }
import ./golfers { Style }
import ./older_saves { in_older_form, saved_hazards, saved_rewarding, saved_round, saved_sand }
import ./physics { Aim, Power, most_steps }
import ./samples { at }
import ./words

fn tap() -> Shot { Shot { aim: 0, power: 2 } }

test "each stroke is played from where the last one stopped" {
  var round = Round()
  _ = round.play(Shot { aim: 0, power: 10 })
  _ = round.play(Shot { aim: 90, power: 5 })
  expect round.log().map(it => (it.hole, it.number, it.from))
    == [(1, 1, at(240, 620)), (1, 2, at(240, 519))]
  expect round.current().score() == 2
}

test "a stroke is from sand if the last one that stayed dry ended there, but never on a tee" {
  splashed = played([(10, 70), (10, 70), (10, 45), (150, 15)], from: in_sand_by_the_lake())
  expect splashed.holes[1].strokes.map(it => (it.is_from_sand, it.ending))
    == [(false, :sand), (true, :water), (true, :water), (true, :green), (false, :holed)]

  stuck = played([(-25, 25)] + List.filled(8, (-25, 1)), from: on_sandy_hole())
  expect stuck.holes[1].strokes[7].ending == :sand and not stuck.holes[2].strokes[0].is_from_sand
}

test "an older round's strokes from sand are found from its log, and still get just one hole" {
  var round = json.decode<Round>(saved_sand).with_sand_marked()
  expect round.log().filter(it => it.is_from_sand).map(it => (it.hole, it.number)) == [(2, 2)]

  miss = round.current().design.brief()?.miss else panic("the hole is plain")
  expect (miss.hole, miss.number) == (2, 2)
  _ = round.play(miss.shot)
  round.walk_on()
  expect round.current().design.brief()?.miss == round.holes[0].strokes[1]
}

test "a long round's log has every stroke once, in the order that they were played" {
  round = Style.wild.play(50)
  var places = List<(Int, Int)>()
  for hole in 1..=50 {
    for number in 1..=round.holes[hole - 1].strokes.size { places.push((hole, number)) }
  }

  expect places.size > 200 and round.log().map(it => (it.hole, it.number)) == places
}

test "nobody walks on from a hole that isn't finished" {
  var round = Round()
  _ = round.play(tap())
  round.walk_on()
  expect round.holes.size == 1
}

test "after eight strokes the ball is picked up, and the hole scores nine" {
  var round = Round()
  for _ in 0..8 { expect round.play(tap()) is not none }
  expect round.play(tap()) is none
  expect round.current().is_picked_up() and round.current().score() == 9
  expect round.current().over_par() == 6
}

test "playing the chosen miss aces every tailored hole" {
  var round = each(Style.all).play(3)
  misses = round.log().count(it => it.is_miss())
  while round.current().design.brief() is some(brief) {
    expect round.holes.size <= misses + 4  // Otherwise a miss has come round again.
    _ = round.play(brief.miss.shot)
    expect round.current().is_holed() and round.current().score() == 1
    round.walk_on()
  }

  expect round.holes.size > 4
}

test "a player who only copies misses gets each one once, however old, and then a plain hole" {
  var round = each(Style.timid, Style.wild).play(14)
  misses = round.log().count(it => it.is_miss())
  for _ in 0..misses {
    brief = round.current().design.brief() else break
    _ = round.play(brief.miss.shot)
    round.walk_on()
  }

  named = round.holes.filter_map(hole => hole.design.brief()?.miss).map(it => (it.hole, it.number))
  expect round.holes.size > 30 and Set.of(named).size == named.size
  expect round.current().design.plan is :plain(_)
  expect (round.current().design.plan == :plain(:no_miss)) == (named.size == misses)
}

// No claim says that building ever succeeds, so this does.
test "at least nine holes in ten are tailored, however someone plays" {
  round = each(Style.all).play(30)
  expect round.holes.count(hole => hole.design.plan is :tailored(_)) >= 27
}

test "each golfer's own habit is the one that's blocked most" {
  (style, habit) = each(
    (Style.slugger, Habit.hits_hard),
    (Style.timid, Habit.falls_short),
    (Style.steady, Habit.goes_straight),
    (Style.lefty, Habit.banks_left),
    (Style.righty, Habit.banks_right),
  )
  blocked = style.play(20, pull: 10.0).holes.filter_map(hole => hole.design.blocked_habit())
  expect Habit.all.max_by(it => blocked.count(other => other == it)) == habit
}

// A timid player's miss needs a belt beside the tee, which can carry a ball round the windmill.
test "a hole that blocks aiming at the flag doesn't give an ace for it" {
  shots = each<List<(Aim, Power)>>(
    [(-3, 29), (4, 16), (-1, 26), (5, 17), (3, 21), (-7, 16), (14, 12), (-5, 15)],
    [(0, 26), (2, 21), (-1, 16), (2, 22), (-3, 23), (-6, 2), (-1, 19), (2, 13)],
  )
  var round = Round()
  for (aim, power) in shots { _ = round.play(Shot { aim, power }) }
  round.walk_on()
  brief = round.current().design.brief() else panic("the hole is plain")
  expect brief.block?.habit == some(:goes_straight)

  ace = round.play(brief.miss.shot) else panic("the hole is finished")
  expect not Habit.goes_straight.shows_in(ace)
  expect not has_straight_ace(round.current().design.layout)
}

// One draft for this miss has it drop dead on the flag, though the obvious shot doesn't.
test "a windmill hole's gold ball isn't aimed at the flag" {
  miss = Shot { aim: -22, power: 12 }
  var round = Round()
  for _ in 0..7 { _ = round.play(Shot { aim: 0, power: 40 }) }
  _ = round.play(miss)
  round.walk_on()
  brief = round.current().design.brief() else panic("the hole is plain")
  expect brief.block?.habit == some(:goes_straight) and brief.miss.number == 8
  expect round.current().design.layout.pieces.any(it => it.kind == :windmill)

  ace = round.play(miss) else panic("the hole is finished")
  expect ace.ending == :holed
  expect (miss.aim - ace.cup_bearing).abs() > 4
}

test "any shots at all make a round that's saved and read back unchanged" (shots: List<Shot>) {
  var round = Round()
  for shot in shots {
    _ = round.play(shot)
    round.walk_on()
  }

  expect round.log().map(it => it.shot) == shots
  expect json.try_decode<Round>(json.encode(round)) == round
}

fn after(moves: [Move]) -> Round {
  var round = Round()
  for move in moves { _ = round.make(move) }
  round
}

test "a round continues just those that it has been" {
  (miss, ace) = (Move.putt(tap()), Move.putt(Shot { aim: 22, power: 80 }))
  histories: List<List<Move>> = [
    [],
    [miss],
    [miss, miss],
    [ace],
    [ace, :walk_on],
    [ace, :walk_on, miss],
    [ace, :walk_on, ace],
    List.filled(8, miss) + [Move.walk_on],
  ]
  (now, before) = (each(histories), each(histories))
  expect after(now).continues(after(before)) == now.starts_with(before)
}

// One round is too few to judge by, since a steady golfer's has anything from 8 to 18 belts.
test "most holes have no belt, and no straight line to the cup" {
  set_time_limit(120s)
  style = each(Style.steady, Style.lefty, Style.slugger)
  holes = [1, 2, 3, 4].flat_map(seed => style.play(30, seed: seed).holes)
  expect holes.count(hole => hole.design.layout.pieces.any(it => it.kind == :belt)) < 4 * 15
  expect holes.count(hole => has_straight_ace(hole.design.layout)) < 4 * 8
}

fn checksum_of(text: Str) -> Int {
  var sum = 0
  for byte in text.bytes { sum = (sum * 31 + Int(byte)) % 1_000_000_007 }
  sum
}

// Each checksum is of the round that the page built before it forgave anything, or for timid,
// before it allowed for sand.
test "until a habit is broken or a stroke from sand is excused, the same strokes build the same course" {
  (style, holes, seed, checksum) = each(
    (Style.steady, 12, 19, 96588901),
    (Style.lefty, 12, 1, 125566990),
    (Style.righty, 12, 1, 64274444),
    (Style.slugger, 12, 1, 494288169),
    (Style.timid, 6, 20, 69237013),
    (Style.wild, 6, 16, 452833037),
  )
  round = style.play(holes, seed: seed)
  expect pardons_after(round.holes).size == 0
  expect checksum_of(in_older_form(round)) == checksum
}

test "with no stroke from sand, a round that breaks habits has the course and stamps that it had" {
  (style, holes, seed, checksum) = each(
    (Style.steady, 12, 13, 414235278),
    (Style.lefty, 12, 14, 688616124),
    (Style.righty, 12, 13, 629917478),
    (Style.slugger, 12, 18, 259333731),
    (Style.timid, 6, 15, 161912934),
    (Style.wild, 12, 11, 830334177),
  )
  round = style.play(holes, seed: seed)
  stamps = round.holes.filter_map(stamps_of).flat_map(words.stamp_labels)
  expect stamps.has("Habit broken")
    and checksum_of(in_older_form(round) + stamps.join(",")) == checksum
}

test "a round that the first version saved is still read, and its strokes still roll the same" {
  (saved, holes) = each((saved_round, 7), (saved_hazards, 5))
  round = json.decode<Round>(saved)
  expect round.holes.size == holes
  for hole in round.holes {
    for it in hole.strokes {
      expect Stroke.played(hole.design.layout, it.hole, it.number, it.from, it.shot) == it
    }
  }
}

test "a saved round is still read if it has a hole that gives an ace for the blocked habit" {
  design = json.decode<Round>(saved_rewarding).current().design
  expect design.brief() is some(brief) and rewards_habit(design.layout, brief)
}

// Each of these used to overflow as the next hole was built, so that there never was one.
test "the round goes on from a save that has absurd numbers in it" {
  var round = Round()
  for _ in 0..8 { _ = round.play(tap()) }
  (was, now) = each(
    (`"rolled":20,`, `"rolled":9223372036854775807,`),
    (`"cup_bearing":0,`, `"cup_bearing":-9223372036854775808,`),
    (`"hole":1,`, `"hole":-9223372036854775808,`),
  )
  expect json.encode(round).contains(was)

  var edited = json.decode<Round>(json.encode(round).replace(was, now))
  _ = edited.make(:walk_on)
  expect edited.holes.size == 2
}

test "in real rounds, no ball leaves the rails or is still rolling when its time is up" {
  for hole in each(Style.all).play(25, seed: 2).holes {
    layout = hole.design.layout
    for stroke in hole.strokes {
      expect layout.encloses(stroke.rest.vector())
      expect roll(layout, stroke.from, stroke.shot).path.size <= most_steps
    }
  }
}
