// Each nine holes are a match against the greenskeeper.
import ./contest { Outcome, ended, stamps_of, was_redeemed }
import ./hole { Hole }

const holes_per_match = 9

// The holes of a match that are finished so far, and how many of them redeemed a miss.
pub data Match { number: Int, won: Int, lost: Int, halved: Int, redeemed: Int }

// Whether a match has the counts of these holes.
spec fn tallies(score: Match, holes: [Hole]) -> Bool {
  score.won == holes.count(hole => ended(:won, hole))
    and score.lost == holes.count(hole => ended(:lost, hole))
    and score.halved == holes.count(hole => ended(:halved, hole))
    and score.redeemed == holes.count(hole => was_redeemed(hole))
}

// The match that a hole belongs to, as it stands after that hole.
pub fn through(holes: [Hole], hole: Int) -> Match {
  require 1 <= hole <= holes.size
  claim 9 * (result.number - 1) < hole <= 9 * result.number
  claim tallies(result, holes[9 * (result.number - 1)..hole])

  earlier = (hole - 1) / holes_per_match
  var score = Match { number: earlier + 1, won: 0, lost: 0, halved: 0, redeemed: 0 }
  for played in holes[earlier * holes_per_match..hole] {
    stamps = stamps_of(played) else continue
    match stamps.outcome {
      :won => score.won += 1
      :lost => score.lost += 1
      :halved => score.halved += 1
    }

    if stamps.is_redeemed { score.redeemed += 1 }
  }

  score
}

// The match that has just ended, if the last of these holes is the next one's first.
pub fn just_ended(holes: [Hole]) -> Match? {
  claim (result is not none) == (holes.size > 9 and holes.size % 9 == 1)
  claim if result is some(score) {
    9 * score.number == holes.size - 1 and tallies(score, holes[holes.size - 10..holes.size - 1])
  }

  before = holes.size - 1
  if before > 0 and before % holes_per_match == 0 { through(holes, before) } else { none }
}

// The matches whose nine holes are all finished, latest first.
pub fn finished(holes: [Hole]) -> List<Match> {
  claim every score in result {
    1 <= score.number <= holes.size / 9
      and tallies(score, holes[9 * (score.number - 1)..9 * score.number])
      and score.outcome() is not none
  }

  scores =
    List.filled_by(holes.size / holes_per_match, i => through(holes, (i + 1) * holes_per_match))
  scores.filter(score => score.outcome() is not none).reversed()
}

// This is none until all nine holes have been played, however far ahead someone is.
pub fn Match.outcome(self) -> Outcome? {
  claim match result {
    none => @won + @lost + @halved < 9
    some(:won) => @won > @lost or (@won == @lost and @redeemed > 0)
    some(:lost) => @lost > @won
    some(:halved) => @won == @lost and @redeemed <= 0
  }

  claim if result is not none { @won + @lost + @halved >= 9 }

  if @won + @lost + @halved < holes_per_match { return none }
  if @won < @lost { return :lost }
  if @won > @lost or @redeemed > 0 { :won } else { :halved }
}
