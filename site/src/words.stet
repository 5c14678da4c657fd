// How shots, strokes and scores are put into words.
import ./design { Plan }
import ./hole { Hole, most_strokes }
import ./matches { Match }
import ./physics { Ending, Shot }
import ./contest { Outcome, Stamps, stamps_of }
import ./stroke { Stroke }

pub fn aim(degrees: Int) -> Text {
  match degrees {
    0 => "straight up"
    180 | -180 => "straight back"
    else => "{degrees.abs()}° {if degrees < 0 { "left" } else { "right" }}"
  }
}

pub fn shot(shot: Shot) -> Text { "{aim(shot.aim)} at {shot.power}%" }

pub fn stroke_name(stroke: Stroke) -> Text { "hole {stroke.hole}, stroke {stroke.number}" }

pub table ending(kind: Ending) -> Str {
  :holed => "In the cup"
  :green => "On the green"
  :sand  => "In the sand"
  :water => "In the water"
}

pub fn to_par(over: Int) -> Text {
  if over == 0 { "Even" } else if over > 0 { "+{over}" } else { "−{-over}" }
}

pub fn verdict(hole: Hole) -> Text {
  if hole.is_picked_up() { return "Picked up" }
  if hole.score() == 1 { return "Hole in one" }
  match hole.over_par() {
    -1 => "Birdie"
    0 => "Par"
    1 => "Bogey"
    2 => "Double bogey"
    else => "{hole.over_par()} over par"
  }
}

table whose_hole(outcome: Outcome) -> Str {
  :won    => "Your hole"
  :lost   => "Greenskeeper's hole"
  :halved => "Halved"
}

pub fn caught(stroke: Int) -> Text { "Caught on stroke {stroke}" }

pub fn stamp_labels(stamps: Stamps) -> List<Text> {
  var labels: List<Text> = [whose_hole(stamps.outcome)]
  if stamps.broken is not none { labels.push("Habit broken") }
  if stamps.is_redeemed { labels.push("Miss redeemed") }
  if stamps.caught_on is some(stroke) { labels.push(caught(stroke)) }
  labels
}

pub fn standing(score: Match) -> Text {
  lead = score.won - score.lost
  if lead == 0 { "All square" } else if lead > 0 { "{lead} up" } else { "{-lead} down" }
}

pub fn record(won: Int, lost: Int, halved: Int) -> Text {
  "{won} won, {lost} lost and {halved} halved"
}

pub fn match_result(score: Match) -> Text? {
  Match { number, won, lost, .. } = score
  match try score.outcome() {
    :won if won == lost => "You win match {number} by {won} to {lost}, with a miss redeemed."
    :won => "You win match {number} by {won} to {lost}."
    :lost => "The greenskeeper wins match {number} by {lost} to {won}."
    :halved => "Match {number} is halved, {won} to {lost}."
  }
}

// What to tell a player whose ball is still. `score` is the hole's match, and on its first hole,
// `just_ended` is the one before.
pub fn situation(hole: Hole, score: Match, just_ended: Match? = none) -> Text {
  if stamps_of(hole) is some(stamps) {
    decision = match_result(score).map(it => " {it}") else ""
    return "{verdict(hole)}. {whose_hole(stamps.outcome)}.{decision} The greenskeeper is taking notes…"
  }

  last = hole.strokes.last() else {
    usual = on_the_tee(hole.design.plan)
    if just_ended is some(ended) and match_result(ended) is some(told) { return "{told} {usual}" }
    return usual
  }

  next = if last.number + 1 == most_strokes { "Last stroke." } else { "Stroke {last.number + 1}." }
  match last.ending {
    :water => "Splash. The ball goes back to where it was. {next}"
    :sand => "In the sand, so hit it harder. {next}"
    else => next
  }
}

table on_the_tee(plan: Plan) -> Str {
  :opening     => "Drag back from anywhere on the green, and let go."
  :plain(_)    => "No tricks on this one."
  :tailored(_) => "Hit that miss again for a hole in one."
}
