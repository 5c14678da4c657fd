// The running score, and the state of the contest.
import ./contest { caught_on }
import ./game
import ./words

pub view Scoreboard() {
  live over_par = game.holes.filter(hole => hole.is_finished()).sum(hole => hole.over_par())

  <dl class="scoreboard">
    <div><dt>"Hole"</dt><dd>"{game.current.number}" <small>" of ∞"</small></dd></div>
    <div>
      <dt>"Strokes"</dt>
      <dd>"{game.current.score()}" <small>" par {game.current.design.par()}"</small></dd>
    </div>
    <div><dt>"Round"</dt><dd>{words.to_par(@over_par)}</dd></div>
  </dl>
  <div class="contest">
    <p class="standing">
      <span>"Match {game.current_match.number} "</span> <b>{words.standing(game.current_match)}</b>
    </p>
    <p class="threat" aria-live="polite"><Threat/></p>
  </div>
}

view Threat() {
  if not game.current.is_finished() and game.current.design.blocked_habit() is some(habit) {
    if caught_on(game.current) is some(stroke) {
      <b class="caught">{words.caught(stroke)}</b>
    } else {
      <span>"Avoid "</span> <b>{habit.label}</b>
    }
  }
}
