// The running score.
import ./game
import ./words

pub view Scoreboard() {
  live over_par = game.holes.filter(hole => hole.is_finished()).sum(hole => hole.over_par())

  <dl class="scoreboard">
    <div><dt>"Hole"</dt><dd>"{game.current.number}" <small>" of ∞"</small></dd></div>
    <div>
      <dt>"Strokes"</dt>
      <dd>"{game.current.score()}" <small>" par {game.current.design.par()}"</small></dd>
    </div>
    <div><dt>"Round"</dt><dd>{words.to_par(@over_par)}</dd></div>
  </dl>
}
