// One hole on the map, with the strokes that have been played on it.
import ./aiming
import ./ball { Arrow, Ball, Band, Ghost }
import ./drawing { closed_path, move_to, trail }
import ./game
import ./garden { season_of }
import ./green { Flag, Green }
import ./hole { Hole }
import ./layout { Layout, plot_height, plot_width }
import ./matches
import ./physics { roll }
import ./replays
import ./scenery { Scenery }
import ./sign { Sign }
import ./stroke { Stroke }
import ./words

pub view Plot(hole: Hole) {
  live layout = hole.design.layout
  live is_current = hole.number == game.current.number
  live is_open = @is_current and not hole.is_finished()

  <section
    class="plot {season_of(hole.number).name} after-{season_of(max(hole.number - 1, 1)).name}"
    id="hole-{hole.number}"
  >
    <div class="links" class.open={@is_open}>
      <svg
        viewBox="0 0 {plot_width} {plot_height}"
        role="img"
        aria-label="Hole {hole.number}"
        on.pointerdown={if @is_open { aiming.press(event) }}
        on.pointermove={aiming.move(event)}
        on.pointerup={aiming.release(event)}
        on.pointercancel={aiming.cancel()}
      >
        <Scenery layout={@layout} number={hole.number}/>
        <Green layout={@layout} number={hole.number} is_new={@is_open and game.unveil.running}/>
        for stroke in hole.strokes key stroke.number { <Trail layout={@layout} stroke={stroke}/> }
        <Replay number={hole.number}/>
        <Flag layout={@layout} number={hole.number}/>
        if @is_open {
          <Player/>
          // A finger on the green or its rails mustn't scroll, and `touch-action` is ignored here.
          <path
            class="putting-area"
            d={closed_path(@layout.outline)}
            on.touchstart={event.prevent_default()}
          />
        }
      </svg>
      if hole.is_finished() { <Medal hole={hole} is_new={@is_current}/> }
    </div>
    <Sign hole={hole}/>
  </section>
}

// A match's result stands on the path after its ninth hole, and is drawn with the tenth.
pub view Board(hole: Int) {
  live score = matches.through(game.holes, hole)

  if words.match_result(@score) is some(result) {
    <section class="interval {season_of(hole).name}" id="board-{hole}">
      <div class="links">
        <article class="board" class.won={@score.outcome() == some(:won)}>
          <h2>{result}</h2>
          <p>"Holes: {words.record(@score.won, @score.lost, @score.halved)}"</p>
        </article>
      </div>
    </section>
  }
}

view Player() {
  if aiming.pull is some(pull) { <Band pull={pull}/> }
  if aiming.is_armed { <Arrow place={game.ball} shot={aiming.shot}/> }
  <Ball place={game.ball} sinking={game.sinking}/>
}

view Replay(number: Int) {
  if replays.showing is some(shown) and shown.hole == number {
    <Ghost rolled={shown.rolled} step={replays.step} role={shown.exhibit.role}/>
  }
}

// The chalk line of a stroke, with its number where it missed.
view Trail(layout: Layout, stroke: Stroke) {
  live rolled = roll(layout, stroke.from, stroke.shot)

  <g class="trail">
    <path d={trail(@rolled, @rolled.path.size - 1)}/>
    if stroke.is_miss() {
      <g transform={move_to(@rolled.end)}>
        <circle r="6.5"/>
        <text y="3.2">"{stroke.number}"</text>
      </g>
    }
  </g>
}

view Medal(hole: Hole, is_new: Bool) {
  <p class="medal" class.new={is_new} class.under={hole.over_par() < 0}>
    <b>"{hole.score()}"</b>
    " {words.verdict(hole)}"
  </p>
}
