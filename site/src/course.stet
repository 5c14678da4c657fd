// The map of the whole course.
import ./aiming
import ./ball { Arrow, Ball, Band }
import ./game
import ./green { Flag, Green }
import ./hole { Hole }
import ./layout { plot_height, plot_width }

pub view Course() {
  <div class="course" id="course">
    <Plot hole={game.current}/>
  </div>
}

view Plot(hole: Hole) {
  <section class="plot" id="hole-{hole.number}">
    <svg
      class="links"
      viewBox="0 0 {plot_width} {plot_height}"
      role="img"
      aria-label="Hole {hole.number}"
      on.pointerdown={aiming.press(event)}
      on.pointermove={aiming.move(event)}
      on.pointerup={aiming.release(event)}
      on.pointercancel={aiming.cancel()}
    >
      <Green layout={hole.design.layout} number={hole.number}/>
      <Flag layout={hole.design.layout} number={hole.number}/>
      if aiming.pull is some(pull) { <Band pull={pull}/> }
      if aiming.is_armed { <Arrow place={game.ball} shot={aiming.shot}/> }
      if not hole.is_finished() { <Ball place={game.ball} sinking={game.sinking}/> }
    </svg>
  </section>
}
