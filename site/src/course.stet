// The map of the whole course. The newest hole is at the top, so the round walks up the page.
import icons { Icon }
import page
import ./game
import ./plot { Board, Plot }

const walk_milliseconds = 1000.0

var is_looking_back = false

pub view Course() {
  var shown_holes = game.holes.size

  task follow_the_round {
    restart on game.holes.size

    if game.holes.size > @shown_holes { walk_up() }
    @shown_holes = game.holes.size
  }

  task watch_the_ball {
    run while game.is_rolling

    return_to_ball()
  }

  <div
    class="course"
    id="course"
    tabindex="0"
    role="region"
    aria-label="The course"
    on.scroll={@is_looking_back = event.top > 300}
  >
    for hole in game.holes.reversed() key hole.number row_height 800 {
      <Plot hole={hole}/>
      if hole.number > 1 { <Board hole={hole.number - 1}/> }
    }
  </div>
  if @is_looking_back and not walk_up.running {
    <button class="return" on.click={return_to_ball()}>
      <Icon name={icons.arrow_up}/>
      "Back to hole {game.current.number}"
    </button>
  }
}

pub fn show_hole(number: Int) {
  walk_up.stop()
  Window.scroll_to_row("course", "{number}", 0.0)
}

fn return_to_ball() {
  walk_up.stop()
  Window.scroll("course", 0, 0)
  @is_looking_back = false
}

// Starts from the hole that has just been played, and glides up to the new one.
action walk_up() {
  restart if running

  Window.scroll("course", 0, 0)
  await next_draw()
  if Window.matches_media("(prefers-reduced-motion: reduce)") { return }

  plot = page.rect("#hole-{game.current.number}") else return
  distance = plot.height + (page.rect("#board-{game.current.number - 1}")?.height else 0.0)
  Window.scroll("course", 0, distance.to_int_clamped())
  start = await Window.next_frame()
  var progress = 0.0
  while progress < 1.0 {
    progress = min((await Window.next_frame() - start) / walk_milliseconds, 1.0)
    eased = progress * progress * (3.0 - 2.0 * progress)
    Window.scroll("course", 0, (distance * (1.0 - eased)).to_int_clamped())
  }

  @is_looking_back = false
}
