// The saved round, and the ball that's rolling in it.
import ./contest { pardons_after }
import ./geometry { Vector }
import ./layout { Layout }
import ./matches
import ./physics { Ending, Shot, most_steps, roll, steps_per_second }
import ./playback { play_back }
import ./round { log_of }
import ./saving { saved_round }
import ./sound
import ./stroke { Stroke }

const sinking_time = 600ms
const longest_putt = 1s * most_steps / steps_per_second + sinking_time

live saved = saved_round(on.outside_change: look_on())

// This is set while another tab has made the latest move.
var is_onlooker = false

// A stroke is saved as it's struck, so a reload can't take it back. Until its ball has stopped,
// it's kept here and left out of what's shown.
var rolling: Stroke? = none
var rolling_place = Vector {}

// This is set for a moment while the ball disappears into the cup or the water.
pub var sinking: Ending? = none

pub live holes = @saved.value.holes_before(@rolling)
pub live current = @holes[@holes.size - 1]
pub live current_match = matches.through(@holes, @holes.size)
pub live log = log_of(@holes)
pub live pardons = pardons_after(@holes)
pub live ball = if @rolling is none { @current.ball().vector() } else { @rolling_place }
pub live is_rolling = @rolling is not none
pub live is_loading = @saved.is_loading
pub live is_save_out_of_reach = @saved.is_out_of_reach
pub live has_save_failed = @saved.has_failed
pub live is_save_garbled = @saved.is_garbled
pub live can_putt = not @is_rolling and not @current.is_finished()

pub fn layout_of(hole: Int) -> Layout? { @holes.get(hole - 1)?.design.layout }

pub fn is_every_stroke_saved() -> Bool { @saved.has_every_stroke() }

pub fn check_save() { @saved.sync() }

pub fn start_over() { @saved.start_over() }

pub action putt(shot: Shot) {
  skip if running

  stroke = @saved.make(:putt(shot)) else return
  rolled = roll(@saved.value.holes[stroke.hole - 1].design.layout, stroke.from, shot)
  @is_onlooker = false
  @rolling = stroke
  @rolling_place = stroke.from.vector()
  sound.strike()
  await play_back(rolled, step => @rolling_place = rolled.path[step])

  if rolled.ending is :holed | :water {
    @sinking = rolled.ending
    if rolled.ending == :holed { @rolling_place = @current.design.layout.cup.vector() }
    await sleep(sinking_time)
  }

  (@rolling, @sinking) = (none, none)
}

// Another tab has played on, so what's rolling here is out of date.
fn look_on() {
  @is_onlooker = true
  putt.stop()
  (@rolling, @sinking) = (none, none)
}

task walk_on {
  run while not @is_loading and @current.is_finished()

  await sleep(1800ms)

  // The tab that hit the ball may still be showing it, and should be the one to unveil the next
  // hole. This one only steps in if that tab has been closed or hidden.
  if @is_onlooker { await sleep(longest_putt) }
  unveil()
  _ = @saved.make(:walk_on)
}

// This runs for as long as a new hole takes to appear.
pub action unveil() {
  restart if running

  await sleep(2200ms)
}
