// Shows the player the same replays that a hole had to pass.
import ./design { replay }
import ./game
import ./hole { Hole }
import ./notes { Exhibit }
import ./physics { Roll }
import ./playback { play_back }
import ./words

pub data Replay { hole: Int, exhibit: Exhibit, rolled: Roll }

pub var showing: Replay? = none
pub var step = 0

pub live is_over = @showing is some(shown) and @step == shown.rolled.path.size - 1
pub live commentary = @showing.map(shown => describe(shown, @is_over))

fn describe(shown: Replay, has_stopped: Bool) -> Text {
  subject = if shown.exhibit.role == :miss { "Your miss" } else { "Your favorite shot" }
  outcome = if has_stopped { " {words.ending(shown.rolled.ending)}." } else { "" }
  "{subject} from {words.stroke_name(shown.exhibit.stroke)}…{outcome}"
}

pub action watch(hole: Hole, exhibits: List<Exhibit>, delay: Duration = 0s) {
  restart if running

  @showing = none
  await sleep(delay)
  for exhibit in exhibits {
    rolled = replay(hole.design.layout, exhibit.stroke)
    @step = 0
    @showing = Replay { hole: hole.number, exhibit, rolled }
    await sleep(500ms)
    await play_back(rolled, reached => @step = reached)
    await sleep(1500ms)
  }

  @showing = none
}

task present_each_new_hole {
  run while game.unveil.running

  watch(game.current, notes.paragraphs(game.current).filter_map(it => it.exhibit), delay: 2200ms)
}

task give_way_to_the_player {
  run while game.is_rolling

  watch.stop()
  @showing = none
}
