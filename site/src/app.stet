// The page: the course, with the clubhouse beside it.
import ./cards
import ./controls { Controls }
import ./course { Course }
import ./game
import ./green { Textures }
import ./keys
import ./matches
import ./notebook { Notebook }
import ./pocket
import ./replays
import ./round { Round }
import ./scoreboard { Scoreboard }
import ./sound
import ./tools { Tools }
import ./words

// No handler, action or task can start another round, or save one except by way of `cards.update`,
// which reads the saved round for itself, under the lock, and won't undo any of its play.
claim never uses Storage.set except [cards.write, cards.with_lock, pocket.put, sound.toggle]
claim never uses cards.write except [cards.read_and_write]
claim never uses cards.read_and_write except [cards.update]
claim never uses Round.new
claim never uses Round.from_holes except [cards.read]

// An earlier version's save may be the only one, so nothing is ever written over it.
claim before pocket.put(key, text) { key != pocket.old_key or text is none }

live caption: Text = if game.is_rolling {
  ""
} else if game.is_save_garbled {
  "Your saved round couldn't be read, so this is a new one."
} else {
  replays.commentary else words.situation(
    game.current,
    game.current_match,
    just_ended: matches.just_ended(game.holes),
  )
}

view Page() {
  <main class="club light" on.keydown={keys.press(event)}>
    <header><h1>"The Round That Never Ends"</h1></header>
    if game.is_loading {
      <Waiting/>
    } else {
      <Course/>
      <p class="caption" role="status">{@caption}</p>
      <Scoreboard/>
      <Controls/>
      <aside><Notebook/></aside>
      <Tools/>
      <Textures/>
    }
    if game.has_save_failed { <SaveWarning/> }
  </main>
}

view Waiting() {
  var has_waited = false

  task count_down {
    await sleep(15s)
    @has_waited = true
  }

  <div class="loading">
    <p role="status">
      if game.is_save_out_of_reach {
        "Your saved round can't be reached just now. Trying again…"
      } else {
        "Looking for your round…"
      }
    </p>
    if @has_waited {
      <button on.click={game.start_over()}>"Start a new round"</button>
      <small>"If your saved round still can't be read, this gives it up."</small>
    }
  </div>
}

view SaveWarning() {
  var is_dismissed = false

  if not @is_dismissed {
    <p class="unsaved" role="alert">
      <span>"Your changes couldn't be saved on this device."</span>
      <button class="link" on.click={@is_dismissed = true}>"Dismiss"</button>
    </p>
  }
}
