// The page: the course, with the clubhouse beside it.
import ./controls { Controls }
import ./course { Course }
import ./game
import ./green { Textures }
import ./keys
import ./notebook { Notebook }
import ./replays
import ./round { Round }
import ./scoreboard { Scoreboard }
import ./sound
import ./tools { Tools }
import ./words

// No handler, action or task can write the saved round except by making a move in it, or start
// another. So what round.stet claims of a round's methods holds of the page too.
claim never uses Storage.set except [game.save, sound.toggle]
claim never uses Round.new

live caption: Text = if game.is_rolling {
  ""
} else if game.is_save_unreadable {
  "Your saved round couldn't be read, so this is a new one."
} else {
  replays.commentary else words.situation(game.current)
}

view Page() {
  <main class="club light" on.keydown={keys.press(event)}>
    <header><h1>"The Round That Never Ends"</h1></header>
    <Course/>
    <p class="caption" role="status">{@caption}</p>
    <Scoreboard/>
    <Controls/>
    <aside><Notebook/></aside>
    <Tools/>
    <Textures/>
  </main>
}
