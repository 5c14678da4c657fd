// The page: the course, with the clubhouse beside it.
import ./controls { Controls }
import ./course { Course }
import ./game
import ./green { Textures }
import ./keys
import ./notebook { Notebook }
import ./replays
import ./scoreboard { Scoreboard }
import ./tools { Tools }
import ./words

view Page() {
  <main class="club light" on.keydown={keys.press(event)}>
    <header><h1>"The Round That Never Ends"</h1></header>
    <Course/>
    <p class="caption" role="status">
      if not game.is_rolling { {replays.commentary else words.situation(game.current)} }
    </p>
    <Scoreboard/>
    <Controls/>
    <aside><Notebook/></aside>
    <Tools/>
    <Textures/>
  </main>
}
