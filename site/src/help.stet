// How to play.
import widgets/shortcuts
import ./hole { most_strokes }
import ./keys

pub view Help() {
  <p>
    "Drag back from anywhere on the green, and let go. The further you pull, the harder you hit. A ball that's going too fast skips over the cup."
  </p>
  <p>
    "After each hole, the greenskeeper builds the next. It blocks your favorite habit, and one of your misses is a hole in one there, if you can hit it again. Watch the gold ball to see which."
  </p>
  <p>
    "Sand slows the ball, belts carry it, and water sends it back to where it was. After {most_strokes} strokes you pick up, and score {most_strokes + 1}."
  </p>
  <h3>"Keys"</h3>
  <p>"Line up with these, and then press Space or Enter to putt."</p>
  <shortcuts.Sheet commands={keys.commands}/>
}
