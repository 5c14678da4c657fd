// How to play.
import widgets/shortcuts
import ./hole { most_strokes }
import ./keys

pub view Help() {
  <p>
    "Drag back from anywhere on the green, and let go. The further you pull, the harder you hit. A ball that's going too fast skips over the cup."
  </p>
  <p>
    "After each hole, the greenskeeper builds the next. It blocks your favorite habit, and one of your misses is a hole in one there, if you can hit it again. Watch the gold ball to see which."
  </p>
  <p>
    "Sand slows the ball, belts carry it, and water sends it back to where it was. After {most_strokes} strokes you pick up, and score {most_strokes + 1}."
  </p>
  <h3>"The contest"</h3>
  <p>
    "When a hole blocks a habit, the scoreboard names the habit to avoid. You're caught at the first stroke that doesn't drop, and either shows that habit or ends in water. Hole out uncaught, and you've broken the habit, whatever your score."
  </p>
  <p>
    "He makes an allowance for sand. A stroke from sand never counts as hitting too hard or leaving it short, so hit it as hard as you like. It can still show the other habits, and water still catches you."
  </p>
  <p>
    "A hole is the greenskeeper's if you're caught or pick up. Otherwise it's yours at par or better, and halved above par. A hole in one within 5° and 10 points of power of the hole's named miss redeems that miss. It's all stamped on the hole's sign, and on the scorecard."
  </p>
  <p>
    "Breaking a habit forgives all its marks, up to the end of that hole. The notebook strikes them through, and he never counts or cites them again. Those strokes still count for other habits, and can still be your chosen miss."
  </p>
  <p>
    "Every nine holes are a match. All nine are played, and whoever took more wins. If you're level, you win if you redeemed a miss in that match, and otherwise it's halved. Each result gets a board on the map, and the scorecard keeps your record."
  </p>
  <h3>"Keys"</h3>
  <p>"Line up with these, and then press Space or Enter to putt."</p>
  <shortcuts.Sheet commands={keys.commands}/>
}
