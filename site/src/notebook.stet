// The greenskeeper's notebook, in which the player can watch the case against them build up.
import ./game
import ./habits { Habit, memory }
import ./stroke { Stroke }
import ./words

pub view Notebook() {
  live studied: List<Stroke> = habits.recent(game.log)
  live favorite = habits.favorite(@studied, game.pardons)

  <section class="notebook">
    <h2>"The greenskeeper's notebook"</h2>
    <p class="hint">"A mark for each habit, in your last {memory} strokes"</p>
    <ul>
      for habit in Habit.all {
        <Tally habit={habit} studied={@studied} is_favorite={@favorite == some(habit)}/>
      }
    </ul>
    <p class="verdict">
      if @favorite is some(habit) {
        "To block next: " <strong>{habit.label}</strong>
      } else {
        "No habit so far. Once is an accident."
      }
    </p>
    if not game.current.strokes.is_empty() {
      <ol aria-label="Your strokes on this hole">
        for stroke in game.current.strokes key stroke.number {
          <li>
            <span>"{stroke.number}. {words.shot(stroke.shot)}"</span> <span>
              {words.ending(stroke.ending)}
            </span>
          </li>
        }
      </ol>
    }
  </section>
}

// There's a box for each stroke that's remembered, with the latest on the right.
view Tally(habit: Habit, studied: List<Stroke>, is_favorite: Bool) {
  fn is_struck(stroke: Stroke) -> Bool {
    habit.shows_in(stroke) and habit.is_forgiven_in(stroke, game.pardons)
  }

  <li class="tally {habit.name}" class.favorite={is_favorite}>
    <span class="name">{habit.label}</span>
    <span class="boxes" aria-hidden="true">
      for i in 0..memory {
        <i
          class.played={i < studied.size}
          class.marked={studied.get(i) is some(stroke) and habit.has_mark_on(stroke, game.pardons)}
          class.struck={studied.get(i) is some(stroke) and is_struck(stroke)}
        ></i>
      }
    </span>
    <b>"{habit.count_in(studied, game.pardons)}"</b>
  </li>
}
