// The row of buttons in the clubhouse, and the dialogs that they open.
import icons { Icon }
import widgets/dialog
import widgets/toasts
import ./course
import ./game
import ./help { Help }
import ./notebook { Notebook }
import ./records { Records }
import ./sound

type Panel = records | notebook | help

table refusal(turn: Int, is_saved: Bool) -> Str {
  0 | _     => "The desk says that stopping is a matter for the committee."
  1 | _     => "The committee is out on the course. They teed off in 1974."
  2 | _     => "There's a form for that. It's kept just past the last hole."
  3 | _     => "The greenskeeper has already ordered the turf for the next one."
  _ | true  => "Nobody here knows how. Your round is saved, though, so you could slip away."
  _ | false => "Nobody here knows how. Your latest play isn't saved, though, so don't slip away yet."
}

pub view Tools() {
  var open: Panel? = none
  var times_asked = 0

  fn ask_to_stop() {
    toasts.show(refusal(@times_asked % 5, game.is_every_stroke_saved()))
    @times_asked += 1

    // The save may have been damaged since the last stroke, and the fifth reply has to know.
    game.check_save()
  }

  fn visit(hole: Int) {
    @open = none
    course.show_hole(hole)
  }

  <nav class="tools" aria-label="Clubhouse">
    <button on.click={@open = :records}>
      <Icon name={icons.clipboard_list}/><span>"Scorecard"</span>
    </button>
    <button class="phone-only" on.click={@open = :notebook}>
      <Icon name={icons.notebook_pen}/><span>"Notebook"</span>
    </button>
    <button on.click={@open = :help}>
      <Icon name={icons.circle_question_mark}/><span>"Help"</span>
    </button>
    <button on.click={sound.toggle()}>
      if sound.is_muted {
        <Icon name={icons.volume_x}/><span>"Unmute"</span>
      } else {
        <Icon name={icons.volume_2}/><span>"Mute"</span>
      }
    </button>
    <button on.click={ask_to_stop()}>
      <Icon name={icons.door_open}/><span>"Ask to stop"</span>
    </button>
  </nav>
  match @open {
    some(:records) => <Paper title="The round so far" on.close={@open = none}>
      <Records on.visit={visit(value)}/>
    </Paper>
    some(:notebook) => <Paper title="Your habits" on.close={@open = none}><Notebook/></Paper>
    some(:help) => <Paper title="How to play" on.close={@open = none}><Help/></Paper>
    none => {}
  }
  <toasts.ToastList/>
}

view Paper(title: Str, children: view(), on.close) {
  <dialog.Dialog class="paper" aria-label={title} on.close={on.close()}>
    <header>
      <h2>{title}</h2>
      <button class="ghost icon" aria-label="Close" on.click={on.close()}>
        <Icon name={icons.x}/>
      </button>
    </header>
    children()
  </dialog.Dialog>
}
