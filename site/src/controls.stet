// The sliders and the button, for a shot that has to be exact.
import ./aiming
import ./game
import ./words

type Slider = aim | power

pub view Controls() {
  <section class="controls dark" aria-label="Your shot">
    <label>
      <span>"Aim " <b id="aim">{words.aim(aiming.shot.aim)}</b></span>
      <input
        type="range"
        aria-label="Aim"
        aria-valuetext={words.aim(aiming.shot.aim)}
        min="-180"
        max="180"
        value={aiming.shot.aim}
        on.input={aiming.set_aim(value)}
        on.keydown={press_on(:aim, event)}
      />
    </label>
    <label>
      <span>"Power " <b id="power">"{aiming.shot.power}%"</b></span>
      <input
        type="range"
        aria-label="Power"
        min="1"
        max="100"
        value={aiming.shot.power}
        on.input={aiming.set_power(value)}
        on.keydown={press_on(:power, event)}
      />
    </label>
    // It's never really disabled, since that would lose the keyboard's focus after each stroke.
    <button id="putt" aria-disabled={not game.can_putt} on.click={aiming.putt()}>"Putt"</button>
  </section>
}

// A slider keeps the arrow keys for itself.
fn press_on(slider: Slider, event: KeyEvent) {
  if event.key is "Enter" | " " and not event.repeat { aiming.putt() }
  if not event.key.starts_with("Arrow") { return }

  event.stop_propagation()
  if not event.shift or event.ctrl or event.alt or event.meta { return }

  // The browser would move it by 1, even with Shift.
  event.prevent_default()
  step = if event.key is "ArrowRight" | "ArrowUp" { 10 } else { -10 }
  match slider {
    :aim => aiming.set_aim((aiming.shot.aim + step).clamp(-180, 180))
    :power => aiming.add_power(step)
  }
}
