// The shot that the player is lining up, by dragging or with the sliders and keys.
import browser
import ./game
import ./geometry { Vector }
import ./layout { plot_width }
import ./physics { Aim, Power, Shot }
import ./slingshot { Pull }

// `pressed_at` is in the window and not on the hole, since the map can scroll during a drag.
data Drag { pointer: Int, is_touch: Bool, pressed_at: Vector, pull: Pull }

const first_shot = Shot { aim: 0, power: 40 }

// A tap may slide 12 pixels, to the nearest pixel, however large the hole is drawn.
const tap_pixels = 12.5

var dialed = first_shot
var drag: Drag? = none

pub live pull = @drag?.pull
pub live shot = @pull?.shot() else @dialed

// While a pull is slack, letting go won't putt.
pub live is_armed = game.can_putt and (@pull is none or @pull?.shot() is not none)

pub fn set_aim(aim: Aim) { @dialed.aim = aim }

pub fn set_power(power: Power) { @dialed.power = power }

pub fn turn(degrees: Int) { set_aim((@dialed.aim + degrees + 179).floor_mod(360) - 179) }

pub fn add_power(points: Int) { set_power((@dialed.power + points).clamp(1, 100)) }

pub fn putt() {
  @dialed = @shot
  @drag = none
  if game.can_putt { game.putt(@dialed) }
}

pub fn press(event: PointerEvent) {
  // The same pointer starts over, since its release may have been lost to a context menu.
  is_another_pointer = @drag is some(held) and held.pointer != event.id
  if event.button != 0 or is_another_pointer or not game.can_putt { return }

  // The picture's only part that takes a pointer is the green, with its rails. The rest is lawn.
  if is_touch(event) and event.target_is_self { return }

  pressed_at = place_in_window(event)
  @drag = Drag {
    pointer: event.id,
    is_touch: is_touch(event),
    pressed_at,
    pull: pull_from(pressed_at, event),
  }
}

pub fn move(event: PointerEvent) {
  if edit @drag is some(held) and held.pointer == event.id {
    held.pull = pull_from(held.pressed_at, event)
  }
}

pub fn release(event: PointerEvent) {
  if @drag?.pointer != some(event.id) { return }
  if is_touch(event) { move(event) }
  if @is_armed { putt() } else { cancel() }
}

pub fn cancel() { @drag = none }

// A pen taps and scrolls as a finger does.
fn is_touch(event: PointerEvent) -> Bool { event.touch or event.pen }

fn place_in_window(event: PointerEvent) -> Vector {
  Vector { x: event.client_x, y: event.client_y }
}

// The event gives pixels on the screen, and the hole may be drawn at any size.
fn pull_from(pressed_at: Vector, event: PointerEvent) -> Pull {
  scale = F64(plot_width) / event.width
  to = Vector { x: event.x, y: event.y } * scale
  from = to - (place_in_window(event) - pressed_at) * scale
  if is_touch(event) { Pull { from, to, slack: tap_pixels * scale } } else { Pull { from, to } }
}

// This follows each finger's press, anywhere on the page. So it also ends a drag that has just
// begun while an earlier finger is still down.
task drop_on_second_finger {
  document.on_touchstart(event => {
    if event.touches.size > 1 and @drag?.is_touch == some(true) { cancel() }
  })

  await until false
}

// A button that's let go in another window is never reported.
task drop_on_blur {
  loop {
    await Window.wait_for(["blur"])
    cancel()
  }
}

// A pull belongs to the ball that it was started for, which another tab may have played.
task drop_when_ball_moves {
  restart on game.current

  cancel()
}

task start_afresh_on_each_tee {
  restart on game.current.number

  @dialed = first_shot
}
