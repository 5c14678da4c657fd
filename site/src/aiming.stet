// The shot that the player is lining up, by dragging or with the sliders and keys.
import ./game
import ./geometry { Vector }
import ./layout { plot_width }
import ./physics { Aim, Power, Shot }
import ./slingshot { Pull }

// `pressed_at` is in the window and not on the hole, since the map can scroll during a drag.
data Drag { pointer: Int, pressed_at: Vector, pull: Pull }

const first_shot = Shot { aim: 0, power: 40 }

var dialed = first_shot
var drag: Drag? = none

pub live pull = @drag?.pull
pub live shot = @pull?.shot() else @dialed

// While a pull is slack, letting go won't putt.
pub live is_armed = game.can_putt and (@pull is none or @pull?.shot() is not none)

pub fn set_aim(aim: Aim) { @dialed.aim = aim }

pub fn set_power(power: Power) { @dialed.power = power }

pub fn turn(degrees: Int) { set_aim((@dialed.aim + degrees + 179).floor_mod(360) - 179) }

pub fn add_power(points: Int) { set_power((@dialed.power + points).clamp(1, 100)) }

pub fn putt() {
  @dialed = @shot
  @drag = none
  if game.can_putt { game.putt(@dialed) }
}

pub fn press(event: PointerEvent) {
  // The same pointer starts over, since its release may have been lost to a context menu.
  is_second_finger = @drag is some(held) and held.pointer != event.id
  if event.button != 0 or is_second_finger or not game.can_putt { return }

  pressed_at = place_in_window(event)
  @drag = Drag { pointer: event.id, pressed_at, pull: pull_from(pressed_at, event) }
}

pub fn move(event: PointerEvent) {
  if edit @drag is some(held) and held.pointer == event.id {
    held.pull = pull_from(held.pressed_at, event)
  }
}

pub fn release(event: PointerEvent) {
  if @drag?.pointer != some(event.id) { return }
  if @is_armed { putt() } else { cancel() }
}

pub fn cancel() { @drag = none }

fn place_in_window(event: PointerEvent) -> Vector {
  Vector { x: event.client_x, y: event.client_y }
}

// The event gives pixels on the screen, and the hole may be drawn at any size.
fn pull_from(pressed_at: Vector, event: PointerEvent) -> Pull {
  scale = F64(plot_width) / event.width
  to = Vector { x: event.x, y: event.y } * scale
  Pull { from: to - (place_in_window(event) - pressed_at) * scale, to }
}

// A button that's let go in another window is never reported.
task drop_on_blur {
  loop {
    await Window.wait_for(["blur"])
    cancel()
  }
}

// A pull belongs to the ball that it was started for, which another tab may have played.
task drop_when_ball_moves {
  restart on game.current

  cancel()
}

task start_afresh_on_each_tee {
  restart on game.current.number

  @dialed = first_shot
}
