// The shot that the player is lining up.
import ./game
import ./physics { Aim, Power, Shot }

const resting_shot = Shot { aim: 0, power: 40 }

pub var shot = resting_shot

pub fn set_aim(aim: Aim) { @shot.aim = aim }

pub fn set_power(power: Power) { @shot.power = power }

pub fn putt() {
  if game.can_putt { game.putt(@shot) }
}
