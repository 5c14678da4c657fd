// Turns a drag into a shot. The ball goes the opposite way to the pull.
import ./geometry { Vector }
import ./physics { Shot }

const full_stretch = 150.0

// `from` is where the pointer was pressed, and `to` is where it is now. A pull that's shorter than
// the slack is no shot at all, so a player can change their mind.
pub data Pull { from: Vector, to: Vector, slack: F64 = 10.0 }

pub fn Pull.shot(self) -> Shot? {
  stretch = @from.distance_to(@to) - @slack
  if stretch <= 0.0 { return none }

  Shot {
    aim: (@from - @to).bearing().round().to_int_clamped(-180, 180),
    power: (100.0 * stretch / full_stretch).round().to_int_clamped(1, 100),
  }
}
