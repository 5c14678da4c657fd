// Imaginary golfers, for tests that need a whole round.
import random { Rng }
import ./hole { Hole }
import ./physics { Shot }
import ./round { Round }

pub type Style = steady | lefty | righty | slugger | timid | wild

// Each goes for the cup with an unsteady hand, and has their own bias from far away. `pull` is
// added to a timid one's aim, who otherwise has a second habit of aiming at the flag.
pub fn Style.shot(self, hole: Hole, edit rng: Rng, pull: F64 = 0.0) -> Shot {
  to_cup = hole.design.layout.cup.vector() - hole.ball().vector()
  (aim, power) = (to_cup.bearing(), to_cup.length() / 10.0 + 6.0)
  (turn, strength) = match self {
    _ if power < 20.0 => (0.0, 1.0)
    :steady => (0.0, 1.0)
    :lefty => (-35.0, 1.3)
    :righty => (35.0, 1.3)
    :slugger => (0.0, 1.8)
    :timid => (pull, 0.5)
    :wild => (rng.normal() * 90.0, rng.float() * 2.0)
  }

  Shot {
    aim: (aim + turn + rng.normal() * 5.0).to_int_clamped(-180, 180),
    power: (power * strength + rng.normal() * 4.0).to_int_clamped(1, 100),
  }
}

// The round as it stands on the tee that follows so many holes.
pub fn Style.play(self, holes: Int, seed: Int = 1, pull: F64 = 0.0) -> Round {
  var round = Round(), rng = random.new(seed)
  for _ in 0..holes {
    while not round.current().is_finished() {
      _ = round.play(@shot(round.current(), edit rng, pull: pull))
    }

    round.walk_on()
  }

  round
}
