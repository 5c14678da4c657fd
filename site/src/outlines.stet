// The shapes that a green can have.
import ./geometry { Point }
import ./layout { plot_width }

pub type Shape = lane | dogleg | zigzag | hourglass | kite | funnel | bulb | crescent

pub const near_end = 690
pub const far_end = 70
const corner = 34

// Where the left and right rails are, at one distance up the hole.
data Station { y: Int, left: Int, right: Int }

fn across(y: Int, left: Int, right: Int) -> Station { Station { y, left, right } }

// These run from the tee's end to the far end, and leave room there for a cut corner.
fn Shape.stations(self) -> List<Station> {
  match self {
    :lane => [across(656, 90, 390), across(104, 90, 390)]
    :dogleg => [
      across(656, 50, 270), across(380, 50, 270), across(300, 50, 430), across(104, 50, 430),
    ]
    :zigzag => [
      across(656, 190, 430), across(480, 190, 430), across(300, 50, 290), across(104, 50, 290),
    ]
    :hourglass => [
      across(656, 60, 420),
      across(540, 60, 420),
      across(380, 140, 340),
      across(220, 60, 420),
      across(104, 60, 420),
    ]
    :kite => [
      across(656, 140, 340), across(440, 40, 440), across(320, 40, 440), across(104, 130, 350),
    ]
    :funnel => [
      across(656, 40, 440), across(500, 40, 440), across(280, 125, 355), across(104, 125, 355),
    ]
    :bulb => [
      across(656, 140, 340), across(470, 140, 340), across(350, 40, 440), across(104, 40, 440),
    ]
    :crescent => [
      across(656, 180, 430), across(470, 50, 310), across(290, 50, 310), across(104, 180, 430),
    ]
  }
}

// The corners of a green, clockwise. `shift` moves its bends down the page.
pub fn Shape.outline(self, is_mirrored: Bool = false, shift: Int = 0) -> List<Point> {
  var stations = @stations()
  for i in 1..stations.size - 1 { stations[i].y += shift }
  if is_mirrored {
    stations = stations.map(it => across(it.y, plot_width - it.right, plot_width - it.left))
  }

  (near, far) = (stations[0], stations[stations.size - 1])
  stations.insert(0, across(near_end, near.left + corner, near.right - corner))
  stations.push(across(far_end, far.left + corner, far.right - corner))

  stations.map(it => Point { x: it.left, y: it.y })
    + stations.reversed().map(it => Point { x: it.right, y: it.y })
}
