// Turns geometry into the text of SVG attributes.
import ./geometry { Point, Vector }
import ./physics { Roll }

pub fn closed_path(corners: [Point]) -> Text {
  "M{corners.map(corner => "{corner.x} {corner.y}").join("L")}Z"
}

pub fn line(from: Point, to: Point) -> Text { "M{from.x} {from.y}L{to.x} {to.y}" }

pub fn move_to(place: Vector) -> Text { "translate({place.x.to_fixed(1)} {place.y.to_fixed(1)})" }

// The path of a roll, as far as one of its steps. A ball only curves gently between its knocks, so
// most steps can be left out.
pub fn trail(rolled: Roll, last_step: Int) -> Text {
  var corners = List<Text>()
  for step, place in rolled.path[..last_step + 1] {
    if step % 6 == 0 or step == last_step or rolled.knocks.has(step) {
      corners.push("{place.x.to_fixed(1)} {place.y.to_fixed(1)}")
    }
  }

  "M{corners.join("L")}"
}
