// Turns geometry into the text of SVG attributes.
import ./geometry { Point, Vector }

pub fn closed_path(corners: [Point]) -> Text {
  "M{corners.map(corner => "{corner.x} {corner.y}").join("L")}Z"
}

pub fn line(from: Point, to: Point) -> Text { "M{from.x} {from.y}L{to.x} {to.y}" }

pub fn move_to(place: Vector) -> Text { "translate({place.x.to_fixed(1)} {place.y.to_fixed(1)})" }
