// Where the trees, flowers and footpath go round a hole. None of it affects the ball.
import random { Rng }
import ./geometry { Point, Vector }
import ./layout { Layout, plot_height, plot_width }

// The year turns every twelve holes, and the round goes on.
pub type Season = summer | autumn | winter | spring

pub fn season_of(hole: Int) -> Season { Season.all[((hole - 1) / 3).floor_mod(Season.all.size)] }

pub type Species = flowers | tuft | stone | bush | tree

// `shade` chooses among the season's three colors.
pub data Plant { species: Species, place: Vector, size: F64, shade: Int }

// A wide window shows this much on each side of the plot.
const verge = 900

// The same hole always gets the same garden.
pub fn plants(layout: Layout, hole: Int) -> List<Plant> {
  var rng = random.new(hole), planted = List<Plant>()
  for (species, tries) in [
    (Species.tree, 34),
    (:bush, 34),
    (:stone, 12),
    (:flowers, 50),
    (:tuft, 50),
  ] {
    for _ in 0..tries {
      plant = seedling(species, edit rng)
      if has_room(plant, layout, planted) { planted.push(plant) }
    }
  }

  planted.reversed()
}

fn seedling(species: Species, edit rng: Rng) -> Plant {
  size = match species {
    :tree => rng.between(42, 70)
    :bush => rng.between(16, 26)
    :stone | :flowers | :tuft => rng.between(9, 14)
  }

  // Small plants stay near the hole, where any window will show them.
  reach = if species == :tree { verge } else { verge / 2 }
  place = Point {
    x: rng.between(-reach, plot_width + reach),
    y: rng.between(size + 4, plot_height - size - 16),
  }

  Plant { species, place: place.vector(), size: F64(size), shade: rng.below(3) }
}

fn has_room(plant: Plant, layout: Layout, planted: [Plant]) -> Bool {
  is_on_path =
    (plant.place.x - F64(plot_width) / 2.0).abs() < 190.0 and not (100.0 < plant.place.y < 660.0)
  not is_on_path
    and not layout.encloses(plant.place)
    and layout.rails().all(rail => rail.line.distance_to(plant.place) > plant.size + 22.0)
    and planted.all(
      other => other.place.distance_to(plant.place) > (other.size + plant.size) * 0.85
    )
}

// The path comes in at the middle of the plot's bottom edge and leaves at the middle of its top, so
// any two holes join up. It runs on down past the plot, for when the sign is below the hole.
pub fn footpath(layout: Layout) -> Text {
  corners = layout.outline
  middle = plot_width / 2
  entrance = (corners[0].x + corners[corners.size - 1].x) / 2
  exit = (corners[corners.size / 2 - 1].x + corners[corners.size / 2].x) / 2
  "M{middle} 1500V{plot_height}C{middle} 720 {entrance} 735 {entrance} 690"
    + "M{middle} -20V0C{middle} 40 {exit} 25 {exit} 70"
}
