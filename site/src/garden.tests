import ./outlines { Shape }
import ./stock

expect [1, 3, 4, 7, 12, 13].map(season_of) == [:summer, :summer, :autumn, :winter, :spring, :summer]

test "no plant hides any of the green, or is cut off where two holes meet" {
  layout = Layout { ..stock.opening(), outline: each(Shape.all).outline() }
  garden = plants(layout, 5)
  expect garden.size > 50
  for plant in garden {
    expect plant.size < plant.place.y < F64(plot_height) - plant.size
    expect not layout.encloses(plant.place)
    expect layout.rails().all(rail => rail.line.distance_to(plant.place) > plant.size)
  }
}
