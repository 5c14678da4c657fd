// The picture of the garden round a hole. The season's colors are in plot.css.
import ./drawing { move_to }
import ./garden { Species }
import ./layout { Layout }

pub view Scenery(layout: Layout, number: Int) {
  live footpath = garden.footpath(layout)
  live plants = garden.plants(layout, number)

  <g class="scenery">
    <path class="verge" d={@footpath}/>
    <path class="gravel" d={@footpath}/>
    for i, plant in @plants key i {
      <g class="shade-{plant.shade}" transform="{move_to(plant.place)} scale({plant.size / 10.0})">
        <Specimen species={plant.species}/>
      </g>
    }
  </g>
}

const crown = "M0-8.4a4 4 0 0 1 6.6 3.2a4 4 0 0 1 1.6 7.1a4 4 0 0 1-4.6 5.7a4 4 0 0 1-7.2 0a4 4 0 0 1-4.6-5.7a4 4 0 0 1 1.6-7.1a4 4 0 0 1 6.6-3.2"

// Each is drawn with a radius of 10.
view Specimen(species: Species) {
  match species {
    :tree | :bush => {
      <path class="shadow" d={crown} transform="translate(1.4 2)"/>
      <path class="leaves" d={crown}/>
      <path class="sunlit" d={crown} transform="translate(-1 -1.3) rotate(25) scale(0.68)"/>
      <path class="sunlit" d={crown} transform="translate(-1.8 -2.3) scale(0.34)"/>
    }
    :stone => {
      <path class="shadow" d="M-7 6l2-8l8-3l8 5l-1 8z"/>
      <path class="stone" d="M-9 3l2-8l8-3l8 5l-1 8z"/>
    }
    :flowers => {
      <path class="petals" d="M-6 3h0M6 5h0M1-6h0"/>
      <path class="pollen" d="M-6 3h0M6 5h0M1-6h0"/>
    }
    :tuft => <path class="tuft" d="M-3 4l-3-6M0 4V-4M3 4l3-6"/>
  }
}
