// The player's ball, and the arrow that shows where it's aimed.
import ./drawing { move_to }
import ./geometry { Vector }
import ./physics { Ending, Shot, ball_radius }
import ./slingshot { Pull, slack }

pub view Ball(place: Vector, sinking: Ending?) {
  <g class="ball yours" class.sinking={sinking is not none} transform={move_to(place)}>
    if sinking is some(ending) {
      <circle class="ripple {ending.name}" r="34"/>
    }
    <g class="body">
      <circle class="shadow" cx="2" cy="2.5" r={ball_radius}/>
      <circle class="skin" r={ball_radius}/>
    </g>
  </g>
}

pub view Arrow(place: Vector, shot: Shot) {
  live length = 20 + shot.power * 3 / 2

  <g
    class="arrow"
    transform="{move_to(place)} rotate({shot.aim})"
    stroke="hsl({56 - shot.power / 2} 100% {94 - shot.power / 3}%)"
  >
    <path class="shaft" d="M0-15V-{@length}"/>
    <path d="M-7-{@length - 4}l7-9l7 9"/>
  </g>
}

// The elastic between where the pointer was pressed and where it is.
pub view Band(pull: Pull) {
  <g class="band">
    <circle cx={pull.from.x} cy={pull.from.y} r={slack}/>
    <line x1={pull.from.x} y1={pull.from.y} x2={pull.to.x} y2={pull.to.y}/>
    <circle class="grip" cx={pull.to.x} cy={pull.to.y} r="5"/>
  </g>
}
