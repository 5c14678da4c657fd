// The player's ball, what shows where it's aimed, and the ghost ball of a replay.
import ./drawing { move_to, trail }
import ./geometry { Vector }
import ./notes { Role }
import ./physics { Ending, Roll, Shot, ball_radius }
import ./slingshot { Pull }

pub view Ball(place: Vector, sinking: Ending?) {
  <g class="ball yours" class.sinking={sinking is not none} transform={move_to(place)}>
    if sinking is some(ending) {
      <circle class="ripple {ending.name}" r="34"/>
    }
    <g class="body">
      <circle class="shadow" cx="2" cy="2.5" r={ball_radius}/>
      <circle class="skin" r={ball_radius}/>
    </g>
  </g>
}

pub view Arrow(place: Vector, shot: Shot) {
  live length = 20 + shot.power * 3 / 2

  <g
    class="arrow"
    transform="{move_to(place)} rotate({shot.aim})"
    stroke="hsl({56 - shot.power / 2} 100% {94 - shot.power / 3}%)"
  >
    <path class="shaft" d="M0-15V-{@length}"/>
    <path d="M-7-{@length - 4}l7-9l7 9"/>
  </g>
}

// The elastic between where the pointer was pressed and where it is.
pub view Band(pull: Pull) {
  <g class="band">
    <circle cx={pull.from.x} cy={pull.from.y} r={pull.slack}/>
    <line x1={pull.from.x} y1={pull.from.y} x2={pull.to.x} y2={pull.to.y}/>
    <circle class="grip" cx={pull.to.x} cy={pull.to.y} r="5"/>
  </g>
}

pub view Ghost(rolled: Roll, step: Int, role: Role) {
  live is_sunk = step == rolled.path.size - 1 and rolled.ending is :holed | :water

  <g class="ghost-ball {role.name}" class.sinking={@is_sunk}>
    <path class="wake" d={trail(rolled, step)}/>
    <g class="head" transform={move_to(rolled.path[step])}>
      if @is_sunk { <circle class="ripple {rolled.ending.name}" r="34"/> }
      <circle class="body" r={ball_radius}/>
    </g>
  </g>
}
