// The picture of a layout. Its colors are in green.css.
import ./drawing { closed_path, line, move_to }
import ./layout { Kind, Layout, Piece }
import ./physics { cup_radius }

// Patterns that every hole uses. They're drawn once for the page.
pub view Textures() {
  <svg class="textures" aria-hidden="true">
    <pattern
      id="stripes"
      width="76"
      height="76"
      patternUnits="userSpaceOnUse"
      patternTransform="rotate(-24)"
    >
      <rect width="76" height="38" fill="#fff" opacity="0.055"/>
    </pattern>
    <pattern id="waves" width="46" height="34" patternUnits="userSpaceOnUse">
      <path class="wave" d="M3 9q4-4 8 0t8 0M26 26q4-4 8 0t8 0"/>
    </pattern>
    <pattern id="grains" width="22" height="19" patternUnits="userSpaceOnUse">
      <path class="grain" d="M3 4h0M14 2h0M9 11h0M19 13h0M4 16h0"/>
    </pattern>
  </svg>
}

pub view Green(layout: Layout, number: Int, is_new: Bool) {
  live outline = closed_path(layout.outline)

  <g class="green" class.new={is_new}>
    <clipPath id="green-{number}"><path d={@outline}/></clipPath>
    <path class="rail-shadow" d={@outline}/>
    <path class="rail-edge" d={@outline} pathLength="1"/>
    <path class="rail" d={@outline} pathLength="1"/>
    <g class="turf" clip-path="url(#green-{number})">
      <path class="felt" d={@outline}/>
      <path fill="url(#stripes)" d={@outline}/>
      <Ground pieces={layout.pieces.filter(it => it.kind == :sand)} kind={:sand}/>
      <Ground pieces={layout.pieces.filter(it => it.kind == :water)} kind={:water}/>
      <path class="rail-shade" d={@outline}/>
    </g>
    <g class="fittings">
      <circle class="tee" cx={layout.tee.x} cy={layout.tee.y} r="15"/>
      <g class="cup" transform={move_to(layout.cup.vector())}>
        <circle class="fringe" r="30"/>
        <circle class="rim" r={cup_radius + 1.0}/>
        <circle class="depth" cy="1.5" r={cup_radius - 2.0}/>
      </g>
      for i, piece in layout.pieces key i {
        match piece.kind {
          :belt => <Belt piece={piece}/>
          :plank => <Plank piece={piece}/>
          :bumper => <Bumper piece={piece}/>
          :windmill => <Windmill piece={piece}/>
          :sand | :water => {}
        }
      }
    </g>
  </g>
}

// Each layer is drawn for all the pieces before the next, so that those that touch run together.
view Ground(pieces: List<Piece>, kind: Kind) {
  <g class="ground {kind.name}">
    for i, piece in pieces key i {
      <path class="shore" d={line(piece.from, piece.to)} stroke-width={piece.radius * 2 + 4}/>
    }
    for i, piece in pieces key i {
      <path class="body" d={line(piece.from, piece.to)} stroke-width={piece.radius * 2 - 4}/>
      <path class="texture" d={line(piece.from, piece.to)} stroke-width={piece.radius * 2 - 10}/>
    }
  </g>
}

view Belt(piece: Piece) {
  live along = piece.spine().to - piece.spine().from

  <g class="belt">
    <path class="frame" d={line(piece.from, piece.to)} stroke-width={piece.radius * 2}/>
    <path class="rubber" d={line(piece.from, piece.to)} stroke-width={piece.radius * 2 - 6}/>
    <g transform="{move_to(piece.from.vector())} rotate({@along.bearing()})">
      for i in 0..4 {
        <path class="chevron" d="M-8 {4 - i * 17}l8-7l8 7" style.animation-delay="{i * 150}ms"/>
      }
    </g>
  </g>
}

view Plank(piece: Piece) {
  <g class="plank" stroke-width={piece.radius * 2}>
    <path class="cast" d={line(piece.from, piece.to)}/>
    <path class="wood" d={line(piece.from, piece.to)}/>
    <path class="paint" d={line(piece.from, piece.to)} stroke-width={piece.radius * 2 - 4}/>
  </g>
}

view Bumper(piece: Piece) {
  <g class="bumper" transform={move_to(piece.from.vector())}>
    <circle class="shadow" cx="3" cy="4" r={piece.radius}/>
    <circle class="red" r={piece.radius}/>
    <circle class="white" r={piece.radius - 5}/>
    <circle class="red" r={piece.radius - 10}/>
  </g>
}

// Only the tower is solid. The sails turn overhead.
view Windmill(piece: Piece) {
  <g class="windmill" transform={move_to(piece.from.vector())}>
    <circle class="shadow" cx="5" cy="7" r={piece.radius + 1}/>
    <circle class="white" r={piece.radius}/>
    <circle class="red" r={piece.radius - 6}/>
    <circle class="tiles" r={piece.radius - 13}/>
    <g class="sails">
      for turn in 0..4 {
        <path transform="rotate({turn * 90})" d="M0 0V-48h12v34H0M0-37h12M0-26h12"/>
      }
    </g>
    <circle class="hub" r="4.5"/>
  </g>
}

pub view Flag(layout: Layout, number: Int) {
  <g class="flag" transform={move_to(layout.cup.vector())}>
    <path class="pole-shadow" d="M0 0l30-20"/>
    <path class="pole" d="M0 0V-56"/>
    <g class="cloth">
      <path d="M1-56h34l-7 11l7 11H1z"/>
      <text x="15" y="-40.5">"{number}"</text>
    </g>
  </g>
}
