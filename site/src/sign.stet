// The sign beside each hole, with the greenskeeper's note.
import icons { Icon }
import ./drawing { closed_path, line, trail }
import ./game
import ./hole { Hole }
import ./layout { Layout, plot_height, plot_width }
import ./notes { Exhibit }
import ./physics { roll }
import ./replays
import ./contest { stamps_of }
import ./words

pub view Sign(hole: Hole) {
  <article class="sign">
    <header>
      <p>"Hole {hole.number} · Par {hole.design.par()}"</p>
      <h2>{notes.title(hole)}</h2>
    </header>
    if stamps_of(hole) is some(stamps) {
      <ul class="stamps {stamps.outcome.name}" aria-label="Stamps">
        for label in words.stamp_labels(stamps) { <li>{label}</li> }
      </ul>
    }
    for i, paragraph in notes.paragraphs(hole) key i {
      if paragraph.exhibit is some(exhibit) {
        <div class="exhibit {exhibit.role.name}">
          if game.layout_of(exhibit.stroke.hole) is some(layout) {
            <Sketch layout={layout} exhibit={exhibit} number={hole.number}/>
          }
          <div>
            <p class="words">{paragraph.text}</p>
            <Watch hole={hole} exhibit={exhibit}/>
          </div>
        </div>
      } else {
        <p class="words">{paragraph.text}</p>
      }
    }
    <footer><Portrait/>"The Greenskeeper"</footer>
  </article>
}

view Watch(hole: Hole, exhibit: Exhibit) {
  fn watch() {
    Window.scroll_to("hole-{hole.number}")
    replays.watch(hole, [exhibit])
  }

  <button on.click={watch()}>
    <Icon name={icons.play}/>
    if exhibit.role == :miss { "Watch it drop" } else { "Watch it fail" }
  </button>
}

// The stroke as it was first played, on the hole where that was. `number` is the sign's hole.
view Sketch(layout: Layout, exhibit: Exhibit, number: Int) {
  live rolled = roll(layout, exhibit.stroke.from, exhibit.stroke.shot)

  <svg
    class="sketch"
    viewBox="20 50 {plot_width - 40} {plot_height - 100}"
    role="img"
    aria-label="A sketch of {words.stroke_name(exhibit.stroke)}"
  >
    <clipPath id="sketch-{number}-{Int(exhibit.role)}">
      <path d={closed_path(layout.outline)}/>
    </clipPath>
    <path class="outline" d={closed_path(layout.outline)}/>
    <g clip-path="url(#sketch-{number}-{Int(exhibit.role)})">
      for i, piece in layout.pieces key i {
        <path
          class="piece {piece.kind.name}"
          d={line(piece.from, piece.to)}
          stroke-width={piece.radius * 2}
        />
      }
    </g>
    <circle class="cup" cx={layout.cup.x} cy={layout.cup.y} r="17"/>
    <path class="route" d={trail(@rolled, @rolled.path.size - 1)}/>
    <circle class="rest" cx={@rolled.end.x} cy={@rolled.end.y} r="20"/>
  </svg>
}

view Portrait() {
  <svg class="portrait" viewBox="0 0 48 48" aria-hidden="true">
    <circle cx="24" cy="24" r="24" fill="#d9e8bd"/>
    <path d="M8 42q16-13 32 0a24 24 0 0 1-32 0" fill="#1f6b4a"/>
    <circle cx="24" cy="25" r="11.5" fill="#efbd94"/>
    <path d="M11 21q0-12 13-12t13 11l5 3q-16-4-31-1z" fill="#8a5a36"/>
    <path d="M17 25h4M27 25h4" stroke="#2c2a20" stroke-width="1.8" stroke-linecap="round"/>
    <path d="M24 29q-6-1-10 5q7 2 10-2q3 4 10 2q-4-6-10-5" fill="#fff"/>
  </svg>
}
