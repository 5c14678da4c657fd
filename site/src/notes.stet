// What the greenskeeper writes on each hole's sign. A note is worked out from the hole's design,
// so it can only mention the habit and the strokes that the plan cites.
import ./design { Block, Excuse, replay }
import ./habits { Habit }
import ./hole { Hole }
import ./layout { Layout }
import ./physics { roll }
import ./remedies
import ./stroke { Stroke }
import ./words

pub fn title(hole: Hole) -> Text {
  names = match hole.design.plan {
    :opening => ["The Interview"]
    :plain(_) => ["Plain Sailing", "The Day Off", "Nothing Personal"]
    :tailored(brief) => match brief.block {
      some(block) => names_for(block.habit)
      none => [
        "Second Chance",
        "Just as You Meant It",
        "The Apology",
        "Hindsight",
        "No Hard Feelings",
      ]
    }
  }

  names[hole.number % names.size]
}

table names_for(habit: Habit) -> List<Text> {
  :banks_left    => ["The Left Bank", "Port Authority", "Nothing Left", "Left High and Wet", "Sinister Canal"]
  :banks_right   => ["Right of Way", "Starboard Swim", "Serves You Right", "Bank Holiday", "Not Quite Right"]
  :hits_hard     => ["Easy, Tiger", "The Deep End", "Lake Overdo", "Cooling Off", "Slugger's Rest"]
  :falls_short   => ["Faint Heart", "Never Up, Never In", "Short Shrift", "The Sands of Nearly", "Timid Beach"]
  :goes_straight => ["Tilting at Windmills", "The Long Way Round", "Quixote's Line", "Run of the Mill", "The Detour"]
}

// A note has a paragraph for each thing that it explains. Some show the stroke that they're about.
pub data Paragraph { text: Text, exhibit: Exhibit? = none }

pub type Role = favorite | miss
pub data Exhibit { role: Role, stroke: Stroke }

// Whether a paragraph gives up this habit, by name.
spec fn concedes_truly(text: Str, habit: Habit) -> Bool {
  opening = "I concede. You've broken the habit of"
  match habit {
    :banks_left => text.starts_with("{opening} banking left,")
    :banks_right => text.starts_with("{opening} banking right,")
    :hits_hard => text.starts_with("{opening} hitting too hard,")
    :falls_short => text.starts_with("{opening} leaving it short,")
    :goes_straight => text.starts_with("{opening} aiming at the flag,")
  }
}

// Whether a paragraph opens with the block's own habit and its own count.
spec fn charges_truly(text: Str, block: Block) -> Bool {
  count = match block.since {
    some(hole) => "on {block.evidence.size} of your {block.studied} strokes since hole {hole}, "
    none => "on {block.evidence.size} of your last {block.studied} strokes, "
  }

  match block.habit {
    :banks_left => text.starts_with("You banked left {count}")
    :banks_right => text.starts_with("You banked right {count}")
    :hits_hard => text.starts_with("You hit too hard {count}")
    :falls_short => text.starts_with("You left it short {count}")
    :goes_straight => text.starts_with("You aimed straight at the flag {count}")
  }
}

// Whether it ends by naming something that's really on the hole.
spec fn boasts_truly(text: Str, layout: Layout) -> Bool {
  (text.ends_with("flooded the left rail.") and remedies.has_flooded_rail(layout, :left))
    or (text.ends_with("flooded the right rail.") and remedies.has_flooded_rail(layout, :right))
    or (text.ends_with("a lake behind the cup.") and remedies.has_lake_behind_cup(layout))
    or (text.ends_with("sand across the green.") and remedies.has_sand_across(layout))
    or (text.ends_with("a windmill in the way.") and remedies.has_windmill_in_the_way(layout))
}

// Whether a paragraph shows this stroke, and names it by its hole and number.
spec fn presents(paragraph: Paragraph, role: Role, stroke: Stroke, opening: Str) -> Bool {
  paragraph.exhibit == some(Exhibit { role, stroke })
    and paragraph.text.starts_with("{opening} hole {stroke.hole}, stroke {stroke.number}")
}

pub fn paragraphs(hole: Hole) -> List<Paragraph> {
  claim if hole.design.conceded is some(habit) {
    result.first() is some(first)
      and concedes_truly(first.text, habit)
      and first.exhibit is none
      and result[1..] == about_plan(hole)
  } else {
    result == about_plan(hole)
  }

  habit = hole.design.conceded else return about_plan(hole)
  text = "I concede. You've broken the habit of {vice(habit)}, and I've struck out its marks."
  [Paragraph { text }] + about_plan(hole)
}

table vice(habit: Habit) -> Str {
  :banks_left    => "banking left"
  :banks_right   => "banking right"
  :hits_hard     => "hitting too hard"
  :falls_short   => "leaving it short"
  :goes_straight => "aiming at the flag"
}

fn about_plan(hole: Hole) -> List<Paragraph> {
  spec layout = hole.design.layout
  claim if hole.design.plan is :tailored(brief) {
    result.last() is some(last) and presents(last, :miss, brief.miss, "On")
  } else {
    every paragraph in result { paragraph.exhibit is none }
  }

  claim if hole.design.plan is :tailored(brief) and brief.block is some(block) {
    result.size == 3
      and charges_truly(result[0].text, block)
      and boasts_truly(result[0].text, layout)
  }

  claim if hole.design.plan is :tailored(brief) and brief.block is some(block) {
    result.size == 3
      and presents(result[1], :favorite, block.favorite, "Your shot from")
      and match roll(layout, layout.tee, block.favorite.shot).ending {
        :water => result[1].text.ends_with("for a swim.")
        :sand => result[1].text.ends_with("in the sand.")
        :green | :holed => false
      }
  }

  match hole.design.plan {
    :opening => [
      Paragraph { text: "Welcome to the club. I built this hole before I met you." },
      Paragraph {
        text: "Play it any way you like. I'll be watching. The next one will block your favorite habit, and make one of your misses perfect.",
      },
    ]
    :plain(excuse) => [Paragraph { text: apology(excuse) }]
    :tailored(brief) => about_habit(hole.design.layout, brief.block) + [about_miss(brief.miss)]
  }
}

table apology(excuse: Excuse) -> Str {
  :no_miss => "You haven't left me a miss to build on, so here's a plain hole. Do try to miss something."
  :failed  => "I dug all night, and nothing that I built passed its replays. Here's a plain hole."
}

fn about_habit(layout: Layout, chosen: Block?) -> List<Paragraph> {
  block = chosen else return [Paragraph { text: "I can't find a habit in your last strokes. Yet." }]
  count = match block.since {
    some(hole) => "{block.evidence.size} of your {block.studied} strokes since hole {hole}"
    none => "{block.evidence.size} of your last {block.studied} strokes"
  }

  fate = if replay(layout, block.favorite).ending == :water { "for a swim" } else { "in the sand" }
  [
    Paragraph { text: "You {charge(block.habit)} on {count}, so {remedy(block.habit)}." },
    Paragraph {
      text: "Your shot from {words.stroke_name(block.favorite)} now goes {fate}.",
      exhibit: Exhibit { role: :favorite, stroke: block.favorite },
    },
  ]
}

table charge(habit: Habit) -> Str {
  :banks_left    => "banked left"
  :banks_right   => "banked right"
  :hits_hard     => "hit too hard"
  :falls_short   => "left it short"
  :goes_straight => "aimed straight at the flag"
}

table remedy(habit: Habit) -> Str {
  :banks_left    => "I've flooded the left rail"
  :banks_right   => "I've flooded the right rail"
  :hits_hard     => "I've dug a lake behind the cup"
  :falls_short   => "I've laid sand across the green"
  :goes_straight => "I've put a windmill in the way"
}

fn about_miss(miss: Stroke) -> Paragraph {
  Paragraph {
    text: "On {words.stroke_name(miss)}, you {mishap(miss)}. From this tee, that very shot drops.",
    exhibit: Exhibit { role: :miss, stroke: miss },
  }
}

fn mishap(miss: Stroke) -> Str {
  claim if miss.is_from_sand {
    result is "found the water" | "found the sand" | "missed the cup"
  }

  if miss.ending == :water { return "found the water" }
  if miss.ending == :sand { return "found the sand" }
  if Habit.falls_short.shows_in(miss) { return "came up short" }
  if Habit.hits_hard.shows_in(miss) { return "overdid it" }
  "missed the cup"
}
