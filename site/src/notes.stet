// What the greenskeeper writes on each hole's sign. A note is worked out from the hole's plan, so
// it can only mention the habit and the strokes that the plan cites.
import ./design { Block, Excuse, replay }
import ./habits { Habit }
import ./hole { Hole }
import ./layout { Layout }
import ./stroke { Stroke }
import ./words

pub fn title(hole: Hole) -> Text {
  names = match hole.design.plan {
    :opening => ["The Interview"]
    :plain(_) => ["Plain Sailing", "The Day Off", "Nothing Personal"]
    :tailored(brief) => match brief.block {
      some(block) => names_for(block.habit)
      none => [
        "Second Chance",
        "Just as You Meant It",
        "The Apology",
        "Hindsight",
        "No Hard Feelings",
      ]
    }
  }

  names[hole.number % names.size]
}

table names_for(habit: Habit) -> List<Text> {
  :banks_left    => ["The Left Bank", "Port Authority", "Nothing Left", "Left High and Wet", "Sinister Canal"]
  :banks_right   => ["Right of Way", "Starboard Swim", "Serves You Right", "Bank Holiday", "Not Quite Right"]
  :hits_hard     => ["Easy, Tiger", "The Deep End", "Lake Overdo", "Cooling Off", "Slugger's Rest"]
  :falls_short   => ["Faint Heart", "Never Up, Never In", "Short Shrift", "The Sands of Nearly", "Timid Beach"]
  :goes_straight => ["Tilting at Windmills", "The Long Way Round", "Quixote's Line", "Run of the Mill", "The Detour"]
}

// A note has a paragraph for each thing that it explains. Some show the stroke that they're about.
pub data Paragraph { text: Text, exhibit: Exhibit? = none }

pub type Role = favorite | miss
pub data Exhibit { role: Role, stroke: Stroke }

pub fn paragraphs(hole: Hole) -> List<Paragraph> {
  match hole.design.plan {
    :opening => [
      Paragraph { text: "Welcome to the club. I built this hole before I met you." },
      Paragraph {
        text: "Play it any way you like. I'll be watching. The next one will block your favorite habit, and make one of your misses perfect.",
      },
    ]
    :plain(excuse) => [Paragraph { text: apology(excuse) }]
    :tailored(brief) => about_habit(hole.design.layout, brief.block) + [about_miss(brief.miss)]
  }
}

table apology(excuse: Excuse) -> Str {
  :no_miss => "You haven't left me a miss to build on, so here's a plain hole. Do try to miss something."
  :failed  => "I dug all night, and nothing that I built passed its replays. Here's a plain hole."
}

fn about_habit(layout: Layout, chosen: Block?) -> List<Paragraph> {
  block = chosen else return [Paragraph { text: "I can't find a habit in your last strokes. Yet." }]
  count = "{block.evidence.size} of your last {block.studied} strokes"
  fate = if replay(layout, block.favorite).ending == :water { "for a swim" } else { "in the sand" }
  [
    Paragraph { text: "You {charge(block.habit)} on {count}, so {sentence(block.habit)}." },
    Paragraph {
      text: "Your shot from {words.stroke_name(block.favorite)} now goes {fate}.",
      exhibit: Exhibit { role: :favorite, stroke: block.favorite },
    },
  ]
}

table charge(habit: Habit) -> Str {
  :banks_left    => "banked left"
  :banks_right   => "banked right"
  :hits_hard     => "hit too hard"
  :falls_short   => "left it short"
  :goes_straight => "aimed straight at the flag"
}

table sentence(habit: Habit) -> Str {
  :banks_left    => "I've flooded the left rail"
  :banks_right   => "I've flooded the right rail"
  :hits_hard     => "I've dug a lake behind the cup"
  :falls_short   => "I've laid sand across the green"
  :goes_straight => "I've put a windmill in the way"
}

fn about_miss(miss: Stroke) -> Paragraph {
  Paragraph {
    text: "On {words.stroke_name(miss)}, you {mishap(miss)}. From this tee, that very shot drops.",
    exhibit: Exhibit { role: :miss, stroke: miss },
  }
}

fn mishap(miss: Stroke) -> Str {
  if miss.ending == :water { return "found the water" }
  if miss.ending == :sand { return "found the sand" }
  if Habit.falls_short.shows_in(miss) { return "came up short" }
  if Habit.hits_hard.shows_in(miss) { return "overdid it" }
  "missed the cup"
}
