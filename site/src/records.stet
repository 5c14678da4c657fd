// The scorecard and the stroke log.
import fields
import extra/data_table { column }
import widgets/tabs
import ./contest { Outcome, stamps_of }
import ./game
import ./habits { Habit }
import ./hole { Hole }
import ./matches { Match }
import ./notes
import ./stroke { Stroke }
import ./words

table Book  | label: Str {
  scorecard | "Scorecard"
  log       | "Stroke log"
}

// `on.visit` is given the number of a hole that the player wants to see on the map.
pub view Records(on.visit: Int) {
  var book = Book.scorecard

  <tabs.Tabs
    id="records"
    aria-label="Records"
    items={Book.all}
    selected={@book}
    on.select={@book = value}
  >
    view label(tab) { {tab.label} }
  </tabs.Tabs>
  <tabs.Panel id="records">
    match @book {
      :scorecard => {
        <Scorecard on.visit={on.visit(value)}/>
        <Matches/>
      }
      :log => <StrokeLog/>
    }
  </tabs.Panel>
}

data HoleRow { hole: Int, name: Text, blocked: Text, par: Int, score: Int, stamps: Text }
HoleRow is fields.Fields

// This is none until the hole is finished.
fn hole_row(hole: Hole) -> HoleRow? {
  stamps = try stamps_of(hole)
  HoleRow {
    hole: hole.number,
    name: notes.title(hole),
    blocked: hole.design.blocked_habit()?.label else "Nothing",
    par: hole.design.par(),
    score: hole.score(),
    stamps: words.stamp_labels(stamps).join(", "),
  }
}

view Scorecard(on.visit: Int) {
  live rows = game.holes.filter_map(hole_row)

  // A window of 1024 pixels leaves 924 for these, once the dialog and the table have scrollbars.
  live columns = [
    column("hole", "Hole", width: 96),
    column("name", "Name", width: 200),
    column("blocked", "Habit blocked", width: 136),
    column("par", "Par", width: 68, numeric: true),
    column("score", "Score", width: 84, numeric: true),
    column("stamps", "Stamps", width: 330),
  ]
  live table = data_table.table(@rows, row => "{row.hole}", @columns, is_paged: false)

  <data_table.Table
    table={@table}
    label="Scorecard"
    empty="You haven't finished a hole yet."
    style.max-height="55dvh"
  >
    view cell(row, field) {
      match field {
        "hole" => "Hole {row.hole}"
        "name" => <button class="link" on.click={on.visit(row.hole)}>{row.name}</button>
        else => "{@table.cell_text(row, field)}"
      }
    }
  </data_table.Table>
  if not @rows.is_empty() {
    <p class="total">
      "{@rows.sum(row => row.score).with_noun("stroke", "strokes")} over {@rows.size.with_noun("hole", "holes")}, against a par of {@rows.sum(row => row.par)}."
    </p>
  }
}

data MatchRow { number: Int, won: Int, lost: Int, halved: Int, redeemed: Int, winner: Text }
MatchRow is fields.Fields

table winner_of(outcome: Outcome) -> Str {
  :won    => "You"
  :lost   => "The greenskeeper"
  :halved => "Halved"
}

fn match_row(score: Match) -> MatchRow? {
  Match { number, won, lost, halved, redeemed } = score
  MatchRow { number, won, lost, halved, redeemed, winner: winner_of(try score.outcome()) }
}

view Matches() {
  live finished = matches.finished(game.holes)
  live rows = @finished.filter_map(match_row)
  live columns = [
    column("number", "Match", width: 120),
    column("won", "Holes won", width: 130, numeric: true),
    column("lost", "Holes lost", width: 130, numeric: true),
    column("halved", "Holes halved", width: 150, numeric: true),
    column("redeemed", "Misses redeemed", width: 180, numeric: true),
    column("winner", "Winner", width: 200),
  ]
  live table = data_table.table(@rows, row => "{row.number}", @columns, is_paged: false)

  fn count(outcome: Outcome) -> Int { @finished.count(score => score.outcome() == some(outcome)) }

  <section class="matches">
    <h3>"Matches"</h3>
    <p class="record">"Your record: {words.record(count(:won), count(:lost), count(:halved))}."</p>
    if not @rows.is_empty() {
      <data_table.Table table={@table} label="Matches" style.max-height="55dvh">
        view cell(row, field) {
          if field == "number" { "Match {row.number}" } else { "{@table.cell_text(row, field)}" }
        }
      </data_table.Table>
    }
  </section>
}

data StrokeRow { hole: Int, stroke: Int, aim: Int, power: Int, ended: Text, habits: Text }
StrokeRow is fields.Fields

fn stroke_row(stroke: Stroke) -> StrokeRow {
  StrokeRow {
    hole: stroke.hole,
    stroke: stroke.number,
    aim: stroke.shot.aim,
    power: stroke.shot.power,
    ended: words.ending(stroke.ending),
    habits: Habit.all.filter(habit => habit.shows_in(stroke)).map(habit => habit.label).join(", "),
  }
}

view StrokeLog() {
  live rows = game.log.reversed().map(stroke_row)
  live columns = [
    column("hole", "Hole", width: 96),
    column("stroke", "Stroke", width: 96),
    column("aim", "Aim", width: 124),
    column("power", "Power", width: 96),
    column("ended", "Ended", width: 156),
    column("habits", "Habits", width: 230),
  ]
  live table = data_table.table(@rows, row => "{row.hole}-{row.stroke}", @columns, is_paged: false)

  <data_table.Table
    table={@table}
    label="Stroke log"
    empty="You haven't played a stroke yet."
    style.max-height="55dvh"
  >
    view cell(row, field) {
      match field {
        "hole" => "Hole {row.hole}"
        "aim" => "{words.aim(row.aim)}"
        "power" => "{row.power}%"
        else => "{@table.cell_text(row, field)}"
      }
    }
  </data_table.Table>
  <p class="total">
    "The latest stroke is first. Copying a miss from here is allowed, if not admired."
  </p>
}
