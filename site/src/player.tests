// What a person does and sees at the page, for the page tests to share.
import json
import test_tabs { BoundingBox, BrowserTab, css, open_blank_tab, open_tab, wait }
import ./habits { Habit }
import ./hole { Hole }
import ./round { Round }

// Drawing every frame would take most of the tests' time.
pub fn start() -> BrowserTab {
  tab = open_tab("/")
  tab.set_frame_rate(5)
  tab
}

pub fn line_up(tab: BrowserTab, aim: Int, power: Int) {
  tab.type("Aim", "{aim}")
  tab.type("Power", "{power}")
}

pub fn caption(tab: BrowserTab) -> Text { tab.texts(css(".caption")).join("") }

// Putts, and waits until the ball has stopped.
pub fn putt(tab: BrowserTab, aim: Int, power: Int) {
  line_up(tab, aim, power)
  tab.click("Putt")
  while caption(tab).is_empty() { wait(300ms) }
}

// The hole, its strokes and the round's score.
pub fn scoreboard(tab: BrowserTab) -> List<Text> { tab.texts(css(".scoreboard dd")) }

pub fn standing(tab: BrowserTab) -> Text { tab.texts(css(".standing")).join("") }

pub fn threat(tab: BrowserTab) -> Text { tab.texts(css(".threat")).join("") }

pub fn stamps_on(tab: BrowserTab, hole: Int) -> List<Text> {
  tab.texts(css("#hole-{hole} .stamps li"))
}

// The paragraphs on a hole's sign.
pub fn note_on(tab: BrowserTab, hole: Int) -> List<Text> { tab.texts(css("#hole-{hole} .words")) }

// The notebook's count for a habit.
pub fn marks(tab: BrowserTab, habit: Habit) -> Text { tab.texts(css(".{habit.name} b")).join("") }

// The stroke log's rows for one hole, latest first.
pub fn log_of(tab: BrowserTab, hole: Int) -> List<Text> {
  tab.click("Scorecard")
  tab.click("Stroke log")
  rows = tab.texts(css("dialog tbody tr"))
    .filter_map(it => it.strip_prefix("Hole {hole} ").map(row => "{row}"))
  tab.click("Close")
  rows
}

pub fn is_warned(tab: BrowserTab) -> Bool { tab.has_text(css("body"), "couldn't be saved") }

pub fn expect_in_window(box: BoundingBox, width: Int, height: Int) {
  expect box.x >= 0.0 and box.x + box.width <= F64(width)
  expect box.y >= 0.0 and box.y + box.height <= F64(height)
}

pub fn ball(tab: BrowserTab) -> Text? { tab.attribute(css(".ball.yours"), "transform") }

// The round that's on the cards, read without the page's own reader.
pub fn saved(tab: BrowserTab) -> Round? {
  var holes = List<Hole>(), index = 0
  while tab.stored_file("round/{index}") is some(card) {
    holes.append(json.parse(card.body).at("holes").decode<List<Hole>>())
    index += 1
  }

  Round.from_holes(holes)
}

// Opens the page partway through a round, which an earlier version of the page saved.
pub fn resume(round: Round, browser: Str = "tab") -> BrowserTab {
  tab = open_blank_tab(browser: browser)
  tab.store(:local, "round", json.encode(round))
  tab.visit("/")
  tab.set_frame_rate(5)
  tab
}

// Makes par by leaving it short twice, and stops as the ball drops.
pub fn play_first_hole(tab: BrowserTab) {
  putt(tab, -12, 45)
  putt(tab, 62, 5)
  putt(tab, 62, 10)
}
