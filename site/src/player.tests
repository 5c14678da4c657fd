// What a person does at the page, for the page tests to share.
import json
import test_tabs { BrowserTab, css, open_blank_tab, open_tab, wait }
import ./hole { Hole }
import ./round { Round }

// Drawing every frame would take most of the tests' time.
pub fn start() -> BrowserTab {
  tab = open_tab("/")
  tab.set_frame_rate(5)
  tab
}

pub fn line_up(tab: BrowserTab, aim: Int, power: Int) {
  tab.type("Aim", "{aim}")
  tab.type("Power", "{power}")
}

pub fn caption(tab: BrowserTab) -> Text { tab.texts(css(".caption")).join("") }

// Putts, and waits until the ball has stopped.
pub fn putt(tab: BrowserTab, aim: Int, power: Int) {
  line_up(tab, aim, power)
  tab.click("Putt")
  while caption(tab).is_empty() { wait(300ms) }
}

pub fn standing(tab: BrowserTab) -> Text { tab.texts(css(".standing")).join("") }

pub fn threat(tab: BrowserTab) -> Text { tab.texts(css(".threat")).join("") }

pub fn stamps_on(tab: BrowserTab, hole: Int) -> List<Text> {
  tab.texts(css("#hole-{hole} .stamps li"))
}

pub fn ball(tab: BrowserTab) -> Text? { tab.attribute(css(".ball.yours"), "transform") }

// The round that's on the cards, read without the page's own reader.
pub fn saved(tab: BrowserTab) -> Round? {
  var holes = List<Hole>(), index = 0
  while tab.stored_file("round/{index}") is some(card) {
    holes.append(json.parse(card.body).at("holes").decode<List<Hole>>())
    index += 1
  }

  Round.from_holes(holes)
}

// Opens the page partway through a round, which an earlier version of the page saved.
pub fn resume(round: Round, browser: Str = "tab") -> BrowserTab {
  tab = open_blank_tab(browser: browser)
  tab.store(:local, "round", json.encode(round))
  tab.visit("/")
  tab.set_frame_rate(5)
  tab
}

// Makes par by leaving it short twice, and stops as the ball drops.
pub fn play_first_hole(tab: BrowserTab) {
  putt(tab, -12, 45)
  putt(tab, 62, 5)
  putt(tab, 62, 10)
}
