// What a person does at the page, for the page tests to share.
import json
import test_tabs { BrowserTab, css, open_blank_tab, open_tab, wait }
import ./round { Round }

// Drawing every frame would take most of the tests' time.
pub fn start() -> BrowserTab {
  tab = open_tab("/")
  tab.set_frame_rate(5)
  tab
}

pub fn line_up(tab: BrowserTab, aim: Int, power: Int) {
  tab.type("Aim", "{aim}")
  tab.type("Power", "{power}")
}

pub fn caption(tab: BrowserTab) -> Text { tab.texts(css(".caption")).join("") }

// Putts, and waits until the ball has stopped.
pub fn putt(tab: BrowserTab, aim: Int, power: Int) {
  line_up(tab, aim, power)
  tab.click("Putt")
  while caption(tab).is_empty() { wait(300ms) }
}

pub fn ball(tab: BrowserTab) -> Text? { tab.attribute(css(".ball.yours"), "transform") }

// Opens the page partway through a round.
pub fn resume(round: Round) -> BrowserTab {
  tab = open_blank_tab()
  tab.store(:local, "round", json.encode(round))
  tab.visit("/")
  tab.set_frame_rate(5)
  tab
}

// Makes par by leaving it short twice, and stops as the ball drops.
pub fn play_first_hole(tab: BrowserTab) {
  putt(tab, -12, 45)
  putt(tab, 62, 5)
  putt(tab, 62, 10)
}
