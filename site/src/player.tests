// What a person does at the page, for the page tests to share.
import test_tabs { BrowserTab, css, wait }

pub fn line_up(tab: BrowserTab, aim: Int, power: Int) {
  tab.type("Aim", "{aim}")
  tab.type("Power", "{power}")
}

pub fn caption(tab: BrowserTab) -> Text { tab.texts(css(".caption")).join("") }

// Putts, and waits until the ball has stopped.
pub fn putt(tab: BrowserTab, aim: Int, power: Int) {
  line_up(tab, aim, power)
  tab.click("Putt")
  while caption(tab).is_empty() { wait(100ms) }
}

pub fn ball(tab: BrowserTab) -> Text? { tab.attribute(css(".ball.yours"), "transform") }
