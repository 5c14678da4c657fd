import test_tabs { BrowserTab, becomes_true, css, wait }
import ./golfers { Style, round_that_went }
import ./player { ball, caption, expect_in_window, is_warned, line_up, putt, resume, start }

with test_tabs

test "a putt rolls the ball as far as its power says" {
  tab = start()
  expect ball(tab) == "translate(240.0 620.0)"
  putt(tab, 0, 20)
  expect ball(tab) == "translate(240.0 419.0)"
  expect caption(tab) == "Stroke 2."
}

test "the sliders say what they're set to, and the arrow follows" {
  tab = start()
  line_up(tab, -23, 64)
  expect tab.texts(css(".controls b")) == ["23° left", "64%"]
  expect tab.attribute(css(".arrow"), "transform") == "translate(240.0 620.0) rotate(-23)"
}

test "pressing Putt again while the ball rolls does nothing" {
  tab = start()
  line_up(tab, 0, 20)
  tab.click("Putt")
  wait(300ms)
  tab.press("enter")
  wait(5s)
  expect caption(tab) == "Stroke 2."
}

test "reloading while the ball rolls doesn't take the stroke back" {
  tab = start()
  line_up(tab, 0, 20)
  tab.click("Putt")
  wait(300ms)
  tab.reload()
  expect ball(tab) == "translate(240.0 419.0)" and caption(tab) == "Stroke 2."
}

test "the page fits a phone, and the notebook is a button away" {
  tab = start()
  tab.resize(360, 700)
  expect not tab.overflows_horizontally(css("html"))
  (green, course) = (tab.bounding_box(css(".links")), tab.bounding_box(css("#course")))
  expect green.y >= course.y and green.y + green.height <= course.y + course.height

  expect not tab.is_visible("The greenskeeper's notebook")
  tab.click("Notebook")
  expect tab.is_visible("The greenskeeper's notebook")
}

// The caption is all in the window, and covers neither the hole in play nor any control.
fn expect_clear_caption(tab: BrowserTab, width: Int, height: Int) {
  tab.resize(width, height)
  box = tab.bounding_box(css(".caption"))
  expect_in_window(box, width, height)
  expect not tab.overflows_horizontally(css(".caption"))
  for part in ["#course", ".controls", ".scoreboard", ".contest", ".tools"] {
    expect not box.overlaps(tab.bounding_box(css(part)))
  }
}

test "on a phone held sideways, a new player's caption doesn't hide the cup" {
  (width, height) = each((568, 320), (667, 375), (932, 430))
  tab = start()
  expect_clear_caption(tab, width, height)
  expect caption(tab) == "Drag back from anywhere on the green, and let go."
}

fn expect_clear_caption_sideways(tab: BrowserTab) {
  for width in [568, 667, 759, 760, 844, 932] {
    for height in [320, 375, 430] { expect_clear_caption(tab, width, height) }
  }
}

test "on any phone held sideways, the longest and shortest captions cover nothing" {
  set_time_limit(120s)
  tab = start()
  player.play_first_hole(tab)
  longest = "Your favorite shot from hole 1, stroke 2… In the sand."
  expect becomes_true(10s, () => caption(tab) == longest)
  expect_clear_caption_sideways(tab)

  putt(tab, 180, 1)
  expect caption(tab) == "Stroke 2."
  expect_clear_caption_sideways(tab)
}

test "on any phone held sideways, the caption that ends a match covers nothing" {
  set_time_limit(120s)
  tab = resume(round_that_went("rwww lll h ."))
  for _ in 0..8 { putt(tab, 180, 3) }
  expect_clear_caption_sideways(tab)
  expect caption(tab)
    == "Picked up. Greenskeeper's hole. You win match 1 by 4 to 4, with a miss redeemed. The greenskeeper is taking notes…"
}

test "the round goes on when it can't be saved, and the player is told" {
  tab = start()
  tab.set_storage_full(true)
  putt(tab, 0, 20)
  expect ball(tab) == "translate(240.0 419.0)"
  expect is_warned(tab)
}

test "a damaged round is put aside, and the player is told" {
  tab = start()
  tab.store(:local, "round", `{"holes":[]}`)
  tab.reload()
  expect caption(tab) == "Your saved round couldn't be read, so this is a new one."
  putt(tab, 0, 20)
  expect caption(tab) == "Stroke 2."
  expect tab.stored(:local, "round.unread") == `{"holes":[]}`
}

test "no run of clicks, keys and reloads breaks the page" {
  set_time_limit(120s)
  resume(Style.wild.play(3)).run_random_steps(40)
}
