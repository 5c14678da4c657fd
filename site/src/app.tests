import test_tabs { css, wait }
import ./golfers { Style }
import ./player {
  ball, caption, line_up, note_on, putt, resume, scoreboard, stamps_on, standing, start,
}

with test_tabs

test "the example in README.md goes as it says" {
  set_time_limit(120s)
  tab = start()
  for (aim, power) in [(-30, 50), (-90, 20), (45, 20)] { putt(tab, aim, power) }
  expect tab.texts(css("#hole-1 .medal")) == ["3 Par"]

  wait(2s)
  expect tab.texts(css("#hole-2 .sign header")) == ["Hole 2 · Par 3 Nothing Left"]
  expect note_on(tab, 2) == [
    "You banked left on 2 of your last 3 strokes, so I've flooded the left rail.",
    "Your shot from hole 1, stroke 2 now goes for a swim.",
    "On hole 1, stroke 1, you missed the cup. From this tee, that very shot drops.",
  ]

  putt(tab, -30, 50)
  expect tab.texts(css("#hole-2 .medal")) == ["1 Hole in one"]
  expect stamps_on(tab, 2) == ["Your hole", "Habit broken", "Miss redeemed"]
  expect scoreboard(tab)[2] == "−2" and standing(tab) == "Match 1 2 up"
}

test "a putt rolls the ball as far as its power says" {
  tab = start()
  expect ball(tab) == "translate(240.0 620.0)"
  putt(tab, 0, 20)
  expect ball(tab) == "translate(240.0 419.0)"
  expect caption(tab) == "Stroke 2."
}

test "the sliders say what they're set to, and the arrow follows" {
  tab = start()
  line_up(tab, -23, 64)
  expect tab.texts(css(".controls b")) == ["23° left", "64%"]
  expect tab.attribute(css(".arrow"), "transform") == "translate(240.0 620.0) rotate(-23)"
}

test "pressing Putt again while the ball rolls does nothing" {
  tab = start()
  line_up(tab, 0, 20)
  tab.click("Putt")
  wait(300ms)
  tab.press("enter")
  wait(5s)
  expect caption(tab) == "Stroke 2."
}

test "reloading while the ball rolls doesn't take the stroke back" {
  tab = start()
  line_up(tab, 0, 20)
  tab.click("Putt")
  wait(300ms)
  tab.reload()
  expect ball(tab) == "translate(240.0 419.0)" and caption(tab) == "Stroke 2."
}

test "the page fits a phone, and the notebook is a button away" {
  tab = start()
  tab.resize(360, 700)
  expect not tab.overflows_horizontally(css("html"))
  (green, course) = (tab.bounding_box(css(".links")), tab.bounding_box(css("#course")))
  expect green.y >= course.y and green.y + green.height <= course.y + course.height

  expect not tab.is_visible("The greenskeeper's notebook")
  tab.click("Notebook")
  expect tab.is_visible("The greenskeeper's notebook")
}

test "no run of clicks, keys and reloads breaks the page" {
  set_time_limit(120s)
  resume(Style.wild.play(3)).run_random_steps(40)
}
