import test_tabs { css, wait }
import ./golfers { Style }
import ./player { ball, caption, line_up, putt, resume, start }

with test_tabs

test "a putt rolls the ball as far as its power says" {
  tab = start()
  expect ball(tab) == "translate(240.0 620.0)"
  putt(tab, 0, 20)
  expect ball(tab) == "translate(240.0 419.0)"
  expect caption(tab) == "Stroke 2."
}

test "the sliders say what they're set to, and the arrow follows" {
  tab = start()
  line_up(tab, -23, 64)
  expect tab.texts(css(".controls b")) == ["23° left", "64%"]
  expect tab.attribute(css(".arrow"), "transform") == "translate(240.0 620.0) rotate(-23)"
}

test "pressing Putt again while the ball rolls does nothing" {
  tab = start()
  line_up(tab, 0, 20)
  tab.click("Putt")
  wait(300ms)
  tab.press("enter")
  wait(5s)
  expect caption(tab) == "Stroke 2."
}

test "reloading while the ball rolls doesn't take the stroke back" {
  tab = start()
  line_up(tab, 0, 20)
  tab.click("Putt")
  wait(300ms)
  tab.reload()
  expect ball(tab) == "translate(240.0 419.0)" and caption(tab) == "Stroke 2."
}

test "the page fits a phone, and the notebook is a button away" {
  tab = start()
  tab.resize(360, 700)
  expect not tab.overflows_horizontally(css("html"))
  (green, course) = (tab.bounding_box(css(".links")), tab.bounding_box(css("#course")))
  expect green.y >= course.y and green.y + green.height <= course.y + course.height

  expect not tab.is_visible("The greenskeeper's notebook")
  tab.click("Notebook")
  expect tab.is_visible("The greenskeeper's notebook")
}

test "no run of clicks, keys and reloads breaks the page" {
  set_time_limit(120s)
  resume(Style.wild.play(3)).run_random_steps(40)
}
