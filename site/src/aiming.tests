import test_tabs { BrowserTab, css, role, wait }
import ./physics { Shot }
import ./player { ball, caption, line_up, saved, start }

with test_tabs

const on_the_tee = "translate(240.0 620.0)"

fn green() -> Text { role(:img, "Hole 1") }

// Pulls straight back by 40, which is 20% after the slack.
fn pull_back(tab: BrowserTab) {
  tab.point_at(green(), 300.0, 400.0)
  tab.pointer_down()
  tab.point_at(green(), 300.0, 440.0)
}

test "dragging back from anywhere shows the shot, and letting go plays it" {
  tab = start()
  pull_back(tab)
  expect tab.texts(css(".controls b")) == ["straight up", "20%"]
  tab.pointer_up()
  wait(3s)
  expect ball(tab) == "translate(240.0 419.0)"
}

test "a drag is called off by going back to its start, or by Escape" {
  tab = start()
  pull_back(tab)
  expect tab.count(css(".arrow")) == 1
  tab.point_at(green(), 302.0, 403.0)
  expect tab.count(css(".arrow")) == 0
  tab.pointer_up()

  pull_back(tab)
  tab.press("escape")
  tab.pointer_up()
  wait(3s)
  expect ball(tab) == on_the_tee
}

test "a drag that starts while the ball rolls isn't a second stroke" {
  tab = start()
  pull_back(tab)
  tab.pointer_up()
  pull_back(tab)
  wait(3s)
  tab.pointer_up()
  wait(3s)
  expect caption(tab) == "Stroke 2."
}

test "the arrow keys line up a shot, and Space plays it" {
  tab = start()
  for key in ["shift+left", "right", "shift+down", "shift+down", "up"] { tab.press(key) }
  expect tab.texts(css(".controls b")) == ["9° left", "21%"]
  tab.press("space")
  wait(3s)
  expect ball(tab) == "translate(207.0 411.0)"
}

test "the aim goes right round, and the power stops at its ends" {
  tab = start()
  line_up(tab, 175, 95)
  tab.press_in("Putt", "shift+right")
  tab.press("shift+up")
  expect tab.texts(css(".controls b")) == ["175° left", "100%"]
}

// Aces the first hole, and returns while the map is still gliding up to the second.
fn start_gliding() -> BrowserTab {
  tab = start()
  player.putt(tab, 22, 80)
  wait(2200ms)
  expect -700.0 < tab.bounding_box(css("#hole-2")).y < -100.0
  tab
}

fn last_shot(tab: BrowserTab) -> Shot? { (try saved(tab)).current().strokes.last()?.shot }

test "a click on a new hole isn't a stroke, though the map is gliding under it" {
  tab = start_gliding()
  tab.point_at(css("#course"), 600.0, 40.0)
  tab.pointer_down()
  wait(400ms)
  tab.point_at(css("#course"), 601.0, 40.0)
  tab.pointer_up()
  expect last_shot(tab) is none
}

type Motion = still | glide | wheel

test "a drag hits the shot that the hand made, whatever the map does meanwhile" {
  set_time_limit(120s)
  motion = each(Motion.all)
  (right, down, meant) =
    each((0.0, 42.0, Shot { aim: 0, power: 20 }), (-63.0, 63.0, Shot { aim: 45, power: 50 }))

  tab = start_gliding()
  if motion != :glide { wait(1s) }
  tab.point_at(css("#course"), 600.0, 40.0)
  tab.pointer_down()
  if motion == :wheel { tab.scroll_by(css("#course"), 0.0, 200.0) }
  wait(1s)
  tab.point_at(css("#course"), 600.0 + right, 40.0 + down)
  tab.pointer_up()
  expect last_shot(tab) == meant
}

// Holds a key down for long enough that a gentle putt has stopped several times over.
fn hold(tab: BrowserTab, key: Str) {
  tab.key_down(key)
  for _ in 0..6 {
    wait(500ms)
    tab.key_repeat(key)
  }

  tab.key_up(key)
  wait(1s)
}

test "holding Enter on the power slider is one stroke" {
  tab = start()
  line_up(tab, 0, 2)
  tab.focus("Power")
  hold(tab, "enter")
  expect caption(tab) == "Stroke 2."
}

test "on any control that putts, each press of a key is one stroke, however long it's held" {
  (control, key) = (each("Aim", "Power", "Putt"), each("enter", "space"))
  tab = start()
  line_up(tab, 0, 2)
  tab.focus(control)
  for next in 2..=3 {
    hold(tab, key)
    expect caption(tab) == "Stroke {next}."
  }
}

test "Shift and an arrow move a focused slider by 10" {
  tab = start()
  tab.press_in("Aim", "shift+left")
  expect tab.texts(css(".controls b")) == ["10° left", "40%"]
  tab.press_in("Power", "shift+up")
  expect tab.texts(css(".controls b")) == ["10° left", "50%"]
  tab.press("right")
  expect tab.texts(css(".controls b")) == ["10° left", "51%"]

  tab.type("Power", "95")
  tab.press("shift+right")
  expect tab.texts(css("#power")) == ["100%"]
  tab.type("Power", "5")
  tab.press("shift+down")
  expect tab.texts(css("#power")) == ["1%"]
}

// Where both sliders' thumbs are, and what their labels say.
fn sliders(tab: BrowserTab) -> List<Text> {
  tab.texts(css(".controls b")) + [tab.value("Aim"), tab.value("Power")]
}

test "on either slider, an arrow with Shift does what ten presses of it do" {
  set_time_limit(120s)
  (slider, from) = each(
    ("Aim", "-175"),
    ("Aim", "3"),
    ("Aim", "175"),
    ("Power", "5"),
    ("Power", "40"),
    ("Power", "95"),
  )
  tab = start()
  for arrow in ["left", "right", "up", "down"] {
    tab.type(slider, from)
    for _ in 0..10 { tab.press_in(slider, arrow) }
    expected = sliders(tab)

    tab.type(slider, from)
    tab.press_in(slider, "shift+{arrow}")
    expect sliders(tab) == expected
  }
}
