// Fingers on a phone. aiming.tests has the mouse, the keys and the sliders.
import test_tabs { BrowserTab, css, role, wait }
import ./fixed_rounds { on_flooded_hole, on_sandy_hole }
import ./geometry { Vector }
import ./layout { Rail }
import ./physics { Shot }
import ./player { caption, resume, saved, start, threat }
import ./round { Round }

with test_tabs

fn on_phone(round: Round, width: Int, height: Int) -> BrowserTab {
  tab = resume(round)
  tab.resize(width, height)
  tab
}

// Where a point of the hole in play is in the window.
fn on_screen(tab: BrowserTab, point: Vector) -> Vector {
  box = tab.bounding_box(css(".open > svg"))
  Vector { x: box.x, y: box.y } + point * (box.width / 480.0)
}

// A place in the window that's so many pixels beyond a rail, which is drawn 14 units thick.
fn outside(tab: BrowserTab, rail: Rail, pixels: F64) -> Vector {
  inward = rail.line.direction().turned_right()
  on_screen(tab, rail.line.at(0.5) - inward * 14.0) - inward * pixels
}

fn land(tab: BrowserTab, at: Vector, finger: Int = 1) {
  tab.finger_down(css("main"), at.x, at.y, finger: finger)
}

fn slide(tab: BrowserTab, to: Vector, finger: Int = 1) {
  tab.finger_move(css("main"), to.x, to.y, finger: finger)
}

fn down(pixels: F64) -> Vector { Vector { y: pixels } }

// Returns whether the map scrolled, and then scrolls it back.
fn swipe(tab: BrowserTab, from: Vector, by: Vector) -> ignorable Bool {
  before = on_screen(tab, Vector {})
  land(tab, from)
  slide(tab, from + by)
  tab.finger_up()
  has_scrolled = on_screen(tab, Vector {}) != before
  if has_scrolled { tab.scroll_by(css("#course"), 0.0, -2000.0) }
  while caption(tab).is_empty() { wait(1s) }
  has_scrolled
}

fn shots(tab: BrowserTab) -> List<Shot> {
  (saved(tab) else panic("nothing is saved")).holes[1].strokes.map(it => it.shot)
}

test "a swipe on the lawn scrolls, a pinch does nothing, and a drag from the ball putts" {
  set_time_limit(120s)
  layout = on_flooded_hole().current().design.layout
  tab = on_phone(on_flooded_hole(), 390, 750)
  rail = layout.rails().first_where(it => it.side == :left) else panic("it has no left rail")
  lawn = outside(tab, rail, 33.0)
  has_scrolled = swipe(tab, lawn, down(-100.0))
  expect shots(tab) == [] and has_scrolled

  ball = on_screen(tab, layout.tee.vector())
  for first in [1, 2] {
    land(tab, ball)
    land(tab, ball + down(-60.0), finger: 2)
    slide(tab, ball + down(40.0))
    slide(tab, ball + down(-100.0), finger: 2)
    for finger in [first, 3 - first] { tab.finger_up(finger: finger) }
    expect shots(tab) == []
  }

  expect not swipe(tab, ball, down(60.0))
  expect shots(tab).map(it => it.aim) == [0]
}

test "an interrupted touch isn't a stroke, and a second finger calls the putt off" {
  (tab, green) = (start(), role(:img, "Hole 1"))
  tab.finger_down(green, 300.0, 400.0)
  tab.finger_move(green, 300.0, 480.0)
  tab.cancel_touch()
  wait(3s)
  expect player.ball(tab) == "translate(240.0 620.0)"

  tab.finger_down(green, 300.0, 400.0)
  tab.finger_move(green, 300.0, 440.0)
  tab.finger_down(green, 150.0, 200.0, finger: 2)
  tab.finger_move(green, 100.0, 300.0, finger: 2)
  tab.finger_up(finger: 2)
  tab.finger_up()
  wait(3s)
  expect player.ball(tab) == "translate(240.0 620.0)"
}

test "a tap that slides a little plays nothing" {
  set_time_limit(120s)
  tab = on_phone(on_sandy_hole(), 667, 375)
  ball = on_screen(tab, on_sandy_hole().current().ball().vector())
  for pixels in [5.0, 10.0] { swipe(tab, ball, down(pixels)) }
  expect shots(tab) == [] and threat(tab) == "Avoid Leaves it short"

  swipe(tab, ball, down(30.0))
  expect shots(tab).size == 1
}

test "all round the hole, a finger on a rail aims, and one on the lawn scrolls" {
  set_time_limit(240s)
  (width, height) = each((320, 553), (1024, 768))
  tab = on_phone(on_flooded_hole(), width, height)
  for rail in on_flooded_hole().current().design.layout.rails() {
    has_scrolled = swipe(tab, outside(tab, rail, 17.0), down(-30.0))
    expect shots(tab) == [] and has_scrolled

    edge = outside(tab, rail, -1.0)
    land(tab, edge)
    slide(tab, edge + down(-40.0))
    expect tab.count(css(".band")) == 1 and outside(tab, rail, -1.0) == edge
    tab.cancel_touch()
  }
}

test "wherever another finger is, and whichever lands first, none putts until all have lifted" {
  set_time_limit(240s)
  tab = on_phone(on_flooded_hole(), 390, 750)
  ball = on_screen(tab, on_flooded_hole().current().ball().vector())
  (green, lawn, title) =
    (ball + down(-80.0), Vector { x: 10.0, y: 300.0 }, Vector { x: 30.0, y: 20.0 })
  for other in [green, lawn, title] {
    for is_other_first in [true, false] {
      if is_other_first { land(tab, other, finger: 2) }
      land(tab, ball)
      slide(tab, ball + down(30.0))
      if not is_other_first { land(tab, other, finger: 2) }
      tab.finger_up(finger: 2)

      // A fresh finger comes and goes while the first is still down.
      land(tab, green, finger: 3)
      slide(tab, green + down(30.0), finger: 3)
      for finger in [3, 1] { tab.finger_up(finger: finger) }
      expect shots(tab) == []
    }
  }

  swipe(tab, ball, down(30.0))
  expect shots(tab).size == 1
}

test "in any window, 12 pixels is a tap, and a longer drag goes from 1% to 100%" {
  set_time_limit(120s)
  (width, height) = each((568, 320), (320, 553), (390, 750), (1080, 1920))
  tab = on_phone(on_sandy_hole(), width, height)
  cup = on_screen(tab, on_sandy_hole().current().design.layout.cup.vector())
  swipe(tab, cup, down(12.0))
  expect shots(tab) == []

  for pixels in [13.0, F64(height) / 4.0] { swipe(tab, cup, down(pixels)) }
  expect shots(tab) == [Shot { aim: 0, power: 1 }, Shot { aim: 0, power: 100 }]
}
