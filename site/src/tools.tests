import test_tabs { css, role }
import ./player { ball, putt, start }

with test_tabs

test "the keys don't aim while the help is open, and Escape closes it" {
  tab = start()
  tab.click("Help")
  expect tab.is_visible(role(:dialog, "How to play"))
  tab.press("left")
  tab.press("escape")
  expect tab.count(css("dialog")) == 0
  expect tab.texts(css(".controls b")) == ["straight up", "40%"]
}

test "asking to stop gets a new excuse each time, and the round goes on" {
  tab = start()
  tab.click("Ask to stop")
  expect tab.is_visible("The desk says that stopping is a matter for the committee.")
  tab.click("Ask to stop")
  expect tab.is_visible("The committee is out on the course. They teed off in 1974.")
  putt(tab, 0, 20)
  expect ball(tab) == "translate(240.0 419.0)"
}

test "muting is remembered" {
  tab = start()
  tab.click("Mute")
  tab.reload()
  expect tab.is_visible("Unmute") and not tab.is_visible("Mute")
  tab.click("Unmute")
  expect tab.is_visible("Mute")
}

test "the help explains the contest" {
  tab = start()
  tab.click("Help")
  for rule in ["caught", "broken the habit", "redeems", "forgives", "nine holes are a match"] {
    expect tab.has_text(css("dialog"), rule)
  }
}

test "the help mentions the allowance for sand" {
  tab = start()
  tab.click("Help")
  expect tab.has_text(
    css("dialog"),
    "from sand never counts as hitting too hard or leaving it short",
  )
}
