import test_tabs { BrowserTab, css, role, wait }
import ./fixed_rounds { played }
import ./player { ball, putt, resume, saved, scoreboard, start }

with test_tabs

test "the keys don't aim while the help is open, and Escape closes it" {
  tab = start()
  tab.click("Help")
  expect tab.is_visible(role(:dialog, "How to play"))
  tab.press("left")
  tab.press("escape")
  expect tab.count(css("dialog")) == 0
  expect tab.texts(css(".controls b")) == ["straight up", "40%"]
}

test "asking to stop gets a new excuse each time, and the round goes on" {
  tab = start()
  tab.click("Ask to stop")
  expect tab.is_visible("The desk says that stopping is a matter for the committee.")
  tab.click("Ask to stop")
  expect tab.is_visible("The committee is out on the course. They teed off in 1974.")
  putt(tab, 0, 20)
  expect ball(tab) == "translate(240.0 419.0)"
}

test "the excuses come round again after the fifth" {
  tab = start()
  for reply in [
    "The desk says that stopping is a matter for the committee.",
    "The committee is out on the course. They teed off in 1974.",
    "There's a form for that. It's kept just past the last hole.",
    "The greenskeeper has already ordered the turf for the next one.",
    may_leave,
    "The desk says that stopping is a matter for the committee.",
  ] {
    expect not tab.is_visible(reply)
    tab.click("Ask to stop")
    expect tab.is_visible(reply)
    wait(6s)
  }
}

test "muting is remembered" {
  tab = start()
  tab.click("Mute")
  tab.reload()
  expect tab.is_visible("Unmute") and not tab.is_visible("Mute")
  tab.click("Unmute")
  expect tab.is_visible("Mute")
}

test "the help explains the contest" {
  tab = start()
  tab.click("Help")
  for rule in ["caught", "broken the habit", "redeems", "forgives", "nine holes are a match"] {
    expect tab.has_text(css("dialog"), rule)
  }
}

test "the help mentions the allowance for sand" {
  tab = start()
  tab.click("Help")
  expect tab.has_text(
    css("dialog"),
    "from sand never counts as hitting too hard or leaving it short",
  )
}

const may_leave = "Nobody here knows how. Your round is saved, though, so you could slip away."

const must_stay =
  "Nobody here knows how. Your latest play isn't saved, though, so don't slip away yet."

// Asks five times, and waits for the replies to go.
fn fifth_reply(tab: BrowserTab) -> Text {
  for _ in 0..5 { tab.click("Ask to stop") }
  reply = [may_leave, must_stay].filter(it => tab.is_visible(it)).join("")
  wait(6s)
  reply
}

test "asking to stop doesn't say that a refused round is saved, until it is" {
  set_time_limit(120s)
  tab = start()
  tab.set_storage_full(true)
  for _ in 0..9 {
    putt(tab, 180, 3)
    wait(2s)
  }

  tab.click("Dismiss")
  expect fifth_reply(tab) == must_stay

  tab.set_storage_full(false)
  wait(5s)
  expect fifth_reply(tab) == may_leave
  tab.reload()
  expect scoreboard(tab) == ["2 of ∞", "1 par 2", "+6"]
}

// After seven strokes, the next ends the hole, so that walking on may be all that's refused.
test "the page says that you can leave just when every stroke is on the device" {
  set_time_limit(120s)
  (earlier, accepted, refused) = each((0, 0, 0), (0, 0, 1), (2, 1, 1), (7, 1, 0), (7, 0, 1))
  tab = resume(played(List.filled(earlier, (180, 3))))
  for _ in 0..accepted { putt(tab, 180, 3) }
  tab.set_storage_full(true)
  for _ in 0..refused { putt(tab, 180, 3) }
  for is_full in [true, false] {
    tab.set_storage_full(is_full)
    wait(3s)
    is_all_saved = (saved(tab)?.log().size else 0) == earlier + accepted + refused
    expect fifth_reply(tab) == (if is_all_saved { may_leave } else { must_stay })
  }
}
