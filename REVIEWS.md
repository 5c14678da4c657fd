# Reviews

## 2027-01-09, at c9c9bd8

Two bugs, both in what the page shows. None was found in the rules of play.

**Tried,** on the built site in Chromium:

- Four rounds of 1,800 holes and 6,526 strokes in all, 258 of them from sand. After each stroke, the
  notebook, the habit to avoid, the stamps, the match and the total were compared with a separate
  model of README.md's rules, and so was each new sign. They all agreed. Hole 1,201 loads in 0.24 s.
- Keys, drags, two fingers, reduced motion, replays, the scorecard's links and width, and the caption
  at thirteen sizes of window.
- Two tabs, a frozen tab, Back, a tab and a save from before the allowance for sand, and storage
  that's stalled, full, damaged or cleared.

In a test outside the page, none of 97,344 shots left the rails or failed to stop. No other browser
was tried, nor a real phone.

### Bugs

**1. The caption hides the cup on a small upright phone.**

- *Input.* In a window of 375 × 553 or 320 × 568, begin a new round. Hit straight back at 3%
  seventy-one times, and then 10° right at 40%. Look at hole 10 from its tee.
- *Right answer.* The cup can be seen, since the player has to aim at it. It can be in the version
  before the last ticket. The owner called the same thing a fault on a phone held sideways.
- *What it did.* "The greenskeeper wins match 1 by 9 to 0. Hit that miss again for a hole in one."
  takes two lines, and hides both the cup and its flag while the first stroke is lined up. It's the
  same after a reload.
- *How often.* Of 66 first tees of a match, it covered some of the cup on 17 at 320 × 568, and all or
  nearly all of it on 7. At 375 × 553 that was 15 and 5. At 375 × 667 it covered some of the flag on
  20. At 320 × 568, "Splash. The ball goes back to where it was. Stroke 2." also hides a cup that's
  near the far rail, on a hole that doesn't begin a match.

**2. "Ask to stop" says that the round is saved when it isn't.**

- *Input.* Have the browser refuse every save, here by making IndexedDB's `put` throw
  `QuotaExceededError`. In a new round, hit straight back at 3% nine times. Dismiss the warning, and
  press "Ask to stop" five times.
- *Right answer.* The page doesn't tell the player that it's safe to leave. README.md says that it
  reports a refused save, and that such play is lost if the tab is closed.
- *What it did.* It said "Your round is saved, though, so you could slip away.", with no warning on
  the screen. A reload then went from hole 2 at +6 to the tee of hole 1.

### For the owner to decide

Each of these was seen, and comes from a gap that README.md names.

1. **Should one damaged file cost the whole round?** With one byte cut from the last of five files, a
   round of 200 holes became a new one, though the four files with those holes were whole. The page
   says so and puts them aside, but has no way to bring them back. If an earlier file is damaged
   while a tab is open, that tab plays on with no warning, and the round is lost at the next load.
2. **Should the page say when play has vanished?** With the save's files cleared but local storage
   kept, a round of 200 holes became a first visit, with no message. With just its last two files
   gone, it went back to hole 150, also with none. The page doesn't ask the browser to keep its data.
3. **May a stalled save reopen a finished hole?** Hit 12° left at 45% and 62° right at 5%, and hold up
   saving for a few seconds. Hit straight back at 3% in one tab, and then 62° right at 10% in another.
   The second shows "Par. Your hole." and "1 up". Once saving resumes, it shows "Stroke 5." on the
   same hole, and "All square". SPEC.md says that finished holes never change.
4. **Should one stroke in a second tab beat finished holes that were refused?** A tab whose saves
   failed reached hole 3 at −2, and a second tab then saved one stroke. The first never saved again,
   even with room, and its warning didn't say why. A reload lost both holes.
5. **May an older sign cite marks that the log no longer shows?** Play the sand ticket's case 6 on
   the version before it, and then load this one. Hole 3's sign says "You hit too hard on 4 of your
   last 7 strokes", and that's still the habit to avoid, but the log shows it on 2. SPEC.md says that
   he cites only what's in the log.
6. **Should a tab on an earlier version still be able to lose you a hole?** Play the first two
   strokes of that ticket's case 1 in a new tab, which leaves you uncaught, and hole out in an old
   one. Both now give "Caught on stroke 2", for the power of a stroke from sand. The ticket lets the
   earlier limit for an open tab stand, but that one never cost a hole.
7. **Should an ace that's aimed at the flag break the habit of aiming at the flag?** Hit straight up
   at 40% seven times, and then 22° left at 12%. On hole 2's windmill, 11° right at 35% shows that
   habit, drops, and is stamped "Habit broken". The test golfers' windmill holes had such an ace on 32
   of 87, where README.md says about one in four.
