# Reviews

## 2027-01-09, at c9c9bd8

Two bugs, both in what the page shows. None was found in the rules of play.

**Tried,** on the built site in Chromium:

- Four rounds of 1,800 holes and 6,526 strokes in all, 258 of them from sand. After each stroke, the
  notebook, the habit to avoid, the stamps, the match and the total were compared with a separate
  model of README.md's rules, and so was each new sign. They all agreed. Hole 1,201 loads in 0.24 s.
- Keys, drags, two fingers, reduced motion, replays, the scorecard's links and width, and the caption
  at thirteen sizes of window.
- Two tabs, a frozen tab, Back, a tab and a save from before the allowance for sand, and storage
  that's stalled, full, damaged or cleared.

In a test outside the page, none of 97,344 shots left the rails or failed to stop. No other browser
was tried, nor a real phone.

### Bugs

**1. The caption hides the cup on a small upright phone.**

- *Input.* In a window of 375 × 553 or 320 × 568, begin a new round. Hit straight back at 3%
  seventy-one times, and then 10° right at 40%. Look at hole 10 from its tee.
- *Right answer.* The cup can be seen, since the player has to aim at it. It can be in the version
  before the last ticket. The owner called the same thing a fault on a phone held sideways.
- *What it did.* "The greenskeeper wins match 1 by 9 to 0. Hit that miss again for a hole in one."
  takes two lines, and hides both the cup and its flag while the first stroke is lined up. It's the
  same after a reload.
- *How often.* Of 66 first tees of a match, it covered some of the cup on 17 at 320 × 568, and all or
  nearly all of it on 7. At 375 × 553 that was 15 and 5. At 375 × 667 it covered some of the flag on
  20. At 320 × 568, "Splash. The ball goes back to where it was. Stroke 2." also hides a cup that's
  near the far rail, on a hole that doesn't begin a match.

**2. "Ask to stop" says that the round is saved when it isn't.**

- *Input.* Have the browser refuse every save, here by making IndexedDB's `put` throw
  `QuotaExceededError`. In a new round, hit straight back at 3% nine times. Dismiss the warning, and
  press "Ask to stop" five times.
- *Right answer.* The page doesn't tell the player that it's safe to leave. README.md says that it
  reports a refused save, and that such play is lost if the tab is closed.
- *What it did.* It said "Your round is saved, though, so you could slip away.", with no warning on
  the screen. A reload then went from hole 2 at +6 to the tee of hole 1.

### For the owner to decide

Each of these was seen, and comes from a gap that README.md names.

1. **Should one damaged file cost the whole round?** With one byte cut from the last of five files, a
   round of 200 holes became a new one, though the four files with those holes were whole. The page
   says so and puts them aside, but has no way to bring them back. If an earlier file is damaged
   while a tab is open, that tab plays on with no warning, and the round is lost at the next load.
2. **Should the page say when play has vanished?** With the save's files cleared but local storage
   kept, a round of 200 holes became a first visit, with no message. With just its last two files
   gone, it went back to hole 150, also with none. The page doesn't ask the browser to keep its data.
3. **May a stalled save reopen a finished hole?** Hit 12° left at 45% and 62° right at 5%, and hold up
   saving for a few seconds. Hit straight back at 3% in one tab, and then 62° right at 10% in another.
   The second shows "Par. Your hole." and "1 up". Once saving resumes, it shows "Stroke 5." on the
   same hole, and "All square". SPEC.md says that finished holes never change.
4. **Should one stroke in a second tab beat finished holes that were refused?** A tab whose saves
   failed reached hole 3 at −2, and a second tab then saved one stroke. The first never saved again,
   even with room, and its warning didn't say why. A reload lost both holes.
5. **May an older sign cite marks that the log no longer shows?** Play the sand ticket's case 6 on
   the version before it, and then load this one. Hole 3's sign says "You hit too hard on 4 of your
   last 7 strokes", and that's still the habit to avoid, but the log shows it on 2. SPEC.md says that
   he cites only what's in the log.
6. **Should a tab on an earlier version still be able to lose you a hole?** Play the first two
   strokes of that ticket's case 1 in a new tab, which leaves you uncaught, and hole out in an old
   one. Both now give "Caught on stroke 2", for the power of a stroke from sand. The ticket lets the
   earlier limit for an open tab stand, but that one never cost a hole.
7. **Should an ace that's aimed at the flag break the habit of aiming at the flag?** Hit straight up
   at 40% seven times, and then 22° left at 12%. On hole 2's windmill, 11° right at 35% shows that
   habit, drops, and is stamped "Habit broken". The test golfers' windmill holes had such an ace on 32
   of 87, where README.md says about one in four.

## 2027-01-09, a second review, at da83c6d

Two more bugs, both when a file of the save is damaged on the disk itself. None was found in the
rules of play. The code hasn't changed since the review above, so its bugs and questions still stand.

**Tried,** on the released site in Chromium 156:

- The browser's own files for the save, cut short, emptied or removed on disk, with the page open and
  closed. A copied profile, a killed storage process, a private window, blocked site data, plain
  http, and clearing the site's data during play all did no harm beyond what README.md says.
- A round of 330 holes, at three sizes of window. Every row of the scorecard and the matches can be
  reached, and the log's 1,406 shots are those in the save. Sorting, turning the phone and going to
  both ends of the map worked.
- Keys inside the dialogs, replays that interrupt each other or a putt, when sounds start, muting
  from another tab, large type, dark mode, forced colors, and swipes, taps and pinches.

In a test outside the page, none of 401,306 lies on those holes left the ball trapped on a belt or at
the water's edge. No other browser was tried, nor a real phone, and the damage was made by hand.

### Bugs

Both begin with a new round of 10° right at 25%, 25° right at 15%, 40° left at 30%, 20° left at 45%,
straight up at 10%, 5° left at 10%, and straight back at 3%. That's hole 3, "2 up". A few seconds
later, the profile's `Default/IndexedDB/*.indexeddb.blob` folder has two files. The round is the one
of 4,131 bytes, and `round.allowances` is the one of 13.

**1. A file that's damaged on disk shuts the player out for good, even if the round is whole.**

- *Input.* Quit the browser. Cut one byte from the small file, or empty it, or remove it. Open the
  page. Then try the same with the large file.
- *Right answer.* With the small file damaged, it's hole 3 and "2 up", since the round's own file has
  all that the small one says. With the large one damaged, README.md says that the save is put aside
  and there's a new round. It has the page keep trying "if the browser won't let it be read", but
  here the browser lets the site in, and no later try can work.
- *What it did.* In all six cases it showed no round and took no stroke, after two minutes, a reload
  or a restart of the browser. It said either "Your saved round can't be reached just now. Trying
  again…" or "Looking for your round…". A player's only way out is to clear the site's data, and the
  round with it. One byte cut from `round.allowances` shut out the round of 330 holes too. Deleting
  that one record by hand brought each round back.

**2. Saving can stop with no warning, and finished holes are then lost.**

- *Input.* With the page still open, empty the small file. Hit straight back at 3% fifteen times,
  and wait two minutes.
- *Right answer.* The strokes are saved, or the page says that they aren't. README.md says that a
  stroke "outlasts a crash two seconds later", and that if a save is refused, "the page says so".
- *What it did.* It played on to hole 5 at +13 and never warned, in both of two tries. None of the
  fifteen strokes was saved. A reload met bug 1, and with `round.allowances` deleted, the round was
  back on hole 3 at even par, with both finished holes to play again. Emptying the large file gave no
  warning either. With just one byte cut from the small file, it did warn.

### For the owner to decide

1. **Should scrolling or pinching on a phone be able to play a stroke?** At 390 × 750, hit 30° left
   at 50%, 90° left at 20%, and 45° right at 20%. Hole 2's sign is then below the screen. A swipe up
   to read it, begun on the lawn 33 pixels outside the rails, hit straight back at 94%. Only a strip
   of 35 pixels on each side, and the top of the sign, scroll the map. A pinch on the green, in place
   of that swipe, hit the ball into the water, "Caught on stroke 1". README.md says to drag "on the
   green", and no stroke can be taken back.
2. **Should a tap that slips count as a putt?** At 667 × 375, on hole 2 of the round that the bugs
   begin with, a tap on the green that slid 5 pixels was a stroke at 1%, and "Caught on stroke 1".
3. **May a second window give a stroke's result away?** While the ball was still rolling in one, the
   other said "Par. Your hole." and "1 up". README.md says that none of this shows until the ball has
   stopped.
