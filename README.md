# The Round That Never Ends

This is miniature golf on a course that builds each new hole from your last one. After every hole, a
greenskeeper studies your strokes. The next hole blocks your favorite habit, and is built so that
one of your misses is a hole in one. The holes join into one long map, each with a sign that
explains it. Every nine holes are a match between you and him, and the round never ends.

## Starting and playing

The game is a web page of HTML and SVG. It's written in Stet, whose pages are experimental, and has
only been tried in Chromium. You need Stet and Node 22.15 or later. Run this in the project's
folder, and open http://127.0.0.1:8080.

    stet run --watch

Drag back from anywhere on the green, and let go. For an exact shot, set the Aim and Power sliders
and press Putt, or use the arrow keys and then Space. On each new hole, a red ball shows your
favorite shot failing, and a gold one shows your miss dropping.

Scroll down the map for earlier holes. The notebook shows which habit is in the lead, and the
scorecard has your matches and the log of every stroke. Your browser saves the round as you play.

### An example

Use the sliders, in a new round. If you already have a round, open a private window.

1. Hit 30° left at 50%, then 90° left at 20%, and then 45° right at 20%. That's a par.
2. Hole 2 appears. It's called "Nothing Left", and its sign says:

   > You banked left on 2 of your last 3 strokes, so I've flooded the left rail.
   >
   > Your shot from hole 1, stroke 2 now goes for a swim.
   >
   > On hole 1, stroke 1, you missed the cup. From this tee, that very shot drops.

3. Hit 30° left at 50% again. It's a hole in one, stamped "Your hole", "Habit broken" and "Miss
   redeemed". You're at −2, and "2 up".

## What's proved, and what's only tested

Stet's compiler proves these for every round that this version plays. They use the terms of
[the rules](#the-rules), and their claims are in the files that are named.

- **The miss drops, and the habit is blocked.** On a tailored hole, the chosen miss is a stroke that
  didn't drop, and its replay is a hole in one. If a habit is blocked, its hazard is there, and the
  favorite shot ends in water or sand. This holds because it's checked on every draft of a hole, and
  again whenever a save is read. (design, remedies, round)
- **The two likeliest aces don't reward the blocked habit.** On a new hole, neither the chosen miss
  nor the obvious shot at the flag is an ace that shows that habit. This is checked on every draft
  too. Which shot is the obvious one is only tested. (design, round)
- **The log says what happened.** It has every stroke once, in order, each played from where the
  ball lay, and measured as the physics gives it. No stroke is taken back. (stroke, hole, round)
- **The greenskeeper cites only what's in the log.** A new hole's miss is there. A tailored hole
  blocks your favorite habit whenever you have one, and cites just that habit's marks. (habits,
  greenskeeper, round)
- **A miss gets one hole.** He passes over at most three unused misses for an earlier hole's, and
  says that none is left just when that's so. (greenskeeper, round)
- **A broken habit is forgiven.** No new hole counts, cites or traps its forgiven marks, and only
  the next hole concedes it. (contest, greenskeeper, round)
- **The power of a stroke from sand isn't held against you,** on any hole that's played or built
  now. Marking an older hole's strokes from sand changes none of its stamps. The phrase for a miss
  from sand never blames its power, but it's only tested that the sign uses that phrase. (sand,
  habits, notes, contest, round)
- **Scores, stamps and matches follow the rules.** An ace is always yours, and a hole that's his
  breaks and redeems nothing. (hole, contest, matches)
- **A sign's note matches its hole** in the habits, count, hazard and strokes that it names, and in
  where the favorite shot ends. (notes)
- **Finished holes never change.** No putt, and no walking on to the next hole, changes a finished
  hole's score or stamps or a finished match's result, or removes or redesigns a hole. (round)
- **A save undoes no play.** Every save first reads the saved round, and is refused unless it keeps
  all of that play. A save that can't be used is put aside before it's written over. While a file of
  holes is withheld, no file is written or removed unless the page says to give the round up. That
  it only says so after "Start a new round" is only tested. (cards, round)
- **The page has no other way to save a round.** All else that it writes is the mute setting and a
  few notes in local storage, which never overwrite an earlier version's save. (app)
- **The round never ends.** No putt or walking on crashes or hangs, short of running out of memory,
  and walking on always leaves a hole to play. (round)

The rest is only tested, apart from the sounds, which have no tests.

- **The physics.** It's proved that a ball only drops at the cup, only ends in a hazard that's
  there, and has only banked if it hit something. How it moves, which rail it touches first, which
  side a rail is on, and the sums for lengths and bearings are only tested. So is that it stays
  inside the rails, comes to rest and can't bank off a flooded rail.
- **That building usually succeeds.** A greenskeeper who always failed would keep every claim, so
  six imaginary golfers each have to get nine tailored holes in ten.
- **Loading a round,** following another tab, and opening an older save. So an older hole may break
  a newer rule, and a tab can lose a finished hole that it hadn't yet saved.
- **The browser's storage.** That covers the lock between a read and its write, that files read back
  as they were written, that putting them aside copies all it can, and that unsaved play brings the
  warning. The read before a save trusts the tab's memory of all but its latest file. Scripts kill a
  real Chromium, take it past hole 2,200, race three tabs in it, and give it storage that's slow,
  shut, stalled, full or damaged.
- **All that's on the screen.** That covers the controls, the drawing, the layout, each hole's par,
  the scorecard's sums, the rest of the words, and that the page walks on after each hole. Fingers
  and pens are emulated.

## The rules

### Strokes and scores

On open green, a point of power rolls the ball ten units. Water sends it back, and costs only that
stroke. After eight strokes the ball is picked up, and the hole scores nine. Par is 3, or 2 on a
plain hole. Nothing about a stroke's result shows until the ball has stopped.

### Habits

A stroke that shows a habit is a *mark* for it, until that's forgiven. Your *favorite habit* is the
one with the most marks in your last eight strokes, if it has at least two. A tie goes to the higher
row, and to left before right.

| Habit | A stroke shows it if | The next hole has |
|-|-|-|
| Banks left, or right | the first rail that it touches is on that side of the map | water along every rail on that side |
| Hits too hard | it misses with at least 25 points more power than the distance needs | a lake across the far end |
| Leaves it short | it stops on the green or in sand, and both its power and its roll were at least 25 units short of the cup | sand right across, between the tee and the cup |
| Aims at the flag | it's within 4° of the cup, from at least 100 units away | a windmill on the straight line |

A rail that's within 30° of running across the map is on neither side, so a dogleg's elbow is never
a bank and is never flooded.

### The allowance for sand

A stroke is *from sand* if the last one on this hole that didn't end in water ended in the sand.
Whatever the table says, it shows neither "Hits too hard" nor "Leaves it short", and no new sign
says that you overdid it or came up short. In every other way, it counts as any stroke does.

An older save's strokes get the allowance too, except that a hole that was finished before there was
one keeps its stamps, and so its match keeps its result.

### New holes

- **A tailored hole** is built for a *chosen miss*, whose *replay* drops. A replay is the same aim
  and power, hit from the new tee. The hole also blocks your favorite habit, and traps a *favorite
  shot*, which is one of that habit's marks. If you have no such habit, the sign says so.
- **The latest hole's misses are tried first,** and four at most. None is used twice.
- **A plain hole** is used if no miss is left, or no draft passes its checks. It blocks nothing, and
  its sign says why.

### The contest

- **Caught.** A hole that blocks a habit catches you at the first stroke that doesn't drop, and
  either shows that habit or ends in water. Other holes catch nobody.
- **Habit broken.** Holing out uncaught on such a hole breaks its habit, whatever the score.
- **Miss redeemed.** That's a hole in one within 5°, the short way round, and 10 points of power of
  the chosen miss.
- **Whose hole.** It's the greenskeeper's if you're caught or pick up. Otherwise it's yours at par
  or better, and halved above par. It counts toward the match once it's finished.
- **Forgiveness.** Breaking a habit forgives all its marks up to the end of that hole, and the next
  sign opens by conceding it. Those strokes stay in the log and count for other habits. One can
  still be the chosen miss, which is described as it happened. If he blocks the habit again while
  some of the last eight strokes are from that hole or earlier, his sign counts only the later ones.
- **Matches.** All nine holes are played, and whoever took more wins. If it's level, you win if you
  redeemed a miss in that match, and otherwise it's halved. The result's board appears with the next
  hole, on the path between the two, and the caption gives the result until you putt.

### The controls and the screen

- **A drag** is how far the hand has moved, even if the map scrolls under it. A mouse drags with its
  left button, and can begin on the lawn beside the rails. Escape calls a drag off, and so does
  leaving the window, or a putt in another tab.
- **A finger or a pen** putts if it lands on the green or its rails, wherever it goes next, and
  scrolls the map if it lands on the lawn. Lifting it within 12 pixels of where it landed plays
  nothing. A second finger calls the putt off, and none putts until all have lifted.
- **With Shift, an arrow key** is worth 10, on a slider too. A key that's held down is one stroke.
- **The match and the habit to avoid** are in a strip below the score, on every screen.
- **The caption** is below the controls on a phone that's held sideways. In an upright window under
  1,050 pixels wide, it has a strip above the map. In any upright window from 320 × 553 up, it never
  covers the cup, flag or ball, or moves the hole.
- **The scorecard** lists every finished match, latest first, and fits a window of 1024 pixels.
- **The map glides** to each new hole, unless the browser prefers reduced motion.

### Saving

The round is kept in files of fifty holes, at about 2.5 KB a hole, for as long as the browser gives
the site room. A save is *garbled* if its bytes can be read but make no sense, and a file is
*withheld* if the browser won't give its bytes.

- **Each stroke is saved as it's hit,** and outlasts a crash two seconds later. There's no way to
  stop, or to give up a round that can be read, short of clearing the site's data with the page
  closed. "Ask to stop" only says that you could slip away if every stroke is saved.
- **If a save is refused, or takes five seconds,** the page warns you, plays on and keeps trying.
  The warning goes when all is saved. One that's dismissed stays away until saving has worked and
  failed again.
- **The page waits for a saved round that it can't reach,** and keeps trying. After 15 seconds it
  offers "Start a new round", which tries the old one once more, and keeps it if it can be read. If
  some files are still withheld, the rest are put aside as `round.unread`, and the new round is
  saved. If storage can't be reached at all, the new round is played with the warning until it can.
  If the old round turns up after a stroke of the new one, the tab plays on with its warning, and a
  reload takes it to the old round.
- **A garbled save** is put aside at the first stroke of a new round.
- **Damage to the small file, `round.allowances`,** stops neither loading nor saving. It lists the
  holes that were finished with the allowance for sand, and is written again at the next stroke.
- **Tabs share one round.** If two putt at once, the stroke that's saved second is played after the
  first. The tab that ends a hole walks on and shows the replays. If it's closed or hidden first,
  another walks on about ten seconds after the stroke.
- **An older save** gets its stamps, matches and forgiveness from its log, and its holes keep their
  designs and their signs' words. One that's in local storage is carried over, and is removed only
  once it's all in the files. It never replaces later play. One of over fifty holes is moved before
  it's shown, which adds 0.4 to 1 second to that one load at 2,000 holes.

## Limits

### In play

- A player who only ever hits one shot gets plain holes, since it can't both fail and drop.
- About one windmill hole in three has an ace within 4° of the flag, other than the two likeliest.
  That ace breaks the habit, though it shows it.
- A second window can show a result while the ball is still rolling in the first.

### With storage that fails

- Play that the browser refused to save is lost if the tab is closed or reloaded before there's room.
- One damaged file of holes costs the whole round, since the page can't bring back the files that it
  puts aside. They also overwrite any that were put aside before. If there's no room to put them
  aside, the new round may not be saved until there is.
- Past hole 50, an open tab only rereads the latest file, and doesn't notice damage to an earlier
  one. It gives no warning, and the round is lost at the next load.
- "Start a new round" gives up a file that still fails at that moment, or that takes over about ten
  seconds to read. Putting a very long round aside takes a few seconds, and a crash meanwhile loses
  the new round's first strokes.
- The page doesn't say when play has vanished. If the save's files are cleared, it's a first visit,
  and if just the latest are, the round goes back to where the rest end. A browser that's short of
  room may clear them by itself, and the page doesn't ask it not to.
- A note in local storage says that there's a save to wait for, and a crash just after the very
  first save can lose it. If the save then can't be reached either, the page shows a new round, or
  an earlier version's, which won't replace the saved one.
- A save's designs and the order of its holes are checked as it's read, but its strokes aren't. One
  that's edited by hand can have any scores and citations, can use a miss twice, and can have a hole
  that can't be drawn.

### With several tabs

- If one tab's saves are refused while another saves different play, the first plays on by itself,
  with a warning that doesn't say why, and never saves again. A reload takes it to the saved round,
  so one stroke in a second tab can cost finished holes.
- Two tabs that putt at once make just one stroke if they hit the same shot, or if the first ends
  the hole. A tab that's overtaken while its disk stalls keeps only its latest stroke, so a hole
  that it had shown as finished can reopen.
- Tabs take turns by a lock, which a browser only gives a site on https or localhost. Elsewhere, two
  tabs that save at the same moment can overwrite each other.

### With earlier versions

- An older sign may cite marks that have since been forgiven or allowed for. Its habit is still the
  one to avoid.
- A version that saved in local storage doesn't find the files. If its tab is still open, it starts
  another round, which isn't carried over.
- A tab that's been open since before forgiveness, or before the allowance for sand, shares the save
  but shows, builds and finishes holes without them. So holing out in it can lose you a hole for the
  power of a stroke from sand. If it saves, the latest fifty signs at most can lose their concessions
  and their "since hole 2", or say that a miss from sand was overdone or short. If `round.allowances`
  is then damaged too, a stamp can change.

## The code

    stet prove           # proves the claims
    stet test --scripts  # runs the tests and the scripts in test/, which need Chromium
    stet release         # writes the site to site/dist

The program is in site/src, with each file's tests and styles beside it. The page begins in app.stet,
and play in round.stet. site/style.css lays out the page, and places the caption.

| Part | Files |
|-|-|
| The ball | geometry, layout, physics, slingshot |
| The round | stroke, habits, sand, hole, round |
| The contest | contest has each hole's stamps and what's forgiven, and matches adds them up |
| Building a hole | greenskeeper chooses the brief. builder makes drafts with outlines, hazards and routing. design judges them, with remedies for the habit's hazard, and stock has the fixed holes |
| Words | notes, words |
| State | game, aiming, keys, replays, playback, sound |
| Saving | saving keeps the tab's round and the saved one the same, and stage says where it has got to. cards reads and writes the files of holes, with formats, disk, time_limits and aside. pocket has what's in local storage |
| Only for older saves | older_holes has what's needed for holes from before the allowance for sand, and allowances keeps `round.allowances` |
| The map | course, plot, green, ball, sign, garden, scenery, drawing |
| The clubhouse | app, scoreboard, controls, notebook, tools, records, help |

caption.tests and touch.tests test the page across several files. Five more .tests files only hold
what tests share: player drives and reads the page, golfers has imaginary golfers, fixed_rounds has
rounds that are written out, older_saves has what earlier versions saved, and samples has single
holes and strokes. The scripts in test/ do what needs a browser of their own, and share test/support.

The page uses Stet's look, icons, dialog, tabs, toasts, shortcuts and data_table. It leaves out
extra/zoomable, since a drag on the map has to be a putt and not a pan, and that part frames one
whole picture while this map has no end. It saves with `Storage`'s files and not `storage.records`,
where the later save wins, so that a tab that had fallen behind could overwrite a finished hole. The
warning isn't a toast, since it has to last just as long as saving fails.
